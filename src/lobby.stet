// The state that all connections share: who is waiting, and what each player has yet to be sent.
import shared_state { SharedState, Table, Tx, Visitor }
import tasks
import ./messages

pub type PlayerId = distinct Int

// What a player has yet to be sent. If `is_last` is set, the connection ends after that.
pub data Outbox { text: Text = "", is_last: Bool = false }

type Status = waiting(code: Text) | paired
data Player { status: Status, outbox: Outbox = Outbox {} }

pub shared port SharedLobby = SharedState<Lobby>

pub type Lobby {
  players: Table<PlayerId, Player> = Table(),
  waiting: Table<Text, PlayerId> = Table(),  // by the code that they gave
  next_id: Int = 0,
}

fn Lobby.visit_tables(edit self, edit visitor: Visitor) {
  @players.visit(edit visitor)
  @waiting.visit(edit visitor)
}

pub fn new() -> SharedState<Lobby> { shared_state.new(Lobby {}, Lobby.visit_tables) }

const output_added = tasks.Notify.new()

// This is woken whenever something is put in the player's outbox.
pub fn output_added_for(id: PlayerId) -> tasks.Notify { output_added.derive(Int(id)) }

// Adds a player, who is paired with the one who is waiting with the same code, or else waits.
pub fn Lobby.join(edit self, edit tx: Tx, code: Str) -> PlayerId {
  id = PlayerId(@next_id)
  @next_id += 1
  @players.put(id, Player { status: :waiting(code) })
  if @waiting.get(code) is some(opponent) {
    @waiting.remove(code)
    @pair(edit tx, opponent, id)
  } else {
    @waiting.put(code, id)
    @tell(edit tx, id, messages.waiting)
  }

  id
}

// Removes a player whose connection has ended.
pub fn Lobby.leave(edit self, id: PlayerId) {
  if @players.at(id).status is :waiting(code) { @waiting.remove(code) }
  @players.remove(id)
}

pub fn Lobby.has_output(self, id: PlayerId) -> Bool { @players.at(id).outbox != Outbox {} }

pub fn Lobby.take_outbox(edit self, id: PlayerId) -> Outbox {
  replace(edit @players.at_to_edit(id).outbox, Outbox {})
}

fn Lobby.pair(edit self, edit tx: Tx, first: PlayerId, second: PlayerId) {
  for id in [first, second] {
    @players.at_to_edit(id).status = :paired
    @tell(edit tx, id, "START You have an opponent.\n")
  }
}

fn Lobby.tell(edit self, edit tx: Tx, id: PlayerId, text: Str) {
  @players.at_to_edit(id).outbox.text.add(text)
  tx.wake_all(output_added_for(id))
}
