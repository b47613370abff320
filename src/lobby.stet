// The state that all connections share: who is waiting, the duels in progress, and what each player
// has yet to be sent.
import random
import shared_state { SharedState, Table, Tx, Visitor }
import tasks
import ./duel { Duel, Settings }
import ./encounter
import ./messages
import ./replay
import ./ship { Order }
import ./side { Both, Side, both }

pub type PlayerId = distinct Int
type GameId = distinct Int

// What a player has yet to be sent. If `is_last` is set, the connection ends after that.
pub data Outbox { text: Text = "", is_last: Bool = false }

type Status = waiting(code: Text) | playing(GameId, Side) | finished
data Player { status: Status, outbox: Outbox = Outbox {} }

// `turn_began` is when the players were sent their latest radar reports.
data Game { players: Both<PlayerId>, duel: Duel, turn_began: MonotonicTime }

pub shared port SharedLobby = SharedState<Lobby>

pub type Lobby {
  settings: Settings,
  players: Table<PlayerId, Player> = Table(),
  waiting: Table<Text, PlayerId> = Table(),  // by the code that they gave
  games: Table<GameId, Game>,
  next_id: Int = 0,
}

fn Lobby.visit_tables(edit self, edit visitor: Visitor) {
  @players.visit(edit visitor)
  @waiting.visit(edit visitor)
  @games.visit(edit visitor)
}

pub fn new(settings: Settings) -> SharedState<Lobby> {
  shared_state.new(Lobby { settings, games: Table() }, Lobby.visit_tables)
}

// Runs for as long as the server does.
pub fn keep_time() {
  while tasks.sleep(1s) is :woke {
    tasks.isolated(
      () => shared_state.change(SharedLobby, (state, tx) => state.end_overdue_games(edit tx))
    ) catch why {
      Log.line("couldn't end the overdue duels: {why}")
    }
  }
}

const output_added = tasks.Notify.new()

// This is woken whenever something is put in the player's outbox.
pub fn output_added_for(id: PlayerId) -> tasks.Notify { output_added.derive(Int(id)) }

// Adds a player, who is paired with the one who is waiting with the same code, or else waits.
// `seed` chooses the encounter.
pub fn Lobby.join(edit self, edit tx: Tx, code: Str, seed: Int) -> PlayerId {
  id = PlayerId(@new_id())
  @players.put(id, Player { status: :waiting(code) })
  if @waiting.get(code) is some(opponent) {
    @waiting.remove(code)
    @start_game(edit tx, Both { alpha: opponent, bravo: id }, seed)
  } else {
    @waiting.put(code, id)
    @tell(edit tx, id, messages.waiting)
  }

  id
}

// Takes a player out of the queue, or ends their duel. They still get their last messages.
pub fn Lobby.quit(edit self, edit tx: Tx, id: PlayerId) {
  match @players.at(id).status {
    :waiting(code) => {
      @waiting.remove(code)
      @dismiss(edit tx, id, "")
    }
    :playing(game_id, side) => {
      @games.at_to_edit(game_id).duel.leave(side)
      @announce(edit tx, game_id)
    }
    :finished => {}
  }
}

// Removes a player whose connection has ended.
pub fn Lobby.leave(edit self, edit tx: Tx, id: PlayerId) {
  @quit(edit tx, id)
  @players.remove(id)
}

pub fn Lobby.has_output(self, id: PlayerId) -> Bool { @players.at(id).outbox != Outbox {} }

pub fn Lobby.take_outbox(edit self, id: PlayerId) -> Outbox {
  replace(edit @players.at_to_edit(id).outbox, Outbox {})
}

// Gives a player's order for this turn. With none, their ship keeps her course and speed.
pub fn Lobby.give_order(edit self, edit tx: Tx, id: PlayerId, given: Order?) {
  (game_id, side) = match @players.at(id).status {
    :waiting(_) => return @tell(edit tx, id, messages.not_started)
    :playing(game_id, side) => (game_id, side)
    :finished => return  // The duel ended while this line was on its way.
  }

  edit duel = @games.at_to_edit(game_id).duel
  view = duel.view(side)
  order = given else Order { course: view.course, speed: view.speed }
  reached = duel.give_order(side, order) catch refusal {
    return @tell(edit tx, id, messages.refusal(refusal))
  }

  was_played = not duel.has_ordered(side)
  @tell(edit tx, id, messages.ordered(order, reached))
  if was_played {
    @games.at_to_edit(game_id).turn_began = Clock.monotonic()
    @announce(edit tx, game_id)
  }
}

// Ends each duel in which an order is overdue, so that nobody waits forever for a silent player.
pub fn Lobby.end_overdue_games(edit self, edit tx: Tx) {
  now = Clock.monotonic()
  for game_id in @games.keys_where((_, game) => now - game.turn_began >= @settings.order_time) {
    @games.at_to_edit(game_id).duel.call_time()
    @announce(edit tx, game_id)
  }
}

fn Lobby.start_game(edit self, edit tx: Tx, players: Both<PlayerId>, seed: Int) {
  var rng = random.new(seed)
  ships = encounter.draw(edit rng, @settings.turn_rate)
  duel = Duel(ships, @settings.turn_count, @settings.resolution)
  game_id = GameId(@new_id())
  for side in Side.all {
    @players.at_to_edit(players.of(side)).status = :playing(game_id, side)
    @tell(edit tx, players.of(side), messages.start(side, duel.view(side), @settings))
  }

  @games.put(game_id, Game { players, duel, turn_began: Clock.monotonic() })
  @announce(edit tx, game_id)
}

// Sends each player their next radar report, or if the duel is over, the replay.
fn Lobby.announce(edit self, edit tx: Tx, game_id: GameId) {
  Game { players, duel, .. } = @games.at(game_id)
  if duel.replay() is some(whole) {
    text = replay.text(whole)
    for side in Side.all { @dismiss(edit tx, players.of(side), text) }
    @games.remove(game_id)
  } else {
    views = both(side => duel.view(side))
    for side in Side.all {
      @tell(edit tx, players.of(side), messages.report(views.of(side)))
    }
  }
}

fn Lobby.dismiss(edit self, edit tx: Tx, id: PlayerId, last_words: Str) {
  @tell(edit tx, id, last_words + messages.goodbye)
  edit player = @players.at_to_edit(id)
  player.status = :finished
  player.outbox.is_last = true
}

fn Lobby.new_id(edit self) -> Int {
  @next_id += 1
  @next_id
}

fn Lobby.tell(edit self, edit tx: Tx, id: PlayerId, text: Str) {
  @players.at_to_edit(id).outbox.text.add(text)
  tx.wake_all(output_added_for(id))
}
