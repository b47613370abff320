// What each player has yet to be sent. The lobby fills a player's outbox, and only their own
// connection empties it, so a slow reader holds up nobody else.
part of lobby

// What becomes of a player who has finished: their connection ends, or they're a newcomer again.
pub type Parting = hang_up | stay

// What a player has yet to be sent. It has a parting if that's the last of it.
pub data Outbox { text: Text = "", parting: Parting? = none }

const output_added = tasks.Notify.new()

// This is woken whenever something is put in the player's outbox.
pub fn output_added_for(id: PlayerId) -> tasks.Notify { output_added.derive(Int(id)) }

pub fn Lobby.has_output(self, id: PlayerId) -> Bool { @players.at(id).outbox != Outbox {} }

pub fn Lobby.take_outbox(edit self, id: PlayerId) -> Outbox {
  claim result == (old @players).at(id).outbox and @players.at(id).outbox == Outbox {}
  claim every other: PlayerId {
    other == id or identical(@players.get(other), (old @players).get(other))
  }

  replace(edit @players.at_to_edit(id).outbox, Outbox {})
}

fn tell(edit players: Players, edit tx: Tx, id: PlayerId, text: Str) {
  claim unsent(players, id) == unsent(old players, id) + text.bytes
  claim (old players).get(id) is some(was)
    and players.get(id) is some(now)
    and now.status == was.status
    and now.outbox.parting == was.outbox.parting
  claim every other: PlayerId {
    other == id or identical(players.get(other), (old players).get(other))
  }

  players.at_to_edit(id).outbox.text.add(text)
  tx.wake_all(output_added_for(id))
}

fn dismiss(edit players: Players, edit tx: Tx, id: PlayerId, text: Str, parting: Parting) {
  claim unsent(players, id) == unsent(old players, id) + text.bytes
  claim players.get(id) is some(now)
    and now.status is :finished
    and now.outbox.parting == parting
    and (old players).has(id)
  claim every other: PlayerId {
    other == id or identical(players.get(other), (old players).get(other))
  }

  tell(edit players, edit tx, id, text)
  edit player = players.at_to_edit(id)
  player.status = :finished
  player.outbox.parting = parting
}
