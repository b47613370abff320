// The terms that the lobby's claims are written in. The server calls none of this code. Where it
// restates what the server does, keep the two apart, or one slip would change both.
part of lobby

spec fn status_of(players: Players, id: PlayerId) -> Status? { players.get(id)?.status }

spec fn are_opponents(players: Players, a: PlayerId, b: PlayerId) -> Bool {
  status_of(players, a) is some(:playing(game_id, side))
    and status_of(players, b) == some(:playing(game_id, side.other()))
}

spec fn unsent(players: Players, id: PlayerId) -> [u8] {
  if players.get(id) is some(player) { player.outbox.text.bytes } else { [] }
}

spec fn Crew.has(self, id: PlayerId) -> Bool { @of(:alpha) == id or @of(:bravo) == id }

// Nobody cons both ships.
spec fn Crew.is_distinct(self) -> Bool { @of(:alpha) != @of(:bravo) }

// Nothing changes but the text that this crew has yet to be sent.
spec fn changes_only_text_for(crew: Crew, before: Players, after: Players) -> Bool {
  every id: PlayerId {
    if not crew.has(id) {
      identical(after.get(id), before.get(id))
    } else {
      after.get(id)?.status == before.get(id)?.status
        and after.get(id)?.outbox.parting == before.get(id)?.outbox.parting
    }
  }
}

// What a player is due when a game ends.
fn last_words(game: Game) -> Text {
  whole = game.replay() else return ""
  replay.text(whole) + if may_try_again(game) { messages.ready } else { messages.goodbye }
}

// Whether this was a practice, and its player neither left nor ran out of time.
fn may_try_again(game: Game) -> Bool {
  game.mode is :practice and game.ending is some(:all_turns_played | :close_quarters)
}

fn after_leaving(take game: Game, side: Side) -> Game {
  game.leave(side)
  game
}

fn after_calling_time(take game: Game) -> Game {
  game.call_time()
  game
}

fn after_order(take game: Game, side: Side, given: Order?) -> Game {
  view = game.view(side)
  _ = game.give_order(side, given else Order { course: view.course, speed: view.speed }) catch _ {}
  game
}

// The reply to an order. It isn't given the game, so it can't depend on the other ship.
fn answer(known: Known, given: Order?) -> Text {
  order = given else Order { course: known.ship.course, speed: known.ship.speed }
  if known.pending is not none {
    messages.refusal(:already_ordered)
  } else if order.speed > known.full_speed {
    messages.refusal(:over_full_speed(known.full_speed))
  } else {
    messages.ordered(order, known.ship.course_toward(order.course))
  }
}

fn new_report(was: Game, now: Game, side: Side) -> Text {
  if now.ending is none and now.turn() != was.turn() { messages.report(now.view(side)) } else { "" }
}

fn opening(view: View, side: Side, settings: Settings) -> Text {
  messages.start(side, view, settings) + messages.report(view)
}
