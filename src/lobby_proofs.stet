// What the lobby's claims compare its messages with. The server calls none of this code.
part of lobby

// What a player is due when a duel ends.
fn last_words(duel: Duel) -> Text {
  whole = duel.replay() else return ""
  replay.text(whole) + if may_try_again(duel) { messages.ready } else { messages.goodbye }
}

// Whether this was a practice, and its player neither left nor ran out of time.
fn may_try_again(duel: Duel) -> Bool {
  duel.is_practice() and duel.ending is some(:all_turns_played | :close_quarters)
}

fn after_leaving(take duel: Duel, side: Side) -> Duel {
  duel.leave(side)
  duel
}

fn after_calling_time(take duel: Duel) -> Duel {
  duel.call_time()
  duel
}

fn after_order(take duel: Duel, side: Side, given: Order?) -> Duel {
  view = duel.view(side)
  _ = duel.give_order(side, given else Order { course: view.course, speed: view.speed }) catch _ {}
  duel
}

// The reply to an order. It isn't given the duel, so it can't depend on the other ship.
fn answer(known: Known, given: Order?) -> Text {
  order = given else Order { course: known.ship.course, speed: known.ship.speed }
  if known.pending is not none {
    messages.refusal(:already_ordered)
  } else if order.speed > known.full_speed {
    messages.refusal(:over_full_speed(known.full_speed))
  } else {
    messages.ordered(order, known.ship.course_toward(order.course))
  }
}

fn new_report(was: Duel, now: Duel, side: Side) -> Text {
  if now.ending is none and now.turn() != was.turn() { messages.report(now.view(side)) } else { "" }
}

fn opening(view: View, side: Side, settings: Settings) -> Text {
  messages.start(side, view, settings) + messages.report(view)
}
