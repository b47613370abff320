// What the lobby's claims compare its messages with. The server calls none of this code.
part of lobby

// What a player is due when a duel starts, moves on a turn or ends.
fn news(duel: Duel, side: Side) -> Text {
  if duel.replay() is some(whole) {
    replay.text(whole) + messages.goodbye
  } else {
    messages.report(duel.view(side))
  }
}

fn after_leaving(take duel: Duel, side: Side) -> Duel {
  duel.leave(side)
  duel
}

fn after_calling_time(take duel: Duel) -> Duel {
  duel.call_time()
  duel
}

fn after_order(take duel: Duel, side: Side, given: Order?) -> Duel {
  view = duel.view(side)
  _ = duel.give_order(side, given else Order { course: view.course, speed: view.speed }) catch _ {}
  duel
}
