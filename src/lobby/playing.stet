// What a player can do in a game: give an order, or ask how close the other ship will pass.
part of lobby

// Gives a player's order for this turn. With none, their ship keeps her course and speed.
pub fn Lobby.give_order(edit self, edit tx: Tx, id: PlayerId, given: Order?) {
  // While the game goes on, the player is sent the answer to their order. Once the turn is
  // played, they and any opponent are each sent their own radar report, and nothing else.
  claim if status_of(old @players, id) is some(:playing(game_id, giver))
      and @games.get(game_id) is some(now) {
    identical(now.game, after_order((old @games).at(game_id).game, giver, given))
  }

  claim if status_of(old @players, id) is some(:playing(game_id, giver))
      and @games.get(game_id) is some(now) {
    was = (old @games).at(game_id).game
    unsent(@players, id)
      == unsent(old @players, id)
        + answer(was.known_to(giver), given).bytes
        + new_report(was, now.game, giver).bytes
  }

  claim if status_of(old @players, id) is some(:playing(game_id, giver))
      and @games.get(game_id) is some(now)
      and now.crew.of(giver.other()) is some(opponent) {
    was = (old @games).at(game_id).game
    unsent(@players, opponent)
      == unsent(old @players, opponent) + new_report(was, now.game, giver.other()).bytes
  }

  // No other game is touched, and nobody outside this one is sent anything.
  claim every other: GameId {
    identical(@games.get(other), (old @games).get(other))
      or (status_of(old @players, id) is some(:playing(game_id, _)) and game_id == other)
  }

  claim every other: PlayerId {
    identical(@players.get(other), (old @players).get(other))
      or other == id
      or are_opponents(old @players, id, other)
  }

  // If the order ends the game, the last that each player is sent is the replay.
  claim if status_of(old @players, id) is some(:playing(game_id, giver))
      and not @games.has(game_id) {
    live = (old @games).at(game_id)
    ended = after_order(live.game, giver, given)
    ended.ending is not none and every side: Side {
      if live.crew.of(side) is some(player) {
        unsent(@players, player).ends_with(last_words(ended).bytes)
      }
    }
  }

  (game_id, side) = match @players.at(id).status {
    :waiting(_) => return tell(edit @players, edit tx, id, messages.not_started)
    :playing(game_id, side) => (game_id, side)
    :finished => return  // The game ended while this line was on its way.
  }

  edit live = @games.at_to_edit(game_id)
  take_order(edit @players, edit tx, edit live, side, given)
  if live.game.ending is not none { close_game(edit @players, edit @games, edit tx, game_id) }
}

// Replies to an order. If it begins another turn, that turn's clock starts and its reports go out.
fn take_order(edit players: Players, edit tx: Tx, edit live: LiveGame, giver: Side, given: Order?) {
  proved require live.game.ending is none and live.crew.is_distinct()

  spec was = (old live).game
  claim identical(live.game, after_order(was, giver, given)) and live.crew == (old live).crew
  claim live.game.mode == was.mode
  claim every settings: Settings {
    if follows(was, settings) { follows(live.game, settings) }
  }

  claim if live.crew.of(giver) is some(id) {
    unsent(players, id)
      == unsent(old players, id)
        + answer(was.known_to(giver), given).bytes
        + new_report(was, live.game, giver).bytes
  }

  claim if live.crew.of(giver.other()) is some(id) {
    unsent(players, id) == unsent(old players, id) + new_report(was, live.game, giver.other()).bytes
  }

  claim changes_only_text_for(live.crew, old players, players)

  id = live.crew.of(giver) else panic("no player cons this ship")
  View { turn, course, speed, .. } = live.game.view(giver)
  order = given else Order { course, speed }
  reached = live.game.give_order(giver, order) catch refusal {
    return tell(edit players, edit tx, id, messages.refusal(refusal))
  }

  tell(edit players, edit tx, id, messages.ordered(order, reached))
  if live.game.ending is none and live.game.turn() != turn {
    live.turn_began = Clock.monotonic()
    send_reports(edit players, edit tx, live)
  }
}

// Sends each player their radar report for the turn in progress.
fn send_reports(edit players: Players, edit tx: Tx, live: LiveGame) {
  proved require live.crew.is_distinct()

  claim every side: Side {
    if live.crew.of(side) is some(id) {
      unsent(players, id) == unsent(old players, id) + messages.report(live.game.view(side)).bytes
    }
  }

  claim changes_only_text_for(live.crew, old players, players)

  for side in Side.all {
    id = live.crew.of(side) else continue
    tell(edit players, edit tx, id, messages.report(live.game.view(side)))
  }
}

// Tells a player how close the other ship will pass. The answer is queued, so that it can't get
// ahead of the report that it's based on.
pub fn Lobby.answer_cpa(edit self, edit tx: Tx, id: PlayerId) {
  // The answer is made from the player's last two views, and nothing else.
  claim if status_of(old @players, id) is some(:playing(game_id, side)) {
    game = (old @games).at(game_id).game
    estimate = plot.estimate(game.previous_view(side), game.view(side))
    unsent(@players, id) == unsent(old @players, id) + messages.cpa(estimate).bytes
  }

  // No ship, order, clock or wait is touched, and nobody else is sent anything.
  claim identical(self, Lobby { ..old self, players: @players })
  spec asker = (old @players).at(id)
  claim identical(@players.at(id), Player { ..asker, outbox: @players.at(id).outbox })
  claim every other: PlayerId {
    other == id or identical(@players.get(other), (old @players).get(other))
  }

  match @players.at(id).status {
    :waiting(_) => tell(edit @players, edit tx, id, messages.not_started)
    :playing(game_id, side) => {
      game = @games.at(game_id).game
      estimate = plot.estimate(game.previous_view(side), game.view(side))
      tell(edit @players, edit tx, id, messages.cpa(estimate))
    }
    :finished => {}  // The game ended while this line was on its way.
  }
}
