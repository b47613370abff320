// How a game or a wait is cut short, by leaving or by the clock, and how any game is closed.
part of lobby

// Takes a player out of the queue, or ends their game. They still get their last messages.
pub fn Lobby.quit(edit self, edit tx: Tx, id: PlayerId) {
  claim status_of(@players, id) == some(:finished)

  // If they left a game, each of its players is sent the replay.
  claim if status_of(old @players, id) is some(:playing(game_id, leaver)) {
    live = (old @games).at(game_id)
    every side: Side {
      if live.crew.of(side) is some(player) {
        unsent(@players, player)
          == unsent(old @players, player) + last_words(after_leaving(live.game, leaver)).bytes
      }
    }
  }

  match @players.at(id).status {
    :waiting(code) => {
      @waiting.remove(code)
      dismiss(edit @players, edit tx, id, messages.goodbye, :hang_up)
    }
    :playing(game_id, side) => {
      @games.at_to_edit(game_id).game.leave(side)
      close_game(edit @players, edit @games, edit tx, game_id)
    }
    :finished => {}
  }
}

// Removes a player whose connection has ended.
pub fn Lobby.leave(edit self, edit tx: Tx, id: PlayerId) {
  claim not @players.has(id)

  // If they left a duel, their opponent is sent the replay.
  claim if status_of(old @players, id) is some(:playing(game_id, leaver)) {
    live = (old @games).at(game_id)
    if live.crew.of(leaver.other()) is some(opponent) {
      unsent(@players, opponent)
        == unsent(old @players, opponent) + last_words(after_leaving(live.game, leaver)).bytes
    }
  }

  @quit(edit tx, id)
  @players.remove(id)
}

// Ends each game in which an order is overdue, so that nobody waits forever for a silent player.
pub fn Lobby.end_overdue_games(edit self, edit tx: Tx) {
  now = Clock.monotonic()
  for game_id in @games.keys_where((_, live) => now - live.turn_began >= @settings.order_time) {
    @call_time(edit tx, game_id)
  }
}

fn Lobby.call_time(edit self, edit tx: Tx, game_id: GameId) {
  // Each of its players is sent the replay.
  spec live = (old @games).at(game_id)
  claim every side: Side {
    if live.crew.of(side) is some(player) {
      unsent(@players, player)
        == unsent(old @players, player) + last_words(after_calling_time(live.game)).bytes
    }
  }

  @games.at_to_edit(game_id).game.call_time()
  close_game(edit @players, edit @games, edit tx, game_id)
}

// Removes a game that has ended, and dismisses its players with the replay.
fn close_game(edit players: Players, edit games: Games, edit tx: Tx, game_id: GameId) {
  proved require games.get(game_id)?.game.ending is not none

  spec live = (old games).at(game_id)
  claim (old games).has(game_id) and not games.has(game_id)
  claim if live.crew.is_distinct() {
    every side: Side {
      if live.crew.of(side) is some(id) {
        unsent(players, id) == unsent(old players, id) + last_words(live.game).bytes
      }
    }
  }

  claim every other: GameId {
    other == game_id or identical(games.get(other), (old games).get(other))
  }

  spec parting = if may_try_again(live.game) { Parting.stay } else { Parting.hang_up }
  claim every id: PlayerId {
    if not live.crew.has(id) {
      identical(players.get(id), (old players).get(id))
    } else {
      (old players).has(id)
        and players.get(id) is some(now)
        and now.status is :finished
        and now.outbox.parting == parting
    }
  }

  LiveGame { crew, game, .. } = games.at(game_id)
  whole = game.replay() else panic("the game hasn't ended")
  may_stay = whole.mode is :practice and assess(whole) is not :not_finished
  text = replay.text(whole) + if may_stay { messages.ready } else { messages.goodbye }
  for side in Side.all {
    id = crew.of(side) else continue
    dismiss(edit players, edit tx, id, text, if may_stay { :stay } else { :hang_up })
  }

  games.remove(game_id)
}

// Sends away each player who has waited for the whole wait time. Returns how long it is until the
// next could be due, which nobody who joins meanwhile can shorten.
pub fn Lobby.end_overdue_waits(edit self, edit tx: Tx) -> Duration {
  // No game is disturbed.
  claim identical(@games, old @games)

  now = Clock.monotonic()
  for code in @waiting.keys_where((_, id) => @time_left_to_wait(id, now) <= 0s) {
    @end_wait(edit tx, code)
  }

  var soonest = @settings.wait_time
  @waiting.each((_, id) => { soonest = min(soonest, @time_left_to_wait(id, now)) })
  soonest
}

fn Lobby.time_left_to_wait(self, id: PlayerId, now: MonotonicTime) -> Duration {
  @settings.wait_time - (now - @players.at(id).joined)
}

fn Lobby.end_wait(edit self, edit tx: Tx, code: Str) {
  // The player is told that nobody came, and can no longer be paired.
  spec waiter = (old @waiting).at(code)
  claim unsent(@players, waiter) == unsent(old @players, waiter) + messages.nobody_came.bytes
  claim status_of(@players, waiter) == some(:finished) and not @waiting.has(code)

  dismiss(edit @players, edit tx, @waiting.at(code), messages.nobody_came, :hang_up)
  @waiting.remove(code)
}
