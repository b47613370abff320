// How a game starts: two players are paired for a duel, or one begins a practice.
part of lobby

// Adds a player, who is paired with the one who is waiting with the same code, or else waits.
// `seed` chooses the encounter.
pub fn Lobby.join(edit self, edit tx: Tx, code: Str, seed: Int) -> PlayerId {
  // Two players who give the same code are paired, and each is sent an opening from their own view.
  claim if (old @waiting).get(code) is some(opponent) {
    status_of(@players, result) is some(:playing(game_id, :bravo))
      and @games.get(game_id) is some(live)
      and live.crew == :pair(opponent, result)
      and every side: Side {
        id = if side is :alpha { opponent } else { result }
        unsent(@players, id)
          == unsent(old @players, id) + opening(live.game.view(side), side, @settings).bytes
      }
  } else {
    status_of(@players, result) == some(:waiting(code))
      and unsent(@players, result) == messages.waiting.bytes
  }

  @next_id += 1
  id = PlayerId(@next_id)
  @players.put(id, Player { status: :waiting(code), joined: Clock.monotonic() })
  if @waiting.get(code) is some(opponent) {
    @waiting.remove(code)
    crew = Crew.pair(opponent, id)
    game = setup.new_duel(@settings, seed)
    start_game(edit @players, edit @games, edit tx, GameId(@next_id), crew, @settings, game)
  } else {
    @waiting.put(code, id)
    tell(edit @players, edit tx, id, messages.waiting)
  }

  id
}

// Adds a player, and starts their practice at once.
pub fn Lobby.practise(edit self, edit tx: Tx, practice: Practice) -> PlayerId {
  // They're alone in a game that depends on nothing else in the lobby, and are sent its opening.
  claim status_of(@players, result) is some(:playing(game_id, :alpha))
    and @games.get(game_id) is some(live)
    and live.crew == :student(result)
    and identical(live.game, setup.new_practice(@settings, practice))
    and unsent(@players, result) == opening(live.game.view(:alpha), :alpha, @settings).bytes

  // Nobody else hears of it, or leaves the queue.
  claim identical(@waiting, old @waiting) and not (old @players).has(result)
  claim every other: PlayerId {
    other == result or identical(@players.get(other), (old @players).get(other))
  }

  @next_id += 1
  (id, game_id) = (PlayerId(@next_id), GameId(@next_id))
  @players.put(id, Player { status: :playing(game_id, :alpha), joined: Clock.monotonic() })
  crew = Crew.student(id)
  game = setup.new_practice(@settings, practice)
  start_game(edit @players, edit @games, edit tx, game_id, crew, @settings, game)
  id
}

fn start_game(
  edit players: Players,
  edit games: Games,
  edit tx: Tx,
  game_id: GameId,
  crew: Crew,
  settings: Settings,
  game: Game,
) {
  proved require crew.is_distinct() and game.ending is none

  claim games.get(game_id) is some(live) and live.crew == crew and identical(live.game, game)
  claim every side: Side {
    if crew.of(side) is some(id) {
      unsent(players, id)
        == unsent(old players, id) + opening(game.view(side), side, settings).bytes
    }
  }

  claim every other: GameId {
    other == game_id or identical(games.get(other), (old games).get(other))
  }

  claim every id: PlayerId {
    if not crew.has(id) {
      identical(players.get(id), (old players).get(id))
    } else {
      (old players).get(id) is some(was)
        and players.get(id) is some(now)
        and now.status == :playing(game_id, if crew.of(:alpha) == id { :alpha } else { :bravo })
        and now.outbox.parting == was.outbox.parting
    }
  }

  match crew {
    :pair(alpha, bravo) => {
      seat(edit players, edit tx, alpha, game_id, :alpha, settings, game)
      seat(edit players, edit tx, bravo, game_id, :bravo, settings, game)
    }
    :student(id) => seat(edit players, edit tx, id, game_id, :alpha, settings, game)
  }

  games.put(game_id, LiveGame { crew, game, turn_began: Clock.monotonic() })
}

// Gives a player their ship, and sends their briefing and their first radar report.
fn seat(
  edit players: Players,
  edit tx: Tx,
  id: PlayerId,
  game_id: GameId,
  side: Side,
  settings: Settings,
  game: Game,
) {
  claim unsent(players, id)
    == unsent(old players, id) + opening(game.view(side), side, settings).bytes
  claim (old players).get(id) is some(was)
    and players.get(id) is some(now)
    and now.status == :playing(game_id, side)
    and now.outbox.parting == was.outbox.parting
  claim every other: PlayerId {
    other == id or identical(players.get(other), (old players).get(other))
  }

  view = game.view(side)
  players.at_to_edit(id).status = :playing(game_id, side)
  tell(edit players, edit tx, id, messages.start(side, view, settings) + messages.report(view))
}
