// The state that all connections share: who is waiting, the duels and practices in progress, and
// what each player has yet to be sent.
part lobby_proofs

import shared_state { SharedState, Table, Tx, Visitor }
import tasks
import ./duel { Duel, Known, Settings, View }
import ./messages
import ./replay
import ./setup { Practice, follows }
import ./ship { Order }
import ./side { Side }
import ./verdict

pub type PlayerId = distinct Int
type GameId = distinct Int

// What becomes of a player who has finished: their connection ends, or they're a newcomer again.
pub type Parting = hang_up | stay

// What a player has yet to be sent. It has a parting if that's the last of it.
pub data Outbox { text: Text = "", parting: Parting? = none }

type Status = waiting(code: Text) | playing(GameId, Side) | finished

// `joined` is when they asked to play.
data Player { status: Status, joined: MonotonicTime, outbox: Outbox = Outbox {} }

// Who cons each ship. In a practice, no player cons Bravo.
data Crew { alpha: PlayerId, bravo: PlayerId? }

fn Crew.of(self, side: Side) -> PlayerId? {
  if side is :alpha { @alpha } else { @bravo }
}

spec fn Crew.has(self, id: PlayerId) -> Bool { @alpha == id or @bravo == id }

// `turn_began` is when the players were sent their latest radar reports.
data Game { crew: Crew, duel: Duel, turn_began: MonotonicTime }

type Players = Table<PlayerId, Player>
type Games = Table<GameId, Game>

pub shared port SharedLobby = SharedState<Lobby>

pub type Lobby {
  settings: Settings,
  players: Players = Table(),
  waiting: Table<Text, PlayerId> = Table(),  // by the code that they gave
  games: Games,
  next_id: Int = 0,
}
  // A duel is in progress between two different players, and each of them cons one ship in it. A
  // practice has one player.
  claim every game_id: GameId {
    if @games.get(game_id) is some(game) {
      Int(game_id) <= @next_id
        and game.duel.ending is none
        and status_of(@players, game.crew.alpha) == some(:playing(game_id, :alpha))
        and game.duel.is_practice() == (game.crew.bravo is none)
        and if game.crew.bravo is some(bravo) {
          status_of(@players, bravo) == some(:playing(game_id, :bravo))
        }
    }
  }

  // Each duel is played by the server's settings.
  claim every game_id: GameId {
    if @games.get(game_id) is some(game) { follows(game.duel, @settings) }
  }

  // Nobody is left out of the queue or of their duel, or is cut off before they've finished.
  claim every id: PlayerId {
    if @players.get(id) is some(player) {
      Int(id) <= @next_id and match player.status {
        :waiting(code) => @waiting.get(code) == id and player.outbox.parting is none
        :playing(game_id, side) => @games.get(game_id) is some(game)
          and game.crew.of(side) == id
          and player.outbox.parting is none
        :finished => true
      }
    }
  }
  claim every code: Text {
    if @waiting.get(code) is some(id) { status_of(@players, id) == some(:waiting(code)) }
  }

  // Only an order or a `cpa` sends anything to a player whose duel goes on.
  claim every method except [give_order, answer_cpa, take_outbox] {
    every id: PlayerId {
      if status_of(old @players, id) is some(:playing(_, _))
          and status_of(@players, id) is not some(:finished)
          and @players.has(id) {
        identical(@players.get(id), (old @players).get(id))
      }
    }
  }

  // Only an order changes a duel that goes on.
  claim every method except [give_order] {
    every game_id: GameId {
      if (old @games).get(game_id) is some(was) and @games.get(game_id) is some(now) {
        identical(now, was)
      }
    }
  }

spec fn status_of(players: Players, id: PlayerId) -> Status? { players.get(id)?.status }

spec fn are_opponents(players: Players, a: PlayerId, b: PlayerId) -> Bool {
  status_of(players, a) is some(:playing(game_id, side))
    and status_of(players, b) == some(:playing(game_id, side.other()))
}

spec fn unsent(players: Players, id: PlayerId) -> [u8] {
  if players.get(id) is some(player) { player.outbox.text.bytes } else { [] }
}

fn Lobby.visit_tables(edit self, edit visitor: Visitor) {
  @players.visit(edit visitor)
  @waiting.visit(edit visitor)
  @games.visit(edit visitor)
}

pub fn new(settings: Settings) -> SharedState<Lobby> {
  shared_state.new(Lobby { settings, games: Table() }, Lobby.visit_tables)
}

const output_added = tasks.Notify.new()

// This is woken whenever something is put in the player's outbox.
pub fn output_added_for(id: PlayerId) -> tasks.Notify { output_added.derive(Int(id)) }

// Adds a player, who is paired with the one who is waiting with the same code, or else waits.
// `seed` chooses the encounter.
pub fn Lobby.join(edit self, edit tx: Tx, code: Str, seed: Int) -> PlayerId {
  // Two players who give the same code are paired, and each is sent an opening from their own view.
  claim if (old @waiting).get(code) is some(opponent) {
    status_of(@players, result) is some(:playing(game_id, :bravo))
      and @games.get(game_id) is some(game)
      and game.crew.alpha == opponent
      and game.crew.bravo == result
      and every side: Side {
        id = if side is :alpha { opponent } else { result }
        unsent(@players, id)
          == unsent(old @players, id) + opening(game.duel.view(side), side, @settings).bytes
      }
  } else {
    status_of(@players, result) == some(:waiting(code))
      and unsent(@players, result) == messages.waiting.bytes
  }

  @next_id += 1
  id = PlayerId(@next_id)
  @players.put(id, Player { status: :waiting(code), joined: Clock.monotonic() })
  if @waiting.get(code) is some(opponent) {
    @waiting.remove(code)
    crew = Crew { alpha: opponent, bravo: id }
    duel = setup.new_duel(@settings, seed)
    start_game(edit @players, edit @games, edit tx, GameId(@next_id), crew, @settings, duel)
  } else {
    @waiting.put(code, id)
    tell(edit @players, edit tx, id, messages.waiting)
  }

  id
}

// Adds a player, and starts their practice at once.
pub fn Lobby.practise(edit self, edit tx: Tx, practice: Practice) -> PlayerId {
  // They're alone in a game that depends on nothing else in the lobby, and are sent its opening.
  claim status_of(@players, result) is some(:playing(game_id, :alpha))
    and @games.get(game_id) is some(game)
    and game.crew == Crew { alpha: result, bravo: none }
    and identical(game.duel, setup.new_practice(@settings, practice))
    and unsent(@players, result) == opening(game.duel.view(:alpha), :alpha, @settings).bytes

  // Nobody else hears of it, or leaves the queue.
  claim identical(@waiting, old @waiting) and not (old @players).has(result)
  claim every other: PlayerId {
    other == result or identical(@players.get(other), (old @players).get(other))
  }

  @next_id += 1
  (id, game_id) = (PlayerId(@next_id), GameId(@next_id))
  @players.put(id, Player { status: :playing(game_id, :alpha), joined: Clock.monotonic() })
  crew = Crew { alpha: id, bravo: none }
  duel = setup.new_practice(@settings, practice)
  start_game(edit @players, edit @games, edit tx, game_id, crew, @settings, duel)
  id
}

// Takes a player out of the queue, or ends their duel. They still get their last messages.
pub fn Lobby.quit(edit self, edit tx: Tx, id: PlayerId) {
  claim status_of(@players, id) == some(:finished)

  // Both players are sent the replay of a duel that this player left.
  claim if status_of(old @players, id) is some(:playing(game_id, leaver)) {
    game = (old @games).at(game_id)
    every side: Side {
      if game.crew.of(side) is some(player) {
        unsent(@players, player)
          == unsent(old @players, player) + last_words(after_leaving(game.duel, leaver)).bytes
      }
    }
  }

  match @players.at(id).status {
    :waiting(code) => {
      @waiting.remove(code)
      dismiss(edit @players, edit tx, id, messages.goodbye, :hang_up)
    }
    :playing(game_id, side) => {
      @games.at_to_edit(game_id).duel.leave(side)
      close_game(edit @players, edit @games, edit tx, game_id)
    }
    :finished => {}
  }
}

// Removes a player whose connection has ended.
pub fn Lobby.leave(edit self, edit tx: Tx, id: PlayerId) {
  claim not @players.has(id)

  // Their opponent is sent the replay.
  claim if status_of(old @players, id) is some(:playing(game_id, leaver)) {
    game = (old @games).at(game_id)
    if game.crew.of(leaver.other()) is some(opponent) {
      unsent(@players, opponent)
        == unsent(old @players, opponent) + last_words(after_leaving(game.duel, leaver)).bytes
    }
  }

  @quit(edit tx, id)
  @players.remove(id)
}

pub fn Lobby.is_waiting(self, id: PlayerId) -> Bool { @players.at(id).status is :waiting(_) }

pub fn Lobby.has_output(self, id: PlayerId) -> Bool { @players.at(id).outbox != Outbox {} }

pub fn Lobby.take_outbox(edit self, id: PlayerId) -> Outbox {
  claim result == (old @players).at(id).outbox and @players.at(id).outbox == Outbox {}
  claim every other: PlayerId {
    other == id or identical(@players.get(other), (old @players).get(other))
  }

  replace(edit @players.at_to_edit(id).outbox, Outbox {})
}

// Gives a player's order for this turn. With none, their ship keeps her course and speed.
pub fn Lobby.give_order(edit self, edit tx: Tx, id: PlayerId, given: Order?) {
  // While the duel goes on, the player is sent the answer to their order. Once the turn is played
  // each is sent their own radar report, and neither is sent anything else.
  claim if status_of(old @players, id) is some(:playing(game_id, giver))
      and @games.get(game_id) is some(now) {
    identical(now.duel, after_order((old @games).at(game_id).duel, giver, given))
  }

  claim if status_of(old @players, id) is some(:playing(game_id, giver))
      and @games.get(game_id) is some(now) {
    was = (old @games).at(game_id).duel
    unsent(@players, id)
      == unsent(old @players, id)
        + answer(was.known_to(giver), given).bytes
        + new_report(was, now.duel, giver).bytes
  }

  claim if status_of(old @players, id) is some(:playing(game_id, giver))
      and @games.get(game_id) is some(now)
      and now.crew.of(giver.other()) is some(opponent) {
    was = (old @games).at(game_id).duel
    unsent(@players, opponent)
      == unsent(old @players, opponent) + new_report(was, now.duel, giver.other()).bytes
  }

  // No other duel is touched, and nobody outside this one is sent anything.
  claim every other: GameId {
    identical(@games.get(other), (old @games).get(other))
      or (status_of(old @players, id) is some(:playing(game_id, _)) and game_id == other)
  }

  claim every other: PlayerId {
    identical(@players.get(other), (old @players).get(other))
      or other == id
      or are_opponents(old @players, id, other)
  }

  // If the order ends the duel, the last that each player is sent is the replay.
  claim if status_of(old @players, id) is some(:playing(game_id, giver))
      and not @games.has(game_id) {
    game = (old @games).at(game_id)
    ended = after_order(game.duel, giver, given)
    ended.ending is not none and every side: Side {
      if game.crew.of(side) is some(player) {
        unsent(@players, player).ends_with(last_words(ended).bytes)
      }
    }
  }

  (game_id, side) = match @players.at(id).status {
    :waiting(_) => return tell(edit @players, edit tx, id, messages.not_started)
    :playing(game_id, side) => (game_id, side)
    :finished => return  // The duel ended while this line was on its way.
  }

  edit game = @games.at_to_edit(game_id)
  take_order(edit @players, edit tx, edit game, side, given)
  if game.duel.ending is not none { close_game(edit @players, edit @games, edit tx, game_id) }
}

// Replies to an order. If it begins another turn, that turn's clock starts and its reports go out.
fn take_order(edit players: Players, edit tx: Tx, edit game: Game, giver: Side, given: Order?) {
  proved require game.duel.ending is none and game.crew.bravo != game.crew.alpha

  spec was = (old game).duel
  claim identical(game.duel, after_order(was, giver, given)) and game.crew == (old game).crew
  claim game.duel.is_practice() == was.is_practice()
  claim every settings: Settings {
    if follows(was, settings) { follows(game.duel, settings) }
  }

  claim if game.crew.of(giver) is some(id) {
    unsent(players, id)
      == unsent(old players, id)
        + answer(was.known_to(giver), given).bytes
        + new_report(was, game.duel, giver).bytes
  }

  claim if game.crew.of(giver.other()) is some(id) {
    unsent(players, id) == unsent(old players, id) + new_report(was, game.duel, giver.other()).bytes
  }

  claim changes_only_text_for(game.crew, old players, players)

  id = game.crew.of(giver) else panic("no player cons this ship")
  View { turn, course, speed, .. } = game.duel.view(giver)
  order = given else Order { course, speed }
  reached = game.duel.give_order(giver, order) catch refusal {
    return tell(edit players, edit tx, id, messages.refusal(refusal))
  }

  tell(edit players, edit tx, id, messages.ordered(order, reached))
  if game.duel.ending is none and game.duel.turn() != turn {
    game.turn_began = Clock.monotonic()
    send_reports(edit players, edit tx, game)
  }
}

spec fn changes_only_text_for(crew: Crew, before: Players, after: Players) -> Bool {
  every id: PlayerId {
    if not crew.has(id) {
      identical(after.get(id), before.get(id))
    } else {
      after.get(id)?.status == before.get(id)?.status
        and after.get(id)?.outbox.parting == before.get(id)?.outbox.parting
    }
  }
}

// Tells a player how close the other ship will pass. The answer is queued, so that it can't get
// ahead of the report that it's based on.
pub fn Lobby.answer_cpa(edit self, edit tx: Tx, id: PlayerId) {
  // The answer is made from the player's last two views, and nothing else.
  claim if status_of(old @players, id) is some(:playing(game_id, side)) {
    duel = (old @games).at(game_id).duel
    unsent(@players, id)
      == unsent(old @players, id) + messages.cpa(duel.previous_view(side), duel.view(side)).bytes
  }

  // No ship, order, clock or wait is touched, and nobody else is sent anything.
  claim identical(self, Lobby { ..old self, players: @players })
  spec asker = (old @players).at(id)
  claim identical(@players.at(id), Player { ..asker, outbox: @players.at(id).outbox })
  claim every other: PlayerId {
    other == id or identical(@players.get(other), (old @players).get(other))
  }

  match @players.at(id).status {
    :waiting(_) => tell(edit @players, edit tx, id, messages.not_started)
    :playing(game_id, side) => {
      duel = @games.at(game_id).duel
      tell(edit @players, edit tx, id, messages.cpa(duel.previous_view(side), duel.view(side)))
    }
    :finished => {}  // The duel ended while this line was on its way.
  }
}

// Ends each duel in which an order is overdue, so that nobody waits forever for a silent player.
pub fn Lobby.end_overdue_games(edit self, edit tx: Tx) {
  now = Clock.monotonic()
  for game_id in @games.keys_where((_, game) => now - game.turn_began >= @settings.order_time) {
    @call_time(edit tx, game_id)
  }
}

fn Lobby.call_time(edit self, edit tx: Tx, game_id: GameId) {
  // Both players are sent the replay.
  spec game = (old @games).at(game_id)
  claim every side: Side {
    if game.crew.of(side) is some(player) {
      unsent(@players, player)
        == unsent(old @players, player) + last_words(after_calling_time(game.duel)).bytes
    }
  }

  @games.at_to_edit(game_id).duel.call_time()
  close_game(edit @players, edit @games, edit tx, game_id)
}

// Sends away each player who has waited for the whole wait time. Returns how long it is until the
// next could be due, which nobody who joins meanwhile can shorten.
pub fn Lobby.end_overdue_waits(edit self, edit tx: Tx) -> Duration {
  // No duel is disturbed.
  claim identical(@games, old @games)

  now = Clock.monotonic()
  for code in @waiting.keys_where((_, id) => @time_left_to_wait(id, now) <= 0s) {
    @end_wait(edit tx, code)
  }

  var soonest = @settings.wait_time
  @waiting.each((_, id) => { soonest = min(soonest, @time_left_to_wait(id, now)) })
  soonest
}

fn Lobby.time_left_to_wait(self, id: PlayerId, now: MonotonicTime) -> Duration {
  @settings.wait_time - (now - @players.at(id).joined)
}

fn Lobby.end_wait(edit self, edit tx: Tx, code: Str) {
  // The player is told that nobody came, and can no longer be paired.
  spec waiter = (old @waiting).at(code)
  claim unsent(@players, waiter) == unsent(old @players, waiter) + messages.nobody_came.bytes
  claim status_of(@players, waiter) == some(:finished) and not @waiting.has(code)

  dismiss(edit @players, edit tx, @waiting.at(code), messages.nobody_came, :hang_up)
  @waiting.remove(code)
}

// The functions below each do part of a change, during which a Lobby's claims don't hold. So they
// take its tables, and not the Lobby.

fn start_game(
  edit players: Players,
  edit games: Games,
  edit tx: Tx,
  game_id: GameId,
  crew: Crew,
  settings: Settings,
  duel: Duel,
) {
  proved require crew.bravo != crew.alpha and duel.ending is none

  claim games.get(game_id) is some(game) and game.crew == crew and identical(game.duel, duel)
  claim every side: Side {
    if crew.of(side) is some(id) {
      unsent(players, id)
        == unsent(old players, id) + opening(duel.view(side), side, settings).bytes
    }
  }

  claim every other: GameId {
    other == game_id or identical(games.get(other), (old games).get(other))
  }

  claim every id: PlayerId {
    if not crew.has(id) {
      identical(players.get(id), (old players).get(id))
    } else {
      (old players).get(id) is some(was)
        and players.get(id) is some(now)
        and now.status == :playing(game_id, if id == crew.alpha { :alpha } else { :bravo })
        and now.outbox.parting == was.outbox.parting
    }
  }

  seat(edit players, edit tx, crew.alpha, game_id, :alpha, settings, duel)
  if crew.bravo is some(id) {
    seat(edit players, edit tx, id, game_id, :bravo, settings, duel)
  }

  games.put(game_id, Game { crew, duel, turn_began: Clock.monotonic() })
}

// Gives a player their ship, and sends their briefing and their first radar report.
fn seat(
  edit players: Players,
  edit tx: Tx,
  id: PlayerId,
  game_id: GameId,
  side: Side,
  settings: Settings,
  duel: Duel,
) {
  claim unsent(players, id)
    == unsent(old players, id) + opening(duel.view(side), side, settings).bytes
  claim (old players).get(id) is some(was)
    and players.get(id) is some(now)
    and now.status == :playing(game_id, side)
    and now.outbox.parting == was.outbox.parting
  claim every other: PlayerId {
    other == id or identical(players.get(other), (old players).get(other))
  }

  view = duel.view(side)
  players.at_to_edit(id).status = :playing(game_id, side)
  tell(edit players, edit tx, id, messages.start(side, view, settings) + messages.report(view))
}

// Sends each player their radar report for the turn in progress.
fn send_reports(edit players: Players, edit tx: Tx, game: Game) {
  proved require game.crew.bravo != game.crew.alpha

  claim every side: Side {
    if game.crew.of(side) is some(id) {
      unsent(players, id) == unsent(old players, id) + messages.report(game.duel.view(side)).bytes
    }
  }

  claim changes_only_text_for(game.crew, old players, players)

  for side in Side.all {
    id = game.crew.of(side) else continue
    tell(edit players, edit tx, id, messages.report(game.duel.view(side)))
  }
}

// Removes a game that has ended, and dismisses its players with the replay.
fn close_game(edit players: Players, edit games: Games, edit tx: Tx, game_id: GameId) {
  proved require games.get(game_id)?.duel.ending is not none

  spec game = (old games).at(game_id)
  claim (old games).has(game_id) and not games.has(game_id)
  claim if game.crew.bravo != game.crew.alpha {
    every side: Side {
      if game.crew.of(side) is some(id) {
        unsent(players, id) == unsent(old players, id) + last_words(game.duel).bytes
      }
    }
  }

  claim every other: GameId {
    other == game_id or identical(games.get(other), (old games).get(other))
  }

  spec parting = if may_try_again(game.duel) { Parting.stay } else { Parting.hang_up }
  claim every id: PlayerId {
    if not game.crew.has(id) {
      identical(players.get(id), (old players).get(id))
    } else {
      (old players).has(id)
        and players.get(id) is some(now)
        and now.status is :finished
        and now.outbox.parting == parting
    }
  }

  Game { crew, duel, .. } = games.at(game_id)
  whole = duel.replay() else panic("the game hasn't ended")
  may_stay = whole.is_practice and verdict.assess(whole) is not :not_finished
  text = replay.text(whole) + if may_stay { messages.ready } else { messages.goodbye }
  for side in Side.all {
    id = crew.of(side) else continue
    dismiss(edit players, edit tx, id, text, if may_stay { :stay } else { :hang_up })
  }

  games.remove(game_id)
}

fn dismiss(edit players: Players, edit tx: Tx, id: PlayerId, text: Str, parting: Parting) {
  claim unsent(players, id) == unsent(old players, id) + text.bytes
  claim players.get(id) is some(now)
    and now.status is :finished
    and now.outbox.parting == parting
    and (old players).has(id)
  claim every other: PlayerId {
    other == id or identical(players.get(other), (old players).get(other))
  }

  tell(edit players, edit tx, id, text)
  edit player = players.at_to_edit(id)
  player.status = :finished
  player.outbox.parting = parting
}

fn tell(edit players: Players, edit tx: Tx, id: PlayerId, text: Str) {
  claim unsent(players, id) == unsent(old players, id) + text.bytes
  claim (old players).get(id) is some(was)
    and players.get(id) is some(now)
    and now.status == was.status
    and now.outbox.parting == was.outbox.parting
  claim every other: PlayerId {
    other == id or identical(players.get(other), (old players).get(other))
  }

  players.at_to_edit(id).outbox.text.add(text)
  tx.wake_all(output_added_for(id))
}
