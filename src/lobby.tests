import random
import tasks
import ./compass { Degrees }
import ./encounter
import ./exercise
import ./game { TurnCount }
import ./model { Umpire }
import ./radar { Resolution }
import ./samples
import ./ship { Ship, TurnRate }
import ./side { Both }

// Each time limit is a minute.
fn settings_for(
  turn_count: TurnCount,
  turn_rate: TurnRate = 30,
  resolution: Resolution = samples.finest,
) -> Settings {
  Settings { turn_count, turn_rate, resolution, order_time: 1m, wait_time: 1m }
}

fn drawn_ships(settings: Settings, seed: Int) -> Both<Ship> {
  var rng = random.new(seed)
  encounter.draw(edit rng, settings.turn_rate)
}

// A game in a real lobby, and the same game in the model. Once it has ended, the lobby is still
// given each step, and has to ignore it.
type Trial { lobby: Lobby, tx: Tx, crew: Crew, umpire: Umpire }

fn Trial.duel(settings: Settings, seed: Int) -> Trial {
  var lobby = Lobby { settings, games: Table() }, tx = Tx.for_test()
  alpha = lobby.join(edit tx, "", 0)
  expect lobby.take_outbox(alpha).text == messages.waiting
  bravo = lobby.join(edit tx, "", seed)
  umpire = Umpire(drawn_ships(settings, seed), settings)
  Trial { lobby, tx, crew: :pair(alpha, bravo), umpire }
}

// The model is given the same practice as `start` and `script`.
fn Trial.practice(
  settings: Settings,
  practice: Practice,
  start: Both<Ship>,
  script: Map<Int, Order>,
) -> Trial {
  var lobby = Lobby { settings, games: Table() }, tx = Tx.for_test()
  student = lobby.practise(edit tx, practice)
  Trial { lobby, tx, crew: :student(student), umpire: Umpire(start, settings, script) }
}

fn Trial.player(self, side: Side) -> PlayerId { @crew.of(side) else panic("the server cons her") }

fn Trial.give_order(edit self, side: Side, given: Order?) {
  @lobby.give_order(edit @tx, @player(side), given)
  if @umpire.ending is none { @umpire.give_order(side, given) }
}

fn Trial.ask_cpa(edit self, side: Side) {
  @lobby.answer_cpa(edit @tx, @player(side))
  if @umpire.ending is none { @umpire.answer_cpa(side) }
}

type EarlyEnd = quit(Side) | hang_up(Side) | time_runs_out

fn Trial.end(edit self, end: EarlyEnd) {
  match end {
    :quit(side) => @lobby.quit(edit @tx, @player(side))
    :hang_up(side) => @lobby.leave(edit @tx, @player(side))
    :time_runs_out => {
      _ = tasks.sleep(1m)
      @lobby.end_overdue_games(edit @tx)
    }
  }

  if @umpire.ending is not none { return }
  match end {
    :quit(side) | :hang_up(side) => @umpire.leave(side)
    :time_runs_out => @umpire.call_time()
  }
}

// Checks all that a player was sent, and returns their replay.
fn Trial.check(edit self, side: Side, parting: Parting = :hang_up) -> Text {
  outbox = @lobby.take_outbox(@player(side))
  @umpire.check(side, outbox.text)
  expect outbox.parting == parting
  outbox.text.cut_text("OVER").1 else ""
}

// `hold` is as likely as an order, so that many games get to close quarters.
type Choice = hold | order(course: Degrees, speed: u8)

fn Choice.order_up_to(self, top_speed: Int) -> Order? {
  match self {
    :hold => none
    :order(course, speed) => Order { course, speed: min(Int(speed) % (top_speed + 1), 99) }
  }
}

// One turn's orders. Before theirs, a player may ask for too much speed. After it, the first player
// to order may try again. Either player may ask for the CPA after each order.
data Round {
  first: Side,
  choices: Both<Choice>,
  too_fast: Both<u8?>,
  second_try: Order?,
  asker_after: Both<Side?>,
}

fn Trial.order_in(edit self, round: Round, side: Side) {
  full_speed = @umpire.full_speed(side)
  if round.too_fast.of(side) is some(excess) {
    @give_order(side, Order { course: 0, speed: min(full_speed + 1 + Int(excess), 99) })
  }

  @give_order(side, round.choices.of(side).order_up_to(full_speed))
  if side == round.first and round.second_try is some(order) { @give_order(side, order) }
  if round.asker_after.of(side) is some(asker) { @ask_cpa(asker) }
}

fn Trial.play(edit self, rounds: [Round]) {
  for round in rounds {
    @order_in(round, round.first)
    @order_in(round, round.first.other())
  }
}

test "every word that a player hears, from the briefing to the result, is the model's" (
  seed: u32,
  turn_rate: TurnRate,
  resolution: Resolution,
  rounds: [Round; 12],
) {
  var trial = Trial.duel(settings_for(12, turn_rate, resolution), seed)
  trial.play(rounds)
  expect trial.check(:alpha) == trial.check(:bravo)
}

test "the longest duel is the model's" {
  var trial = Trial.duel(settings_for(100, turn_rate: 180), each(0..6))

  // Each ship circles too tightly to get near the other.
  for turn in 0..100 {
    trial.give_order(:alpha, Order { course: turn * 100 % 360, speed: turn % 4 })
    trial.give_order(:bravo, Order { course: turn * 250 % 360, speed: turn % 3 })
    for side in Side.all { trial.ask_cpa(side) }
  }

  expect trial.umpire.ending == "OVER The fog lifts."
  expect trial.check(:alpha) == trial.check(:bravo)
}

type RoundCount = Int where 0 <= it <= 5

test "a duel that ends early has the model's replay" (
  seed: u32,
  rounds: [Round; 6],
  played: RoundCount,
  has_one_ordered: Bool,
  end: EarlyEnd,
) {
  var trial = Trial.duel(settings_for(12), seed)
  trial.play(rounds[..played])
  if has_one_ordered { trial.order_in(rounds[played], rounds[played].first) }
  trial.end(end)
  if end is :hang_up(side) {
    _ = trial.check(side.other())
  } else {
    expect trial.check(:alpha) == trial.check(:bravo)
  }
}

// Gives the student's orders, ends the practice if they don't, and checks all that was sent. The
// student may ask for the CPA before each order.
fn Trial.check_practice(edit self, choices: [Choice], asks_cpa: Bool, end: EarlyEnd) {
  for choice in choices {
    if asks_cpa { @ask_cpa(:alpha) }

    // One speed in the range is too fast.
    @give_order(:alpha, choice.order_up_to(@umpire.full_speed(:alpha) + 1))
  }

  is_finished = @umpire.ending is not none
  @end(end)
  _ = @check(:alpha, if is_finished { :stay } else { :hang_up })
}

type ShortGame = Int where 1 <= it <= 13

test "every word of a drawn practice is the model's, however it ends" (
  seed: u32,
  turn_count: ShortGame,
  turn_rate: TurnRate,
  resolution: Resolution,
  choices: [Choice; 12],
  asks_cpa: Bool,
  is_silent: Bool,
) {
  settings = settings_for(turn_count, turn_rate, resolution)
  var trial = Trial.practice(settings, :drawn(seed), drawn_ships(settings, seed), Map())
  trial.check_practice(choices, asks_cpa, if is_silent { :time_runs_out } else { :quit(:alpha) })
}

// Round figures, which often tie exactly.
type Point = Int where 0 <= it < 24
type Pace = Int where 0 <= it <= 4
type HalfMiles = Int where 3 <= it <= 12
data Motion { point: Point, pace: Pace }

fn Motion.order(self) -> Order { Order { course: @point * 15, speed: @pace * 5 } }

fn Motion.words(self) -> Text { "{@point * 15} {@pace * 5}" }

// The orders for one turn. Alpha holds with none, and Bravo keeps to her last.
data Plan { alpha: Motion?, bravo: Motion? }

test "every word of an exercise in round figures is the model's" (
  own: Motion,
  bearing: Point,
  range: HalfMiles,
  going: Motion,
  resolution: Resolution,
  plans: [Plan; 8],
  asks_cpa: Bool,
) {
  miles = F64(range) / 2
  var line = "x own {own.words()} target {bearing * 15} {miles} going {going.words()}"
  var script = Map<Int, Order>()
  for index, plan in plans {
    if plan.bravo is some(motion) and motion.pace <= going.pace {
      line.add(" turn {index + 1} {motion.words()}")
      script[index + 1] = motion.order()
    }
  }

  angle = F64((own.point + bearing) * 15).to_radians()
  start = Both {
    alpha: samples.ship_at(0, 0, own.order().course, own.order().speed),
    bravo: samples.ship_at(
      miles * angle.sin(),
      miles * angle.cos(),
      going.order().course,
      going.order().speed,
    ),
  }

  practice = Practice.set(exercise.parse(line).values()[0])
  var trial = Trial.practice(settings_for(8, resolution: resolution), practice, start, script)
  choices: List<Choice> = plans.map(plan => match plan.alpha {
    some(motion) => :order(motion.order().course, u8(min(motion.pace, own.pace) * 5))
    none => :hold
  })

  trial.check_practice(choices, asks_cpa, :quit(:alpha))
}

type Seat = Int where 0 <= it < 5

type Step =
  | join(Seat, has_code: Bool)
  | practise(Seat)
  | hold(Seat)
  | cpa(Seat)
  | quit(Seat)
  | hang_up(Seat)
  | half_the_time_passes

test "whatever players do, each game ends once, and nothing is left when all have gone" (
  steps: List<Step>,
) {
  var lobby = Lobby { settings: settings_for(2), games: Table() }
  var tx = Tx.for_test(), seated = Map<Seat, PlayerId>()
  var halves_waited = Map<PlayerId, Int>(), practising = Set<PlayerId>()
  for step in steps {
    match step {
      :join(seat, has_code) => if not seated.has(seat) {
        seated[seat] = lobby.join(edit tx, if has_code { "desk" } else { "" }, seat)
      }
      :practise(seat) => if not seated.has(seat) {
        seated[seat] = lobby.practise(edit tx, :drawn(seat))
        practising.add(seated.get(seat) else panic("it was just set"))
      }
      :hold(seat) => if seated.get(seat) is some(id) { lobby.give_order(edit tx, id, none) }
      :cpa(seat) => if seated.get(seat) is some(id) { lobby.answer_cpa(edit tx, id) }
      :quit(seat) => if seated.get(seat) is some(id) { lobby.quit(edit tx, id) }
      :hang_up(seat) => if seated.swap_remove(seat) is some(id) { lobby.leave(edit tx, id) }
      :half_the_time_passes => {
        _ = tasks.sleep(30s)
        for _, id in seated {
          if lobby.is_waiting(id) { halves_waited.increment(id) }
        }

        lobby.end_overdue_games(edit tx)
        expect 0s < lobby.end_overdue_waits(edit tx) <= 1m
      }
    }

    playing = lobby.players.keys_where((_, player) => player.status is :playing(_, _))
    alone = playing.count(id => practising.has(id))
    expect playing.size - alone == 2 * (lobby.games.size() - alone)
  }

  for _, id in seated {
    lobby.quit(edit tx, id)
    heard = lobby.take_outbox(id).text
    expect heard.count("RESULT") == heard.count("START You con")
    farewell = if halves_waited.get(id) == 2 { messages.nobody_came } else { messages.goodbye }
    if practising.has(id) and not heard.contains("not finished") {
      expect not heard.contains("BYE") and heard.ends_with(messages.ready)
    } else {
      expect heard.count("BYE") == 1 and heard.ends_with(farewell)
    }

    lobby.leave(edit tx, id)
  }

  expect lobby.players.is_empty() and lobby.waiting.is_empty() and lobby.games.is_empty()
}
