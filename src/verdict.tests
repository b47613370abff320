import random
import ./compass { Degrees }
import ./encounter
import ./game { TurnCount }
import ./samples { finest, head_on, played_out, rotated, ship_at }
import ./script { Leg, Script }
import ./ship { Order }
import ./side { both }
import ./turn { Turn }

// Two ships meet head on from six miles, and each steers one course throughout.
fn steering(alpha: Degrees, bravo: Degrees) -> Replay {
  played_out(head_on(6), Order { course: alpha, speed: 12 }, Order { course: bravo, speed: 12 })
}

fn verdict_of(replay: Replay) -> Verdict { decide(replay, both(side => score(replay, side))) }

test "a score counts faults, avoiding action and the ground lost" {
  replay = steering(300, 180)
  expect score(replay, :alpha) == Score { faults: 2, did_her_part: true, cables_lost: 34 }
  expect score(replay, :bravo) == Score { faults: 0, did_her_part: false, cables_lost: 0 }
}

test "faults count first, and then acting, and then the ground lost" {
  expect verdict_of(steering(300, 180)) == :won(:bravo, :fewer_faults)
  expect verdict_of(steering(30, 150)) == :won(:alpha, :fewer_faults)
  expect verdict_of(steering(60, 180)) == :won(:alpha, :did_her_part)
  expect verdict_of(steering(60, 210)) == :won(:bravo, :less_ground_lost)
  expect verdict_of(steering(30, 210)) == :drawn
}

test "close quarters with equal faults are lost by both" {
  expect verdict_of(steering(0, 180)) == :both_lost
}

test "a player who leaves loses, whatever the scores" (side: Side, scores: Both<Score>) {
  replay = Replay { mode: :duel, start: head_on(6), turns: [], ending: :left(side) }
  expect decide(replay, scores) == :won(side.other(), :forfeit)
}

test "ships that lose the same ground draw, on any courses that keep them clear" {
  course = each(0..180)
  ships = Both { alpha: ship_at(0, 0, course, 12), bravo: ship_at(7, 3, course + 180, 12) }
  var game = Game.duel(ships, 1, finest)
  for side in Side.all {
    _ = game.give_order(side, Order { course: ships.of(side).course, speed: 11 })
  }

  replay = game.replay() else panic("it had one turn")
  for side in Side.all { expect score(replay, side).cables_lost == 1 }

  // Bravo starts 7.6 miles off on 067, so within 7.5 degrees of that they'd pass inside a mile.
  expect verdict_of(replay) == if 60 <= course <= 74 { :still_in_danger } else { :drawn }
}

test "a ship that holds on and runs the other down didn't do her part" {
  ships = Both { alpha: ship_at(0, 0, 0, 19), bravo: ship_at(0, 4.3, 0, 7) }
  replay = played_out(ships, Order { course: 0, speed: 19 }, Order { course: 0, speed: 0 })
  expect replay.ending == :close_quarters and replay.turns.size == 4
  expect not score(replay, :alpha).did_her_part
}

test "in a short duel, a ship that acts beats one that stays on a collision course" {
  var game = Game.duel(head_on(9), 3, finest)
  for _ in 0..3 {
    _ = game.give_order(:alpha, Order { course: 0, speed: 12 })
    _ = game.give_order(:bravo, Order { course: 210, speed: 12 })
  }

  expect verdict_of(game.replay() else panic("it had three turns")) == :won(:bravo, :did_her_part)
}

type TurnsPlayed = Int where 0 <= it <= 12

// Whether Alpha did her part, if the duel ends once she has given these orders. Bravo stops.
fn did_her_part_by(start: Both<Ship>, orders: [Order]) -> Bool {
  stop = Order { course: start.bravo.course, speed: 0 }
  var ships = start, turns = List<Turn>()
  for order in orders {
    played = turn.play(ships, turns.last(), Both { alpha: order, bravo: stop }, finest)
    ships = played.ships_after()
    turns.push(played)
  }

  would_have_cleared_alone(Replay { mode: :duel, start, turns, ending: :left(:alpha) }, :alpha)
}

test "a ship that never acts didn't do her part, whenever the duel ends" (
  seed: u32,
  count: TurnsPlayed,
) {
  var rng = random.new(seed)
  start = encounter.draw(edit rng, 30)
  hold = Order { course: start.alpha.course, speed: start.alpha.speed }
  expect not did_her_part_by(start, List.filled(count, hold))
}

test "whether a ship did her part doesn't depend on how long she then holds on" (
  seed: u32,
  orders: List<Order>,
  last: Order,
  count: TurnsPlayed,
) {
  // At this rate she reaches each course at once, so to repeat an order is to hold.
  var rng = random.new(seed)
  start = encounter.draw(edit rng, 180)
  expect did_her_part_by(start, orders + [last])
    == did_her_part_by(start, orders + List.filled(1 + count, last))
}

// A practice in which each ship steers one course throughout.
fn practising(ships: Both<Ship>, turn_count: TurnCount, alpha: Degrees, bravo: Degrees) -> Replay {
  leg = Leg { first_turn: 1, order: Order { course: bravo, speed: ships.bravo.speed } }
  var game = Game.practice(ships, turn_count, finest, Script { legs: [leg] })
  loop {
    if game.replay() is some(replay) { return replay }
    _ = game.give_order(:alpha, Order { course: alpha, speed: ships.alpha.speed })
  }
}

test "a practice gets the first result that applies" {
  // A turn of one degree to port is a fault, and doesn't avoid her.
  collision = practising(head_on(6), 12, 359, 180)
  expect assess(Replay { ..collision, ending: each(:left(:alpha), :out_of_time(:alpha)) })
    == :not_finished
  expect assess(collision) == :close_quarters
  expect assess(practising(head_on(6), 2, 359, 180)) == :faulted
  expect assess(practising(head_on(6), 2, 1, 180)) == :still_in_danger
  expect assess(practising(head_on(6), each(2, 12), 60, 180)) == :passed
}

test "Bravo's faults don't count in a practice, and her last course does" {
  replay = practising(head_on(6), 2, 0, 120)
  expect score(replay, :bravo).faults == 2 and assess(replay) == :passed
  expect assess(practising(head_on(6), 2, 60, 120)) == :still_in_danger
}

test "ships that will pass exactly a mile apart aren't heading for close quarters" {
  (east, assessment) = each((1.0, Assessment.passed), (0.999_999, Assessment.still_in_danger))
  for heading in 0..360 {
    ships =
      rotated(Both { alpha: ship_at(0, 0, 0, 10), bravo: ship_at(east, 50, 180, 10) }, heading)
    expect assess(practising(ships, 3, ships.alpha.course, ships.bravo.course)) == assessment
  }
}
