import random
import ./encounter
import ./samples { finest, repeating, ship_at, steering }
import ./ship { Order }
import ./side { Both }
import ./turn { Turn }

test "a score counts faults, avoiding action and the ground lost" {
  replay = steering(300, 180)
  expect score(replay, :alpha) == Score { faults: 2, did_enough: true, cables_lost: 34 }
  expect score(replay, :bravo) == Score { faults: 0, did_enough: false, cables_lost: 0 }
}

test "a ship that holds on and runs the other down didn't do enough" {
  ships = Both { alpha: ship_at(0, 0, 0, 19), bravo: ship_at(0, 4.3, 0, 7) }
  replay = repeating(ships, Order { course: 0, speed: 19 }, Order { course: 0, speed: 0 })
  expect replay.ending == :close_quarters and replay.turns.size == 4
  expect not score(replay, :alpha).did_enough
}

type TurnsPlayed = Int where 0 <= it <= 12

// Whether Alpha would have cleared alone, if she leaves after these orders. Bravo stops.
fn would_have_cleared_by(start: Both<Ship>, orders: [Order]) -> Bool {
  stop = Order { course: start.bravo.course, speed: 0 }
  var ships = start, turns = List<Turn>()
  for order in orders {
    played = turn.play(ships, turns.last(), Both { alpha: order, bravo: stop }, finest)
    ships = played.ships_after()
    turns.push(played)
  }

  would_have_cleared_alone(Replay { mode: :duel, start, turns, ending: :left(:alpha) }, :alpha)
}

test "a ship that never acts didn't do enough, whenever the duel ends" (
  seed: u32,
  count: TurnsPlayed,
) {
  var rng = random.new(seed)
  start = encounter.draw(edit rng, 30)
  hold = Order { course: start.alpha.course, speed: start.alpha.speed }
  expect not would_have_cleared_by(start, List.filled(count, hold))
}

test "whether a ship did enough doesn't depend on how long she then holds on" (
  seed: u32,
  orders: List<Order>,
  last: Order,
  count: TurnsPlayed,
) {
  // At this rate she reaches each course at once, so to repeat an order is to hold.
  var rng = random.new(seed)
  start = encounter.draw(edit rng, 180)
  expect would_have_cleared_by(start, orders + [last])
    == would_have_cleared_by(start, orders + List.filled(1 + count, last))
}
