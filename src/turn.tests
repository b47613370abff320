import ./compass { Degrees }
import ./samples { finest, head_on, rotated, ship_at }

fn steer(ships: Both<Ship>, alpha: Degrees, bravo: Degrees) -> Turn {
  orders = Both {
    alpha: Order { course: alpha, speed: ships.alpha.speed },
    bravo: Order { course: bravo, speed: ships.bravo.speed },
  }

  play(ships, none, orders, finest)
}

test "each ship's order is judged from her own bridge" {
  Both { alpha, bravo } = steer(head_on(6), 20, 100).moves
  expect alpha.ruling.finding == :to_starboard
  expect bravo.ruling.finding == :to_port
  expect (alpha.after.course, bravo.after.course) == (20, 150)
}

test "only the overtaking ship may turn to port" {
  ships = Both { alpha: ship_at(0, 0, 0, 18), bravo: ship_at(0.5, 3, 0, 8) }
  Both { alpha, bravo } = steer(ships, 340, 340).moves
  expect alpha.ruling == Ruling { bearing_class: :forward, finding: :to_port_overtaking }
  expect bravo.ruling == Ruling { bearing_class: :abaft, finding: :toward }
}

test "a ship that the radar shows abeam is judged as abeam" {
  // Her true bearing is 089.7, where a turn to port would be a fault.
  ships = Both { alpha: ship_at(0, 0, 0, 10), bravo: ship_at(4, 0.02, 270, 10) }
  expect steer(ships, 340, 270).moves.alpha.ruling
    == Ruling { bearing_class: :abeam, finding: :away }
}

test "close quarters between two radar reports are detected" {
  ships = Both { alpha: ship_at(0, 0, 0, 20), bravo: ship_at(0.9, 1, 180, 20) }
  turn = steer(ships, 0, 180)
  expect turn.moves.alpha.seen.range == 13
  expect (turn.moves.alpha.after.position - turn.moves.bravo.after.position).length() > 1.3
  expect turn.is_close_quarters()
}

test "ships that pass just over a mile apart aren't at close quarters" {
  ships = Both { alpha: ship_at(0, 0, 0, 20), bravo: ship_at(1.001, 1, 180, 20) }
  expect not steer(ships, 0, 180).is_close_quarters()
}

test "an overtaking ship that has hauled out to starboard may come back to her course" {
  // She's 33 degrees abaft the other's beam, at twice the speed. Her own turn is opening the range.
  ships = Both { alpha: ship_at(0.93, 3.48, 15, 18), bravo: ship_at(-1.26, 4.74, 357, 9) }
  expect steer(ships, 345, 357).moves.alpha.ruling
    == Ruling { bearing_class: :forward, finding: :to_port_overtaking }
}

// Alpha's ruling on an order, when her radar has already shown the least range that's given.
fn ruling_after(least_range: Cables, ships: Both<Ship>, orders: Both<Order>) -> rules.Finding {
  var previous = steer(ships, 0, 0)
  previous.moves.alpha.least_range = least_range
  play(ships, previous, orders, finest).moves.alpha.ruling.finding
}

test "a course that passes exactly a mile off is clear, and a nearer one isn't" {
  (east, finding) = each((1.0, rules.Finding.once_clear), (0.999, rules.Finding.to_port))
  ships = Both { alpha: ship_at(0, 0, 30, 12), bravo: ship_at(east, 3, 180, 0) }
  for course in 0..360 {
    bravo = Order { course: compass.normalize(course + 180), speed: 0 }
    orders = Both { alpha: Order { course, speed: 12 }, bravo }
    expect ruling_after(20, rotated(ships, course), orders) == finding
  }
}

test "being clear goes by the course and speed that she takes up, whatever the other is ordered" {
  // Bravo is 2.8 nm off on the port bow, and heading east to cross ahead.
  ships = Both { alpha: ship_at(0, 0, 30, 12), bravo: ship_at(-2, 2, 90, 12) }
  bravo = each(Order { course: 90, speed: 12 }, Order { course: 60, speed: 0 })

  // An order for 270 would clear her, but the ship only reaches 000.
  expect ruling_after(27, ships, Both { alpha: Order { course: 270, speed: 12 }, bravo })
    == :to_port
  slowly = Both { alpha: Order { course: 0, speed: 3 }, bravo }
  expect ruling_after(27, ships, slowly) == :once_clear
  expect ruling_after(28, ships, slowly) == :to_port
}

test "a ship that has been past and clear may become the overtaking ship afresh" {
  var ships = Both { alpha: ship_at(0, 0, 0, 18), bravo: ship_at(-1.5, 1, 0, 8) }
  var previous: Turn? = none, was_overtaking = List<Bool>()

  // She's abeam in turn 3 and past in turn 4. Then she stops, drops astern and comes up again.
  for speed in [18, 18, 18, 0, 0, 0, 0, 0, 18, 18] {
    orders = Both { alpha: Order { course: 0, speed }, bravo: Order { course: 0, speed: 8 } }
    played = play(ships, previous, orders, finest)
    was_overtaking.push(played.moves.alpha.is_overtaking)
    ships = played.ships_after()
    previous = played
  }

  expect was_overtaking == [true, true, true, false, false, false, false, false, false, true]
}
