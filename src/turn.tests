import ./compass { Degrees }
import ./samples { finest, head_on, ship_at }

fn steer(ships: Both<Ship>, alpha: Degrees, bravo: Degrees) -> Turn {
  orders = Both {
    alpha: Order { course: alpha, speed: ships.alpha.speed },
    bravo: Order { course: bravo, speed: ships.bravo.speed },
  }

  play(ships, orders, finest)
}

test "each ship's order is judged from her own bridge" {
  Both { alpha, bravo } = steer(head_on(6), 20, 100).moves
  expect alpha.ruling.finding == :to_starboard
  expect bravo.ruling.finding == :to_port
  expect (alpha.after.course, bravo.after.course) == (20, 150)
}

test "only the overtaking ship may turn to port" {
  ships = Both { alpha: ship_at(0, 0, 0, 18), bravo: ship_at(0.5, 3, 0, 8) }
  Both { alpha, bravo } = steer(ships, 340, 340).moves
  expect alpha.ruling == Ruling { bearing_class: :forward, finding: :to_port_overtaking }
  expect bravo.ruling == Ruling { bearing_class: :abaft, finding: :toward }
}

test "a ship that the radar shows abeam is judged as abeam" {
  // Her true bearing is 089.7, where a turn to port would be a fault.
  ships = Both { alpha: ship_at(0, 0, 0, 10), bravo: ship_at(4, 0.02, 270, 10) }
  expect steer(ships, 340, 270).moves.alpha.ruling
    == Ruling { bearing_class: :abeam, finding: :away }
}

test "close quarters between two radar reports are detected" {
  ships = Both { alpha: ship_at(0, 0, 0, 20), bravo: ship_at(0.9, 1, 180, 20) }
  turn = steer(ships, 0, 180)
  expect turn.moves.alpha.seen.range == 13
  expect (turn.moves.alpha.after.position - turn.moves.bravo.after.position).length() > 1.3
  expect turn.is_close_quarters()
}

test "ships that pass just over a mile apart aren't at close quarters" {
  ships = Both { alpha: ship_at(0, 0, 0, 20), bravo: ship_at(1.001, 1, 180, 20) }
  expect not steer(ships, 0, 180).is_close_quarters()
}

test "an overtaking ship that has hauled out to starboard may come back to her course" {
  // She's 33 degrees abaft the other's beam, at twice the speed. Her own turn is opening the range.
  ships = Both { alpha: ship_at(0.93, 3.48, 15, 18), bravo: ship_at(-1.26, 4.74, 357, 9) }
  expect steer(ships, 345, 357).moves.alpha.ruling
    == Ruling { bearing_class: :forward, finding: :to_port_overtaking }
}
