import ./compass { Degrees }
import ./game { TurnCount }
import ./samples { finest, head_on, played_out, rotated, ship_at }
import ./score { score }
import ./script { Leg, Script }
import ./ship { Order, Ship }
import ./side { Both }

// A practice in which each ship steers one course throughout.
fn practising(ships: Both<Ship>, turn_count: TurnCount, alpha: Degrees, bravo: Degrees) -> Replay {
  leg = Leg { first_turn: 1, order: Order { course: bravo, speed: ships.bravo.speed } }
  practice = Game.practice(ships, turn_count, finest, Script { legs: [leg] })
  played_out(practice, (_, view) => Order { course: alpha, speed: view.full_speed })
}

test "a practice gets the first result that applies" {
  // A turn of one degree to port is a fault, and doesn't avoid her.
  collision = practising(head_on(6), 12, 359, 180)
  expect assess(Replay { ..collision, ending: each(:left(:alpha), :out_of_time(:alpha)) })
    == :not_finished
  expect assess(collision) == :close_quarters
  expect assess(practising(head_on(6), 2, 359, 180)) == :faulted
  expect assess(practising(head_on(6), 2, 1, 180)) == :still_in_danger
  expect assess(practising(head_on(6), each(2, 12), 60, 180)) == :passed
}

test "Bravo's faults don't count in a practice, and her last course does" {
  replay = practising(head_on(6), 2, 0, 120)
  expect score(replay, :bravo).faults == 2 and assess(replay) == :passed
  expect assess(practising(head_on(6), 2, 60, 120)) == :still_in_danger
}

test "ships that will pass exactly a mile apart aren't heading for close quarters" {
  (east, assessment) = each((1.0, Assessment.passed), (0.999_999, Assessment.still_in_danger))
  for heading in 0..360 {
    ships =
      rotated(Both { alpha: ship_at(0, 0, 0, 10), bravo: ship_at(east, 50, 180, 10) }, heading)
    expect assess(practising(ships, 3, ships.alpha.course, ships.bravo.course)) == assessment
  }
}
