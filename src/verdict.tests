import ./compass { Degrees }
import ./samples { finest, head_on, played_out, ship_at, steering }
import ./score { score }
import ./ship { Order }
import ./side { both }

fn verdict_of(replay: Replay) -> Verdict { decide(replay, both(side => score(replay, side))) }

test "faults count first, and then acting, and then the ground lost" {
  expect verdict_of(steering(300, 180)) == :won(:bravo, :fewer_faults)
  expect verdict_of(steering(30, 150)) == :won(:alpha, :fewer_faults)
  expect verdict_of(steering(60, 180)) == :won(:alpha, :only_one_to_act)
  expect verdict_of(steering(60, 210)) == :won(:bravo, :less_ground_lost)
  expect verdict_of(steering(30, 210)) == :drawn
}

test "close quarters with equal faults are lost by both" {
  expect verdict_of(steering(0, 180)) == :both_lost
}

test "a player who leaves loses, whatever the scores" (side: Side, scores: Both<Score>) {
  replay = Replay { mode: :duel, start: head_on(6), turns: [], ending: :left(side) }
  expect decide(replay, scores) == :won(side.other(), :forfeit)
}

test "ships that lose the same ground draw, on any courses that keep them clear" {
  course = each(0..180)
  ships = Both { alpha: ship_at(0, 0, course, 12), bravo: ship_at(7, 3, course + 180, 12) }
  replay =
    played_out(Game.duel(ships, 1, finest), (_, view) => Order { course: view.course, speed: 11 })
  for side in Side.all { expect score(replay, side).cables_lost == 1 }

  // Bravo starts 7.6 miles off on 067, so within 7.5 degrees of that they'd pass inside a mile.
  expect verdict_of(replay) == if 60 <= course <= 74 { :still_in_danger } else { :drawn }
}

test "in a short duel, a ship that acts beats one that stays on a collision course" {
  courses = Both<Degrees> { alpha: 0, bravo: 210 }
  duel = Game.duel(head_on(9), 3, finest)
  replay = played_out(duel, (side, _) => Order { course: courses.of(side), speed: 12 })
  expect replay.turns.size == 3 and verdict_of(replay) == :won(:bravo, :only_one_to_act)
}
