import ./compass { Degrees }
import ./duel { Duel }
import ./samples { finest, head_on, played_out, ship_at }
import ./ship { Order }
import ./side { both }

// Two ships meet head on from six miles, and each steers one course throughout.
fn steering(alpha: Degrees, bravo: Degrees) -> Replay {
  played_out(head_on(6), Order { course: alpha, speed: 12 }, Order { course: bravo, speed: 12 })
}

fn verdict_of(replay: Replay) -> Verdict {
  decide(replay.ending, both(side => score(replay, side)))
}

test "a score counts faults, avoiding action and the ground lost" {
  replay = steering(300, 180)
  expect score(replay, :alpha) == Score { faults: 2, did_her_part: true, cables_lost: 34 }
  expect score(replay, :bravo) == Score { faults: 0, did_her_part: false, cables_lost: 0 }
}

test "faults count first, and then acting, and then the ground lost" {
  expect verdict_of(steering(300, 180)) == :won(:bravo, :fewer_faults)
  expect verdict_of(steering(30, 150)) == :won(:alpha, :fewer_faults)
  expect verdict_of(steering(60, 180)) == :won(:alpha, :did_her_part)
  expect verdict_of(steering(60, 210)) == :won(:bravo, :less_ground_lost)
  expect verdict_of(steering(30, 210)) == :drawn
}

test "close quarters with equal faults are lost by both" {
  expect verdict_of(steering(0, 180)) == :both_lost
}

test "a player who leaves loses, whatever the scores" (side: Side, scores: Both<Score>) {
  expect decide(:left(side), scores) == :won(side.other(), :forfeit)
}

test "ships that lose the same ground draw, on any courses" {
  course = each(0..180)
  ships = Both { alpha: ship_at(0, 0, course, 12), bravo: ship_at(7, 3, course + 180, 12) }
  var duel = Duel(ships, 1, finest)
  for side in Side.all {
    _ = duel.give_order(side, Order { course: ships.of(side).course, speed: 11 })
  }

  replay = duel.replay() else panic("it had one turn")
  expect score(replay, :alpha).cables_lost == 1
  expect verdict_of(replay) == :drawn
}

test "a ship that holds on and runs the other down didn't do her part" {
  ships = Both { alpha: ship_at(0, 0, 0, 19), bravo: ship_at(0, 4.3, 0, 7) }
  replay = played_out(ships, Order { course: 0, speed: 19 }, Order { course: 0, speed: 0 })
  expect replay.ending == :close_quarters and replay.turns.size == 4
  expect not score(replay, :alpha).did_her_part
}

test "in a short duel, a ship that acts beats one that stays on a collision course" {
  var duel = Duel(head_on(9), 3, finest)
  for _ in 0..3 {
    _ = duel.give_order(:alpha, Order { course: 0, speed: 12 })
    _ = duel.give_order(:bravo, Order { course: 210, speed: 12 })
  }

  expect verdict_of(duel.replay() else panic("it had three turns")) == :won(:bravo, :did_her_part)
}
