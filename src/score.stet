// How one ship did in a finished game: her faults, her avoiding action and her ground lost.
import ./game { Replay }
import ./passage { ends_in_danger, is_safe_passage }
import ./radar { Cables }
import ./ship { Ship }
import ./side { Side }
import ./turn
import ./vector

pub data Score {
  faults: Int,
  did_enough: Bool,     // by herself, to keep clear
  cables_lost: Cables,  // how far she fell behind her passage along her first course
}

pub fn score(replay: Replay, side: Side) -> Score {
  // However a practice ended, it says that Alpha did enough only after a safe passage.
  spec is_student = replay.mode is :practice and side is :alpha
  claim if is_student and result.did_enough { is_safe_passage(replay) }

  // Otherwise, what the other ship did makes no difference.
  claim if not is_student or is_safe_passage(replay) {
    result.did_enough == would_have_cleared_alone(replay, side)
  }

  Score {
    faults: replay.turns.count(played => played.moves.of(side).ruling.is_fault()),
    did_enough: would_have_cleared_alone(replay, side) and not is_student_caught_out(replay, side),
    cables_lost: cables_lost(replay, side),
  }
}

// A student has to keep clear of what the other ship really does, too.
fn is_student_caught_out(replay: Replay, side: Side) -> Bool {
  replay.mode is :practice
    and side is :alpha
    and (replay.turns.any(played => played.is_close_quarters()) or ends_in_danger(replay))
}

// Whether her own orders would have kept clear, had the other ship done nothing.
fn would_have_cleared_alone(replay: Replay, side: Side) -> Bool {
  other = replay.start.of(side.other())
  for index, played in replay.turns {
    move = played.moves.of(side)
    closest = vector.closest_approach(
      other.position_after(index) - move.before.position,
      other.position_after(index + 1) - move.after.position,
    )
    if turn.is_too_close(closest) { return false }
  }

  // The game may have ended before they were due to meet, so she holds on as she was last going.
  own = replay.turns.last()?.moves.of(side).after else replay.start.of(side)
  other_at_end = Ship { ..other, position: other.position_after(replay.turns.size) }
  not turn.would_come_too_close(own, other_at_end)
}

// One knot less for one turn is exactly half a cable, so halves are common. A loss this near to one
// rounds up too, or the arithmetic's last bit would choose between two ships that did the same.
// `vector.rounding_error` does the same job, but is narrower. Three turns on different courses can
// add up to a loss that falls between the two, so using it here would change some scores.
const half_cable_tolerance = 1e-6

// No order is for more than her first speed, so she can't get ahead.
fn cables_lost(replay: Replay, side: Side) -> Cables {
  last = replay.turns.last() else return 0
  first = replay.start.of(side)
  behind = first.position_after(replay.turns.size) - last.moves.of(side).after.position
  cables = behind.dot(vector.toward(first.course)) * 10
  (cables + half_cable_tolerance).round().to_int() else panic("a track isn't finite")
}
