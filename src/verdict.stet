// Who won a duel, or whether a practice was passed, and why.
import ./game { Game, Ending, Replay }
import ./radar { Cables }
import ./ship { Ship }
import ./side { Both, Side }
import ./turn
import ./vector

pub data Score {
  faults: Int,
  did_her_part: Bool,   // She did enough by herself to keep clear.
  cables_lost: Cables,  // how far she fell behind her passage along her first course
}

pub type Reason = forfeit | fewer_faults | did_her_part | less_ground_lost
pub type Verdict = won(Side, Reason) | drawn | both_lost | still_in_danger

pub table Assessment | words: Str {
  not_finished       | "Not passed: not finished."
  close_quarters     | "Not passed: close quarters."
  faulted            | "Not passed: an order was faulted."
  still_in_danger    | "Not passed: still heading for close quarters."
  passed             | "Passed."
}

pub fn score(replay: Replay, side: Side) -> Score {
  // However a practice ended, it says that Alpha did enough only after a safe passage.
  spec is_student = replay.mode is :practice and side is :alpha
  claim if is_student and result.did_her_part { is_safe_passage(replay) }

  // Otherwise, what the other ship did makes no difference.
  claim if not is_student or is_safe_passage(replay) {
    result.did_her_part == would_have_cleared_alone(replay, side)
  }

  Score {
    faults: replay.turns.count(played => played.moves.of(side).ruling.is_fault()),
    did_her_part: did_her_part(replay, side),
    cables_lost: cables_lost(replay, side),
  }
}

fn did_her_part(replay: Replay, side: Side) -> Bool {
  // A student has to keep clear of what the other ship really does, too.
  if replay.mode is :practice and side is :alpha {
    if replay.turns.any(played => played.is_close_quarters()) { return false }
    if ends_in_danger(replay) { return false }
  }

  would_have_cleared_alone(replay, side)
}

// Whether her own orders would have kept clear, had the other ship done nothing.
fn would_have_cleared_alone(replay: Replay, side: Side) -> Bool {
  other = replay.start.of(side.other())
  for index, played in replay.turns {
    move = played.moves.of(side)
    closest = vector.closest_approach(
      other.position_after(index) - move.before.position,
      other.position_after(index + 1) - move.after.position,
    )
    if turn.is_too_close(closest) { return false }
  }

  // The game may have ended before they were due to meet, so she holds on as she was last going.
  own = replay.turns.last()?.moves.of(side).after else replay.start.of(side)
  other_at_end = Ship { ..other, position: other.position_after(replay.turns.size) }
  not turn.would_come_too_close(own, other_at_end)
}

// No order is for more than her first speed, so she can't get ahead.
fn cables_lost(replay: Replay, side: Side) -> Cables {
  last = replay.turns.last() else return 0
  first = replay.start.of(side)
  behind = first.position_after(replay.turns.size) - last.moves.of(side).after.position
  cables = behind.dot(vector.toward(first.course)) * 10

  // One knot less for one turn is exactly half a cable, so halves are common. They always round up,
  // or the arithmetic's last bit would choose the winner between two ships that did the same.
  (cables + 1e-6).round().to_int() else panic("a track isn't finite")
}

pub fn decide(replay: Replay, scores: Both<Score>) -> Verdict {
  spec ending = replay.ending

  // Nobody wins by leaving or stalling, or with more faults than a player who stayed to the end.
  claim if result is :won(winner, _) {
    not gave_up(ending, winner)
      and (gave_up(ending, winner.other())
        or scores.of(winner).faults <= scores.of(winner.other()).faults)
  }

  // A player who stayed wins if the other didn't, or has more faults.
  claim every side: Side {
    if not gave_up(ending, side)
        and (gave_up(ending, side.other())
          or scores.of(side).faults < scores.of(side.other()).faults) {
      result is :won(winner, _) and winner == side
    }
  }

  // Nobody wins a duel that ends heading for close quarters, if nothing but ground lost parts them.
  claim (result is :still_in_danger)
    == (ending is :all_turns_played
      and scores.alpha.faults == scores.bravo.faults
      and scores.alpha.did_her_part == scores.bravo.did_her_part
      and ends_in_danger(replay))

  Both { alpha, bravo } = scores
  if replay.ending is :left(side) | :out_of_time(side) { return :won(side.other(), :forfeit) }
  if replay.ending is :both_out_of_time { return :both_lost }
  if alpha.faults != bravo.faults {
    return :won(alpha_if(alpha.faults < bravo.faults), :fewer_faults)
  }

  if replay.ending is :close_quarters { return :both_lost }
  if alpha.did_her_part != bravo.did_her_part {
    return :won(alpha_if(alpha.did_her_part), :did_her_part)
  }

  if ends_in_danger(replay) { return :still_in_danger }
  if alpha.cables_lost == bravo.cables_lost { return :drawn }
  :won(alpha_if(alpha.cables_lost < bravo.cables_lost), :less_ground_lost)
}

fn alpha_if(is_alpha: Bool) -> Side {
  if is_alpha { :alpha } else { :bravo }
}

// How Alpha did in a practice. Bravo's faults don't count.
pub fn assess(replay: Replay) -> Assessment {
  spec is_faultless = every played in replay.turns { not played.moves.alpha.ruling.is_fault() }
  spec saw_it_through = replay.ending is :all_turns_played
  claim (result is :not_finished)
    == (gave_up(replay.ending, :alpha) or gave_up(replay.ending, :bravo))
  claim (result is :close_quarters) == (replay.ending is :close_quarters)
  claim (result is :faulted) == (saw_it_through and not is_faultless)
  claim (result is :passed) == (saw_it_through and is_faultless and not ends_in_danger(replay))

  match replay.ending {
    :left(_) | :out_of_time(_) | :both_out_of_time => :not_finished
    :close_quarters => :close_quarters
    :all_turns_played if replay.turns.any(played => played.moves.alpha.ruling.is_fault()) =>
      :faulted
    :all_turns_played => if ends_in_danger(replay) { :still_in_danger } else { :passed }
  }
}

// Whether the ships' last courses and speeds would bring them to close quarters.
fn ends_in_danger(replay: Replay) -> Bool {
  Both { alpha, bravo } = (replay.turns.last()?.ships_after() else replay.start)
  turn.would_come_too_close(alpha, bravo)
}

// However a practice went, a pass means that no turn of it had a fault or close quarters.
pub proof fn a_pass_is_clean(game: Game) {
  claim if game.replay() is some(replay) and assess(replay) is :passed {
    every played in replay.turns {
      not played.moves.alpha.ruling.is_fault() and not played.is_close_quarters()
    }
  }
}

// Whatever the scores, a duel is drawn or won on ground lost only after a safe passage.
pub proof fn ground_lost_counts_only_when_safe(game: Game, scores: Both<Score>) {
  claim if game.replay() is some(replay)
      and decide(replay, scores) is :drawn | :won(_, :less_ground_lost) {
    is_safe_passage(replay)
  }
}

// The ships kept a mile apart, and would go on doing so.
spec fn is_safe_passage(replay: Replay) -> Bool {
  not ends_in_danger(replay) and every played in replay.turns { not played.is_close_quarters() }
}

spec fn gave_up(ending: Ending, side: Side) -> Bool {
  ending == :left(side) or ending == :out_of_time(side) or ending is :both_out_of_time
}
