// Who won a duel, and why.
import ./game { Game, Replay, gave_up }
import ./passage { ends_in_danger, is_safe_passage }
import ./score { Score }
import ./side { Both, Side }

pub type Reason = forfeit | fewer_faults | only_one_to_act | less_ground_lost
pub type Verdict = won(Side, Reason) | drawn | both_lost | still_in_danger

pub fn decide(replay: Replay, scores: Both<Score>) -> Verdict {
  spec ending = replay.ending

  // Nobody wins by leaving or stalling, or with more faults than a player who stayed to the end.
  claim if result is :won(winner, _) {
    not gave_up(ending, winner)
      and (gave_up(ending, winner.other())
        or scores.of(winner).faults <= scores.of(winner.other()).faults)
  }

  // A player who stayed wins if the other didn't, or has more faults.
  claim every side: Side {
    if not gave_up(ending, side)
        and (gave_up(ending, side.other())
          or scores.of(side).faults < scores.of(side.other()).faults) {
      result is :won(winner, _) and winner == side
    }
  }

  // Nobody wins a duel that ends heading for close quarters, if nothing but ground lost parts them.
  claim (result is :still_in_danger)
    == (ending is :all_turns_played
      and scores.alpha.faults == scores.bravo.faults
      and scores.alpha.did_enough == scores.bravo.did_enough
      and ends_in_danger(replay))

  Both { alpha, bravo } = scores
  if replay.ending is :left(side) | :out_of_time(side) { return :won(side.other(), :forfeit) }
  if replay.ending is :both_out_of_time { return :both_lost }
  if alpha.faults != bravo.faults {
    return :won(alpha_if(alpha.faults < bravo.faults), :fewer_faults)
  }

  if replay.ending is :close_quarters { return :both_lost }
  if alpha.did_enough != bravo.did_enough {
    return :won(alpha_if(alpha.did_enough), :only_one_to_act)
  }

  if ends_in_danger(replay) { return :still_in_danger }
  if alpha.cables_lost == bravo.cables_lost { return :drawn }
  :won(alpha_if(alpha.cables_lost < bravo.cables_lost), :less_ground_lost)
}

fn alpha_if(is_alpha: Bool) -> Side {
  if is_alpha { :alpha } else { :bravo }
}

// Whatever the scores, a duel is drawn or won on ground lost only after a safe passage.
pub proof fn ground_lost_counts_only_when_safe(game: Game, scores: Both<Score>) {
  claim if game.replay() is some(replay)
      and decide(replay, scores) is :drawn | :won(_, :less_ground_lost) {
    is_safe_passage(replay)
  }
}
