// Whether a practice was passed, and if not, why.
import ./game { Game, Replay, gave_up }
import ./passage { ends_in_danger }

pub table Assessment | words: Str {
  not_finished       | "Not passed: not finished."
  close_quarters     | "Not passed: close quarters."
  faulted            | "Not passed: an order was faulted."
  still_in_danger    | "Not passed: still heading for close quarters."
  passed             | "Passed."
}

// How Alpha did in a practice. Bravo's faults don't count.
pub fn assess(replay: Replay) -> Assessment {
  spec is_faultless = every played in replay.turns { not played.moves.alpha.ruling.is_fault() }
  spec saw_it_through = replay.ending is :all_turns_played
  claim (result is :not_finished)
    == (gave_up(replay.ending, :alpha) or gave_up(replay.ending, :bravo))
  claim (result is :close_quarters) == (replay.ending is :close_quarters)
  claim (result is :faulted) == (saw_it_through and not is_faultless)
  claim (result is :passed) == (saw_it_through and is_faultless and not ends_in_danger(replay))

  match replay.ending {
    :left(_) | :out_of_time(_) | :both_out_of_time => :not_finished
    :close_quarters => :close_quarters
    :all_turns_played if replay.turns.any(played => played.moves.alpha.ruling.is_fault()) =>
      :faulted
    :all_turns_played => if ends_in_danger(replay) { :still_in_danger } else { :passed }
  }
}

// However a practice went, a pass means that no turn of it had a fault or close quarters.
pub proof fn a_pass_is_clean(game: Game) {
  claim if game.replay() is some(replay) and assess(replay) is :passed {
    every played in replay.turns {
      not played.moves.alpha.ruling.is_fault() and not played.is_close_quarters()
    }
  }
}
