// What both players are sent once a duel is over.
import ./duel { Ending, Replay }

pub fn text(replay: Replay) -> Text { "OVER {ending_text(replay.ending)}\n" }

fn ending_text(ending: Ending) -> Text {
  match ending {
    :all_turns_played => "The fog lifts."
    :close_quarters => "Close quarters!"
    :left(side) => "{side.title} has left the bridge."
  }
}
