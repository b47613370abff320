// What each player is sent once a game is over: both tracks, with every ruling.
import ./assessment { assess }
import ./chart
import ./compass
import ./game { Ending, Replay }
import ./radar
import ./score { Score, score }
import ./ship { Ship }
import ./side { Both, Side, both }
import ./turn { Move, Turn }
import ./vector { Vector }
import ./verdict { Verdict }

pub fn text(replay: Replay) -> Text {
  // No turn is left out.
  claim every index, played in replay.turns {
    result.contains(turn_lines(index + 1, played, replay.start.alpha.position))
  }

  claim if replay.mode is :practice { result.ends_with("RESULT {assess(replay).words}\n") }

  origin = replay.start.alpha.position
  var out = "OVER {ending_text(replay.ending)}\n"
  out.add("REPLAY Positions are in nautical miles from where Alpha began.\n")
  out.add(track_lines(0, replay.start, origin))
  for index, played in replay.turns {
    invariant every done in 0..index {
      out.contains(turn_lines(done + 1, replay.turns[done], origin))
    }

    out.add(turn_lines(index + 1, played, origin))
  }

  for line in chart.draw(both(side => track(replay, side))) { out.add("CHART {line}\n") }

  scores = both(side => score(replay, side))
  for side in Side.all {
    out.add("SCORE {side.title} {score_text(scores.of(side))}\n")
  }

  match replay.mode {
    :duel => out.add("RESULT {verdict_text(verdict.decide(replay, scores))}\n")
    :practice => out.add("RESULT {assess(replay).words}\n")
  }

  out
}

fn turn_lines(number: Int, played: Turn, origin: Vector) -> Text {
  claim every side: Side {
    result.contains(ruling_lines(number, side, played.moves.of(side)))
  }

  claim result.contains(track_lines(number, played.ships_after(), origin))

  ruling_lines(number, :alpha, played.moves.alpha)
    + ruling_lines(number, :bravo, played.moves.bravo)
    + track_lines(number, played.ships_after(), origin)
    + "CLOSEST {number} {distance_text(played.closest)} nm\n"
}

fn track(replay: Replay, side: Side) -> List<Vector> {
  claim result.size == replay.turns.size + 1
  claim identical(result[0], replay.start.of(side).position)
  claim every index, played in replay.turns {
    identical(result[index + 1], played.moves.of(side).after.position)
  }

  [replay.start.of(side).position]
    + replay.turns.map(played => played.moves.of(side).after.position)
}

fn ending_text(ending: Ending) -> Text {
  match ending {
    :all_turns_played => "The fog lifts."
    :close_quarters => "Close quarters!"
    :left(side) => "{side.title} has left the bridge."
    :out_of_time(side) => "{side.title} gave no order in time."
    :both_out_of_time => "Neither ship gave an order in time."
  }
}

fn score_text(scored: Score) -> Text {
  faults = scored.faults.with_noun("fault", "faults")
  part = if scored.did_enough { "did" } else { "didn't do" }
  "{faults}, {part} enough by herself to keep clear, lost {radar.miles(scored.cables_lost)} nm"
}

fn verdict_text(verdict: Verdict) -> Text {
  match verdict {
    :won(side, :forfeit) => "{side.title} wins by forfeit."
    :won(side, :fewer_faults) => "{side.title} wins, with fewer faults."
    :won(side, :only_one_to_act) => "{side.title} wins, since only she did enough to keep clear."
    :won(side, :less_ground_lost) => "{side.title} wins, with less ground lost."
    :drawn => "A draw."
    :both_lost => "Nobody wins."
    :still_in_danger => "Nobody wins: still heading for close quarters."
  }
}

fn ruling_lines(number: Int, side: Side, move: Move) -> Text {
  claim result.contains(move.ruling.text())

  order = "{compass.text(move.order.course)} at {move.order.speed}"
  """
    ORDER {number} {side.title} {order}, on {move.seen.text()}
    RULING {number} {side.title} {move.ruling.text()}

    """
}

fn track_lines(number: Int, ships: Both<Ship>, origin: Vector) -> Text {
  var out = ""
  for side in Side.all {
    Ship { position, course, speed, .. } = ships.of(side)
    place = position_text(position - origin)
    out.add("TRACK {number} {side.title} {place}, course {compass.text(course)}, speed {speed}\n")
  }

  out
}

fn position_text(position: Vector) -> Text {
  "{coordinate_text(position.north, 'N', 'S')} {coordinate_text(position.east, 'E', 'W')}"
}

// What rounds to zero counts as positive, whichever side of it the arithmetic fell.
fn coordinate_text(miles: F64, positive: Char, negative: Char) -> Text {
  "{miles.abs().to_fixed(2)} {if miles <= -0.005 { negative } else { positive }}"
}

// Rounds down, so that close quarters never read as 1.00, though exactly a mile does.
fn distance_text(miles: F64) -> Text {
  (((miles + vector.rounding_error) * 100).floor() / 100).to_fixed(2)
}
