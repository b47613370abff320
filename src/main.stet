// Fog Bridge Duel: a server on which two players con ships through fog by radar alone.
import cli
import io
import net
import settings
import tasks
import server/listener
import ./exercise { Exercises }
import ./flags { Settings }
import ./game { TurnCount }
import ./lobby { SharedLobby }
import ./radar { BearingStep, RangeStep, Resolution }
import ./ship { TurnRate }
import ./talk
import ./timekeeper

type TimeLimit = Duration where it >= 1s, "has to be at least 1s"

data Options is cli.Cli {
  listen: net.Address,            // where players connect
  turns: TurnCount = 12,          // how many three-minute turns a duel lasts
  turn_rate: TurnRate = 30,       // the most degrees that a ship can turn in one of them
  range_step: RangeStep = 1,      // the radar's resolution in range, in tenths of a mile
  bearing_step: BearingStep = 1,  // its resolution in bearing, in degrees that divide 90
  order_time: TimeLimit = 5m,     // how long a player has to give each order
  wait_time: TimeLimit = 10m,     // how long a player may wait for an opponent
  exercises: cli.File?,           // the exercises that players may practise, one on each line
}

fn Options.settings(self) -> Settings {
  Settings {
    turn_count: @turns,
    turn_rate: @turn_rate,
    resolution: Resolution { cables: @range_step, degrees: @bearing_step },
    order_time: @order_time,
    wait_time: @wait_time,
  }
}

fn read_exercises(file: cli.File) -> Exercises {
  contents = io.read(file.path()) catch why { fail settings.invalid("--exercises", "{why}") }
  exercise.parse(contents) catch bad {
    fail settings.invalid("--exercises", "line {bad.number}: {bad.problem.words}")
  }
}

// The exit code is 2 for a bad option or exercises file, and 1 for any other failure.
fn main() {
  options = cli.read<Options>("fog-bridge-duel")
  exercises = if options.exercises is some(file) { read_exercises(file) } else { Exercises() }
  address = options.listen
  with SharedLobby = lobby.new(options.settings()) {
    has_listened = listener.serve(
      address.host,
      address.port,
      talk.options,
      port => Console.line("listening on {address.line_with_port(port)}"),
      connection => talk.handle_connection(edit connection, exercises),
      talk.send_goodbye,
      background: timekeeper.keep_time,
    )
    if not has_listened { tasks.quit(1) }
  }
}
