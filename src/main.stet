// Fog Bridge Duel: a server on which two players con ships through fog by radar alone.
import cli
import net
import tasks
import server/listener
import ./duel { Settings }
import ./lobby { SharedLobby }
import ./radar { Resolution }
import ./talk

data Options is cli.Cli {
  listen: net.Address,  // where players connect
}

// The exit code is 2 for a bad option, and 1 for any other failure.
fn main() {
  Options { listen: address } = cli.read<Options>("fog-bridge-duel")
  settings = Settings {
    turn_count: 12,
    turn_rate: 30,
    resolution: Resolution { cables: 1, degrees: 1 },
  }

  with SharedLobby = lobby.new(settings) {
    has_listened = listener.serve(
      address.host,
      address.port,
      talk.options,
      port => Console.line("listening on {address.line_with_port(port)}"),
      connection => talk.handle_connection(edit connection),
      talk.send_goodbye,
    )
    if not has_listened { tasks.quit(1) }
  }
}
