// Tries the built server on real sockets, with many duels of the greatest length at once.
import exec
import net
import settings
import unix

const player_count = 200
const turn_count = 100

// Reads until `ending` has arrived, and returns all that was read.
fn read_through(client: net.Conn, ending: Str) -> Text {
  var heard = ""
  while not heard.contains(ending) {
    heard.add((client.next() else panic("the server hung up after: {heard}")).utf8_lossy())
  }

  heard
}

fn main() {
  program = Env.get("PROGRAM") else panic("PROGRAM isn't set")
  port = settings.port("PORT") else panic("PORT isn't set")
  command = exec.any_program(program, ["--listen", "127.0.0.1:{port}", "--turns", "{turn_count}"])
  :started(server) = exec.start(command, exec.Start { output: :pipe, error: :inherit })
    else panic("the server didn't start")
  if Exec.stream(server, :output)?.next() is none { panic("the server didn't start") }

  var clients = List<net.Conn>()
  for _ in 0..player_count { clients.push(net.connect("127.0.0.1", port)) }
  for i, client in clients { client.add("play desk{i / 2}\n".bytes) }
  for client in clients { _ = read_through(client, "relative\n") }

  // Every ship stops, so that no duel ends early at close quarters.
  for turn in 1..=turn_count {
    for client in clients { client.add("order 0 0\n".bytes) }
    if turn < turn_count {
      for client in clients { _ = read_through(client, "relative\n") }
    }
  }

  replays = clients.map(client => {
    heard = read_through(client, "BYE\n")
    copy (heard.cut_text("OVER The fog lifts.").1 else panic("no replay in: {heard}"))
  })

  for i, replay in replays {
    if replay.count("RULING") != 2 * turn_count { panic("a ruling is missing from: {replay}") }
    if replay != replays[i - i % 2] { panic("two opponents got different replays") }
  }

  // On Windows, :term is a kill.
  stopped = exec.stop(server, :term, 10s)
  if stopped is not :exited(0) and Process.system() is not :windows {
    panic("the server didn't stop cleanly")
  }
}
