// Handles one connection: it reads the player's commands, and sends what's in their outbox.
import net
import shared_state
import tasks
import server/listener
import ./command
import ./lobby { PlayerId, SharedLobby }
import ./messages

const max_line_size = 256

pub const options: listener.Options = listener.Options {
  idle_timeout: 10m,
  read_timeout: 10m,
  shutdown_timeout: 4s,
  files_per_connection: 0,
  limits: tasks.Limits { cpu: :per_slice(10s), memory: 1 << 20 },
}

// However the connection ends, even in a panic, its Member is dropped, and the player leaves.
unique type Member { id: PlayerId } cleanup leave(id)

fn leave(id: PlayerId) {
  shared_state.change(SharedLobby, (state, _) => state.leave(id))
}

pub fn handle_connection(edit connection: listener.Connection) {
  connection.send(messages.welcome)
  loop {
    connection.mark_idle()
    match command.parse(connection.read_line(max_line_size)) {
      some(:play(code)) => return play(edit connection, code)
      some(:help) => connection.send(messages.help)
      some(:quit) => return connection.send(messages.goodbye)
      none => connection.send(messages.not_a_command)
    }
  }
}

// Serves a player from their `play` until their last message.
fn play(edit connection: listener.Connection, code: Str) {
  member = Member { id: shared_state.change(SharedLobby, (state, tx) => state.join(edit tx, code)) }
  connection.idle_timeout = forever  // A player is silent while they wait for the other.
  loop {
    outbox = shared_state.change(SharedLobby, (state, _) => state.take_outbox(member.id))
    connection.send(outbox.text)
    if outbox.is_last { return }

    connection.mark_idle()
    line = connection.read_line_or(
      max_line_size,
      lobby.output_added_for(member.id),
      () => shared_state.read(SharedLobby, state => state.has_output(member.id)),
    ) else continue

    match command.parse(line) {
      some(:play(_)) => connection.send(messages.already_playing)
      some(:help) => connection.send(messages.help)
      some(:quit) => return connection.send(messages.goodbye)
      none => connection.send(messages.not_a_command)
    }
  }
}

// The listener calls this whenever a connection ends, unless handle_connection returned normally.
pub fn send_goodbye(socket: net.Conn, reason: listener.EndReason) {
  match reason {
    :full => _ = Net.write(socket, "BYE The server is full.\n")
    :draining => _ = Net.write(socket, "BYE The server is shutting down.\n")
    :idle => _ = Net.write(socket, "BYE You were silent for too long.\n")
    :too_long => _ = Net.write(socket, "BYE That line is too long.\n")
    :stopped(_) | :closed | :aborted => {}
  }
}
