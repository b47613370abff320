// Handles one connection: it reads the player's commands, and sends what's in their outbox.
import net
import shared_state
import tasks
import server/listener
import ./command { Command }
import ./exercise { Exercises }
import ./lobby { Outbox, Parting, PlayerId, SharedLobby }
import ./messages
import ./setup { Practice }
import ./ship { Order }

const max_line_size = 256
const max_piece_size = 16 << 10

pub const options: listener.Options = listener.Options {
  idle_timeout: 10m,
  read_timeout: 10m,
  // Input after this resets the connection, which drops what a slow client has yet to get of the
  // replay.
  close_wait: 1m,
  shutdown_timeout: 4s,
  files_per_connection: 0,
  limits: tasks.Limits { cpu: :per_slice(10s), memory: 1 << 20 },
}

// However the connection ends, even in a panic, its Member is dropped, and the player leaves.
unique type Member { id: PlayerId } cleanup leave(id)

fn leave(id: PlayerId) {
  // A shutdown ends connections one by one, and the first to go mustn't forfeit.
  if listener.is_draining() { return }
  shared_state.change(SharedLobby, (state, tx) => state.leave(edit tx, id))
}

pub fn handle_connection(edit connection: listener.Connection, exercises: Exercises) {
  connection.send(messages.welcome)
  var last_practice: Practice? = none
  loop {
    line = read_newcomer_line(edit connection)
    match parse_or_explain(edit connection, line) else continue {
      :play(code) => if play(edit connection, code, exercises) is :hang_up { return }
      :practise(name) => if choose_practice(name, exercises) is some(practice) {
        if practise(edit connection, practice, exercises) is :hang_up { return }
        last_practice = practice
      } else {
        connection.send(messages.no_such_exercise)
      }
      :again => if last_practice is some(practice) {
        if practise(edit connection, practice, exercises) is :hang_up { return }
      } else {
        connection.send(messages.not_practised)
      }
      :exercises => send_exercises(edit connection, exercises)
      :order(_) | :hold | :cpa => connection.send(messages.not_started)
      :help => connection.send(messages.help)
      :quit => return connection.send(messages.goodbye)
    }
  }
}

// Returns none if no exercise has this name.
fn choose_practice(name: Text?, exercises: Exercises) -> Practice? {
  if name is some(given) { :set(try exercises.get(given)) } else { :drawn(new_seed()) }
}

// A long list is sent in pieces, since the whole might not fit in a connection's memory.
fn send_exercises(edit connection: listener.Connection, exercises: Exercises) {
  messages.list_exercises(exercises, max_piece_size, piece => connection.send(piece))
}

// Returns the next line that isn't too long. Those that are don't break a newcomer's silence.
fn read_newcomer_line(edit connection: listener.Connection) -> List<u8> {
  deadline = Clock.monotonic() + options.idle_timeout
  connection.read_timeout = options.read_timeout
  loop {
    connection.idle_timeout = deadline - Clock.monotonic()
    connection.mark_idle()
    return connection.read_line(max_line_size) catch :too_long {
      drop_long_line(edit connection, waiting => {
        tasks.limit_waits(deadline - Clock.monotonic(), () => waiting.fill_buffer())
        true
      })

      continue
    }
  }
}

fn new_seed() -> Int { Random.below(Int.max_value()) }

fn play(edit connection: listener.Connection, code: Str, exercises: Exercises) -> Parting {
  seed = new_seed()
  id = shared_state.change(SharedLobby, (state, tx) => state.join(edit tx, code, seed))
  serve(edit connection, Member { id }, exercises)
}

fn practise(
  edit connection: listener.Connection,
  practice: Practice,
  exercises: Exercises,
) -> Parting {
  id = shared_state.change(SharedLobby, (state, tx) => state.practise(edit tx, practice))
  serve(edit connection, Member { id }, exercises)
}

// Serves a player from when they enter the lobby until its last message to them.
fn serve(
  edit connection: listener.Connection,
  take member: Member,
  exercises: Exercises,
) -> Parting {
  // The lobby keeps the time for a wait and for a game.
  connection.idle_timeout = forever
  connection.read_timeout = forever
  loop {
    outbox = shared_state.change(SharedLobby, (state, _) => state.take_outbox(member.id))
    connection.send(outbox.text)
    if outbox.parting is some(parting) { return parting }

    connection.mark_idle()
    line = read_player_line(edit connection, member.id) catch :closed {
      if is_waiting(member.id) { fail listener.EndReason.closed }

      // They may have closed only their sending side, and still be reading.
      quit(member.id)
      continue
    }

    match parse_or_explain(edit connection, line else continue) else continue {
      :play(_) | :practise(_) | :again => connection.send(messages.already_playing)
      :exercises => send_exercises(edit connection, exercises)
      :order(order) => give_order(member.id, order)
      :hold => give_order(member.id, none)
      :cpa => ask_cpa(member.id)
      :help => connection.send(messages.help)
      :quit => quit(member.id)
    }
  }
}

// Returns none if there's no line to act on yet, as when the player has something to be sent.
fn read_player_line(edit connection: listener.Connection, id: PlayerId) -> List<u8>? {
  output_added = lobby.output_added_for(id)
  connection.read_line_or(max_line_size, output_added, () => has_output(id)) catch :too_long {
    drop_long_line(edit connection, waiting => send_until_input(edit waiting, id))
    none
  }
}

// Sends a player what they're due until more input arrives. If they finish first, it returns false,
// and leaves their last words for `serve` to send.
fn send_until_input(edit connection: listener.Connection, id: PlayerId) -> Bool {
  _ = tasks.yield_now()  // In a flood the wait below never waits, and nobody else would be served.
  output_added = lobby.output_added_for(id)
  loop {
    outbox = take_outbox_unless_finished(id) else return false
    connection.send(outbox.text)
    connection.mark_idle()
    woken_by = connection.wait_for_input_or(output_added, forever, () => has_output(id))
    if woken_by is :input { return true }
  }
}

// Answers a line that's too long, and drops it as it arrives. It may never end, so the caller says
// how to wait for more of it. `wait_for_more` returns false if the connection is about to end.
fn drop_long_line(
  edit connection: listener.Connection,
  wait_for_more: fn(edit listener.Connection) -> Bool fails listener.EndReason,
) {
  connection.send(messages.too_long)
  connection.mark_idle()
  loop {
    if connection.buffered().find('\n') is some(end) { return connection.skip(end + 1) }
    connection.skip(connection.buffered_size())
    if not wait_for_more(edit connection) { return }
  }
}

fn take_outbox_unless_finished(id: PlayerId) -> Outbox? {
  shared_state.change(SharedLobby, (state, _) => {
    if state.has_finished(id) { none } else { some(state.take_outbox(id)) }
  })
}

fn has_output(id: PlayerId) -> Bool {
  shared_state.read(SharedLobby, state => state.has_output(id))
}

fn is_waiting(id: PlayerId) -> Bool {
  shared_state.read(SharedLobby, state => state.is_waiting(id))
}

fn quit(id: PlayerId) {
  shared_state.change(SharedLobby, (state, tx) => state.quit(edit tx, id))
}

fn give_order(id: PlayerId, order: Order?) {
  shared_state.change(SharedLobby, (state, tx) => state.give_order(edit tx, id, order))
}

fn ask_cpa(id: PlayerId) {
  shared_state.change(SharedLobby, (state, tx) => state.answer_cpa(edit tx, id))
}

// People type these lines, so a mistake is explained, and doesn't end the connection.
fn parse_or_explain(edit connection: listener.Connection, line: [u8]) -> Command? {
  command.parse(line) catch mistake {
    connection.send(messages.mistake(mistake))
    return none
  }
}

// The listener calls this whenever a connection ends, unless handle_connection returned normally.
pub fn send_goodbye(socket: net.Conn, reason: listener.EndReason) {
  match reason {
    :full => _ = Net.write(socket, messages.server_full)
    :draining => _ = Net.write(socket, messages.shutting_down)
    :idle => _ = Net.write(socket, messages.silent_too_long)
    :stopped(_) | :too_long | :closed | :aborted => {}
  }
}
