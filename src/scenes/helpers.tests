// What the scenes share. A scene runs the real main on a simulated network and clock, and each file
// beside this one has the scenes on one subject.
import net
import server/scenarios { HostProcess, start_command, wait, write_bytes }
import ../main

pub fn with_server(scenario: fn()) { with_flags("", scenario) }

pub fn with_flags(flags: Str, scenario: fn()) {
  line = "--listen 127.0.0.1:8090 {flags}"
  scenarios.run(main.main, settings: line.words().list(), scenario)
}

pub fn with_exercises(file: Str, flags: Str, scenario: fn()) {
  line = "--listen 127.0.0.1:8090 --exercises set.txt {flags}"
  scenarios.run(
    main.main,
    settings: line.words().list(),
    files: [("set.txt", file.bytes)],
    scenario,
  )
}

pub const week_3 = """
  # week 3
  crossing own 000 12 target 045 6.0 going 270 12
  Rogue own 000 12 target 350 8 going 180 12 turn 3 130 12 turn 9 130 6

  mile own 000 10 target 030 2.0 going 180 10

  """

const sample_file: [u8] = embed "../../exercises.txt"

pub fn with_samples(flags: Str, scenario: fn()) {
  with_exercises(sample_file.utf8_lossy(), flags, scenario)
}

// Starts a sample exercise for Ann.
pub fn in_sample(name: Str, flags: Str, scenario: fn()) {
  with_samples(flags, () => {
    _ = send("ann", "practise {name}\n")
    scenario()
  })
}

// Sends text on the named connection, which stays open, and returns what arrives within a second.
pub fn send(connection: Str, text: Str) -> Text {
  write_bytes(connection, text, 1s).bytes().utf8_lossy()
}

pub fn receive(connection: Str) -> Text { send(connection, "") }

// A scene's named connections can only be closed whole, so this gives a test its own socket.
pub fn connect_and_send(text: Str) -> net.Conn {
  socket = net.connect("127.0.0.1", scenarios.port)
  socket.add(text.bytes)
  wait(1s)
  socket
}

pub fn read_to_end(socket: net.Conn) -> Text {
  var heard = List<u8>()
  while socket.next() is some(piece) { heard.extend(piece) }
  heard.utf8_lossy()
}

// Starts a duel, and returns the first messages of Ann, who cons Alpha, and of Bob.
pub fn start_duel() -> (Text, Text) {
  _ = send("ann", "play\n")
  bob = send("bob", "play\n")
  (receive("ann"), bob)
}

pub type Stage = newcomer | waiting | in_duel

// Brings Ann to this stage, with nothing left for her to read.
pub fn reach(stage: Stage) {
  match stage {
    :newcomer => _ = receive("ann")
    :waiting => _ = send("ann", "play\n")
    :in_duel => _ = start_duel()
  }
}

// Sends a command that starts a practice, and then a line a turn until it ends. The player holds
// once the orders run out. Returns all that they heard.
pub fn practise(name: Str, command: Str, orders: [Str] = []) -> Text {
  var heard = send(name, "{command}\n")
  for turn in 0..100 {
    if heard.contains("RESULT") { break }
    heard.add(
      send(name, if orders.get(turn) is some(order) { "order {order}\n" } else { "hold\n" })
    )
  }

  heard
}

// Expects these whole lines in this order, with any others between them.
pub fn expect_lines(heard: Str, wanted: [Str]) {
  expect heard.lines().filter(line => wanted.has(line)) == wanted
}
