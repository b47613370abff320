// These tests run the real main on a simulated network and clock.
import tasks
import server/scenarios { checkpoint, close, send_sigterm, write_bytes }
import ./messages

fn with_server(scenario: fn()) {
  scenarios.run(main, settings: ["--listen", "127.0.0.1:8090"], scenario)
}

// Sends text on the named connection, which stays open, and returns what arrives within a second.
fn send(connection: Str, text: Str) -> Text {
  write_bytes(connection, text, 1s).bytes().utf8_lossy()
}

fn receive(connection: Str) -> Text { send(connection, "") }

test "a newcomer is welcomed, and a typing slip doesn't end the connection" with scenarios {
  with_server(() => {
    expect receive("ann") == messages.welcome
    expect send("ann", "paly\n") == messages.not_a_command
    expect send("ann", "HELP\r\n") == messages.help

    reply = write_bytes("ann", "quit\n", 1s)
    expect reply.bytes() == "BYE\n"
    expect reply.is_closed()
  })
}

test "players are paired by the code that they give" with scenarios {
  with_server(() => {
    expect send("ann", "play desk1\n") == messages.welcome + messages.waiting
    expect send("bob", "play\n") == messages.welcome + messages.waiting
    expect send("cat", "play DESK1\n").contains("START")
    expect receive("ann").starts_with("START")
    expect send("bob", "play\n") == messages.already_playing
  })
}

test "nobody is paired with a player who has gone" with scenarios {
  with_server(() => {
    _ = send("ann", "play\n")
    close("ann")
    expect send("bob", "play\nquit\n") == messages.welcome + messages.waiting + messages.goodbye
    expect send("cat", "play\n") == messages.welcome + messages.waiting
  })
}

test "of five players who ask at once, four are paired" with scenarios {
  with_server(() => {
    replies = simulate(only: [], () => tasks.map_index(5, i => send("player-{i}", "play\n")))
    heard = List.filled_by(5, i => replies[i] + receive("player-{i}"))
    expect heard.map(text => text.count("START")).sorted() == [0, 1, 1, 1, 1]
  })
}

test "a shutdown doesn't wait for a player who is waiting" with scenarios {
  with_server(() => {
    _ = send("ann", "play\n")
    since = checkpoint()
    send_sigterm()
    expect since.exit_codes() == [0]
    expect checkpoint().at - since.at < 1000
    expect receive("ann") == "BYE The server is shutting down.\n"
  })
}
