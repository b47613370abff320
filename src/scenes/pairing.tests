// Who is paired with whom.
import tasks
import server/scenarios { close, write_bytes }
import ../messages
import ./helpers { connect_and_send, practise, read_to_end, receive, send, with_server }

test "players are paired by the code that they give" with scenarios {
  with_server(() => {
    expect send("ann", "play desk1\n") == messages.welcome + messages.waiting
    expect send("bob", "play\n") == messages.welcome + messages.waiting
    expect send("cat", "play DESK1\n").contains("START")
    expect receive("ann").starts_with("START")
    expect send("bob", "play\n") == messages.already_playing
  })
}

test "a code in any alphabet ignores case, and how an accent was typed" with scenarios {
  with_server(() => {
    (ann, bob) = each(("Ålesund", "ålesund"), ("МОСТ", "мост"), ("caf\u{e9}", "cafe\u{301}"))
    _ = send("ann", "play {ann}\n")
    expect send("cat", "play cafe\n") == messages.welcome + messages.waiting
    expect send("bob", "play {bob}\n").contains("START")
  })
}

test "of five players who ask at once, four are paired" with scenarios {
  with_server(() => {
    replies = simulate(only: [], () => tasks.map_index(5, i => send("player-{i}", "play\n")))
    heard = List.filled_by(5, i => replies[i] + receive("player-{i}"))
    expect heard.map(text => text.count("RADAR")).sorted() == [0, 1, 1, 1, 1]
  })
}

test "nobody is paired with a player who has gone" with scenarios {
  with_server(() => {
    _ = send("ann", "play\n")
    close("ann")
    expect send("bob", "play\nquit\n") == messages.welcome + messages.waiting + messages.goodbye
    expect send("cat", "play\n") == messages.welcome + messages.waiting
  })
}

test "a player who closes their sending side while waiting is dropped, and not paired"
    with scenarios {
  with_server(() => {
    ann = connect_and_send("play\n")
    Net.shutdown(ann)
    expect read_to_end(ann) == messages.welcome + messages.waiting
    expect send("bob", "play\n") == messages.welcome + messages.waiting
  })
}

test "one who practises isn't paired, and may then play" with scenarios {
  with_server(() => {
    _ = send("ann", "play\n")
    expect send("ann", "practise\nagain\n") == messages.already_playing.repeat(2)

    heard = practise("bob", each("practise", "PRACTICE"))
    expect heard.starts_with(messages.welcome + "START You con Alpha")
    expect heard.ends_with("RESULT Not passed: close quarters.\n" + messages.ready)
    expect messages.welcome + practise("bob", "again") == heard
    expect receive("ann") == ""

    expect send("bob", "hold\n") == messages.not_started
    expect send("bob", "play\n").starts_with("START You con Bravo")
    expect send("bob", "practise\n") == messages.already_playing

    reply = write_bytes("bob", "quit\n", 1s)
    expect reply.bytes().ends_with("RESULT Alpha wins by forfeit.\n" + messages.goodbye)
      and reply.is_closed()
  })
}

test "one who is practising can't ask to play, and isn't disturbed by one who does" with scenarios {
  with_server(() => {
    _ = send("ann", "practise\n")
    expect send("ann", "play\npractise\nagain\n") == messages.already_playing.repeat(3)
    expect send("bob", "play\n") == messages.welcome + messages.waiting
    expect send("ann", "hold\n").lines().map(line => line.cut(' ').0)
      == ["ORDERED", "TURN", "RADAR"]
  })
}
