// Leaving a game, by `quit` or by closing the connection or its sending side.
import tasks
import server/scenarios { close, wait, write_bytes }
import ../messages
import ./helpers {
  connect_and_send, read_to_end, receive, send, start_duel, week_3, with_exercises, with_flags,
  with_server,
}

test "a duel ends for both players when one quits or is cut off" with scenarios {
  with_server(() => {
    _ = start_duel()
    if each(true, false) { expect send("ann", "quit\n").starts_with("OVER") } else { close("ann") }

    reply = write_bytes("bob", "", 1s)
    expect reply.bytes().starts_with("OVER Alpha has left the bridge.\n")
    expect reply.is_closed()
  })
}

test "a quit that races with the other player's move gives both one replay" with scenarios {
  with_flags("--turns 1", () => {
    lines = ["quit\n", each("quit\n", "hold\n")]
    _ = start_duel()
    _ = send("ann", "hold\n")
    names = ["ann", "bob"]
    replies = simulate(only: [], () => tasks.map_index(2, i => send(names[i], lines[i])))
    expect replies.all(reply => reply.count("OVER") == 1 and reply.ends_with(messages.goodbye))
    expect replies[0].cut_text("OVER").1 == replies[1].cut_text("OVER").1
  })
}

test "a player who is partway through a line still gets the replay" with scenarios {
  with_server(() => {
    _ = start_duel()
    expect send("ann", "order 04") == ""
    replay = send("bob", "quit\n")
    expect replay.starts_with("OVER Bravo has left the bridge.\n")
    expect receive("ann") == replay
  })
}

test "a practice that's left or timed out isn't finished, and the connection ends" with scenarios {
  with_exercises(week_3, "--order-time 2s", () => {
    ann = connect_and_send("practise crossing\nhold\n")
    way = each("quit", "close", "silence")
    if way == "quit" { ann.add("quit\n".bytes) }
    if way == "close" { Net.shutdown(ann) }

    heard = read_to_end(ann)
    ending = if way == "silence" { "gave no order in time" } else { "has left the bridge" }
    expect heard.contains("\nOVER Alpha {ending}.\n")
    expect heard.count("RULING 1") == 2 and heard.count("RULING") == 2
    expect heard.ends_with("RESULT Not passed: not finished.\n" + messages.goodbye)
  })
}

test "a player who closes only their sending side gets the replay" with scenarios {
  with_server(() => {
    ann = connect_and_send("play\n")
    _ = send("bob", "play\n")
    ann.add("hold\n".bytes)
    wait(1s)
    expect send("bob", "hold\n").contains("TURN 2:")
    Net.shutdown(ann)

    replay = receive("bob")
    expect replay.starts_with("OVER Alpha has left the bridge.\n") and replay.count("RULING 1") == 2
    expect replay.ends_with("RESULT Bravo wins by forfeit.\n" + messages.goodbye)
    expect read_to_end(ann).ends_with(replay)
  })
}

// Bravo holds. Alpha then sends her last words at once, and closes her sending side if she's told
// to. Returns all that each of them heard.
fn duel_ending_with(last_words: Str, is_half_closed: Bool) -> (Text, Text) {
  alpha = connect_and_send("play\n")
  Random.below.answer_next(1)
  bravo = connect_and_send("play\nhold\n")
  alpha.add(last_words.bytes)
  if is_half_closed { Net.shutdown(alpha) }
  (read_to_end(alpha), read_to_end(bravo))
}

table Line | text: Str {
  hold     | "hold"
  order    | "order 45 6"
  help     | "help"
  mistake  | "paly"
  quit     | "quit"
}

test "closing the sending side is just like quit after the whole lines that were sent" (
  whole_lines: List<Line>,
  unfinished: Line?,
  is_unfinished_long: Bool,
  is_last_turn: Bool,
) with scenarios {
  with_flags(if is_last_turn { "--turns 1" } else { "" }, () => {
    sent = whole_lines.map(line => "{line.text}\n").join("")
    (closed, typed) = if is_unfinished_long {
      ("x".repeat(300), "x".repeat(300) + "\nquit\n")
    } else {
      (copy (unfinished?.text else ""), "quit\n")
    }

    (alpha, bravo) = duel_ending_with(sent + closed, true)
    expect (alpha, bravo) == duel_ending_with(sent + typed, false)
    expect alpha.cut_text("OVER").1 == (bravo.cut_text("OVER").1 else panic("Bravo has no replay"))
  })
}
