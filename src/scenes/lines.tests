// Reading what a player types: commands, mistakes and lines that are too long.
import server/scenarios { wait, write_bytes }
import ../messages
import ./helpers {
  Stage, connect_and_send, reach, read_to_end, receive, send, start_duel, with_flags, with_server,
}

test "a newcomer is welcomed, and a typing slip doesn't end the connection" with scenarios {
  with_server(() => {
    expect receive("ann") == messages.welcome
    expect send("ann", "paly\n") == messages.mistake(:not_a_command)
    expect send("ann", "hold\n") == messages.not_started
    expect send("ann", "HELP\r\n") == messages.help
    reply = write_bytes("ann", "quit\n", 1s)
    expect reply.bytes() == messages.goodbye
    expect reply.is_closed()
  })
}

test "a byte order mark isn't ignored in a player's line" with scenarios {
  with_server(() => {
    reach(:newcomer)
    expect send("ann", "\u{feff}help\n") == messages.mistake(:not_a_command)
  })
}

test "lines sent ahead are read in order, across the end of a practice" with scenarios {
  with_flags("--turns 1", () => {
    (last_line, last_words) = each(("quit\n", messages.goodbye), ("", ""))
    ann = connect_and_send("practise\nhold\nhold\npractise\nhold\n{last_line}")
    Net.shutdown(ann)
    heard = read_to_end(ann)
    expect heard.contains(messages.ready + messages.not_started + "START")
    expect heard.count("RESULT") == 2 and heard.ends_with(messages.ready + last_words)
  })
}

test "in a duel a mistyped line is explained, and one over 256 bytes is ignored" with scenarios {
  with_server(() => {
    _ = start_duel()
    expect send("ann", "order 361 5\n") == messages.mistake(:bad_order)
    expect send("ann", "x".repeat(256) + "\n") == messages.mistake(:not_a_command)
    expect receive("bob") == ""

    expect send("ann", "x".repeat(257) + "\n") == messages.too_long
    heard = send("ann", " ".repeat(257) + "quit\nhold\n")
    expect heard.starts_with(messages.too_long + "ORDERED") and heard.lines().size == 2
    expect receive("bob") == ""
    expect send("bob", "hold\n").contains("TURN 2:")
  })
}

test "a newcomer may play after a line of 100,000 bytes" with scenarios {
  with_server(() => {
    expect send("ann", "x".repeat(100_000) + "\n") == messages.welcome + messages.too_long
    expect send("ann", "play\n") == messages.waiting
  })
}

type Excess = Int where 1 <= it <= 70_000

test "any long line gets one error and does nothing else, wherever it's split" (
  stage: Stage,
  excess: Excess,
  split: Size,
  has_crlf: Bool,
) with scenarios {
  with_server(() => {
    reach(stage)
    ending = if has_crlf { "\r\n" } else { "\n" }
    text = "quit".pad_start(256 + excess) + ending + "help".pad_end(256) + ending
    at = split % text.size
    expect send("ann", text[..at]) + send("ann", text[at..]) == messages.too_long + messages.help
    if stage is :in_duel { expect receive("bob") == "" }
  })
}

test "a line of 256 bytes isn't too long while its CR LF is on the way" with scenarios {
  with_server(() => {
    reach(each(Stage.all))
    expect send("ann", "help".pad_end(256) + "\r") == ""
    expect send("ann", "\n") == messages.help
  })
}

test "a player who never finishes a long line still hears the whole duel" with scenarios {
  with_flags("--order-time 30s", () => {
    expect send("ann", "play\n" + "x".repeat(300)).ends_with(messages.waiting + messages.too_long)
    _ = send("bob", "play\n")
    expect send("ann", "xxx").contains("TURN 1:")

    ending = each("quit\n", "hold\n", "")
    var bob = send("bob", ending)
    wait(31s)
    bob.add(if bob.contains("OVER") { "" } else { receive("bob") })
    expect receive("ann") == "OVER" + (bob.cut_text("OVER").1 else panic("Bob has no replay"))
  })
}
