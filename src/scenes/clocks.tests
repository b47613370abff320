// The three time limits: on an order, on a wait for an opponent, and on a newcomer's silence.
import tasks
import server/scenarios { checkpoint, wait, write_bytes }
import ../messages
import ./helpers {
  Stage, reach, receive, send, start_duel, week_3, with_exercises, with_flags, with_server,
}

test "a player who gives no order in time forfeits, even if they keep typing" with scenarios {
  with_flags("--order-time 30s", () => {
    _ = start_duel()
    wait(20s)
    _ = send("ann", "hold\n")
    expect send("bob", "hold\n").contains("TURN 2:")

    // Each turn has its own 30 seconds.
    _ = send("bob", "hold\n")
    wait(25s)
    expect not send("ann", "help\n").contains("OVER")
    wait(6s)
    heard = receive("bob")
    expect heard.starts_with("OVER Alpha gave no order in time.\n")
    expect heard.ends_with("RESULT Bravo wins by forfeit.\n" + messages.goodbye)
    expect receive("ann") == heard
  })
}

test "no order buys a staller more time until the turn is played" with scenarios {
  with_flags("--order-time 30s", () => {
    (staller, other) = each(("ann", "bob"), ("bob", "ann"))
    _ = start_duel()
    wait(20s)
    expect send(other, "hold\n").starts_with("ORDERED")
    expect send(other, "hold\n").starts_with("ERROR")
    expect send(staller, "order 10 99\n").starts_with("ERROR")
    wait(11s)
    winner = if other == "ann" { "Alpha" } else { "Bravo" }
    expect receive(other).ends_with("RESULT {winner} wins by forfeit.\n" + messages.goodbye)
  })
}

test "nobody wins if neither player gives an order in time" with scenarios {
  with_flags("--order-time 30s", () => {
    _ = start_duel()
    wait(31s)
    expect receive("ann").ends_with("RESULT Nobody wins.\n" + messages.goodbye)
  })
}

test "each turn of a practice has its own order time, and a refusal gains none" with scenarios {
  with_exercises(week_3, "--order-time 30s", () => {
    _ = send("ann", "practise crossing\n")
    wait(25s)
    expect send("ann", "hold\n").contains("TURN 2:")
    wait(25s)
    expect send("ann", "again\norder 0 13\n")
      == messages.already_playing + messages.refusal(:over_full_speed(12))
    wait(6s)
    expect receive("ann").starts_with("OVER Alpha gave no order in time.\n")
  })
}

test "cpa gains no time, and the opponent hears nothing of it" with scenarios {
  with_flags("--order-time 2s", () => {
    _ = start_duel()
    _ = send("ann", "hold\n")
    since = checkpoint()
    expect send("bob", "hold\nhold\n").count("ORDERED") == 2
    expect receive("ann").starts_with("TURN 2:")

    (bob, ann) = tasks.all(
      () => write_bytes("bob", "", 10s).bytes().utf8_lossy(),
      () => {
        var replies = List<Text>()
        while replies.size < 20 and not replies.any(reply => reply.contains("OVER")) {
          replies.push(send("ann", "cpa\n"))
          wait(500ms)
        }

        replies
      },
    )

    expect bob.starts_with("OVER Alpha gave no order in time.\n")
    expect 2000 <= checkpoint().at - since.at <= 4000
    expect ann.size >= 4 and ann[ann.size - 1] == bob
    for reply in ann[..ann.size - 1] { expect reply.starts_with("CPA ") and reply.count("\n") == 1 }
  })
}

test "a wait ends after --wait-time, and a duel doesn't" with scenarios {
  with_flags("--wait-time 2s", () => {
    wait(each(0s, 400ms, 900ms))
    since = checkpoint()
    _ = send("ann", "play desk7\n")
    wait(1s)
    expect send("ann", "help\n") == messages.help

    reply = write_bytes("ann", "", 5s)
    expect reply.bytes() == messages.nobody_came and reply.is_closed()
    expect 2000 <= checkpoint().at - since.at <= 2200

    expect send("bob", "play desk7\n") == messages.welcome + messages.waiting
    wait(1s)
    expect send("cat", "play desk7\n").contains("TURN 1:")
    wait(5s)
    _ = send("cat", "hold\n")
    expect send("bob", "hold\n").contains("TURN 2:")
  })
}

test "an abandoned terminal isn't paired with a student who comes ten minutes later"
    with scenarios {
  with_server(() => {
    _ = send("ann", "play\n")
    wait(10m)
    expect send("bob", "play\n") == messages.welcome + messages.waiting
    expect receive("ann") == messages.nobody_came
  })
}

table Fidget | text: Text {
  nothing    | ""
  help       | "help\n"
  play_again | "play\n"
  order      | "hold\n"
  part_line  | "hel"
  long_line  | "x".repeat(300) + "\n"
  endless    | "x".repeat(300)
}

type Seconds = Int where 4 <= it <= 250

// `delay` is the time since the player before.
data Waiter { delay: Seconds, fidget: Fidget, is_joined_in_time: Bool }

test "each wait ends ten minutes after its own play, whatever is typed, unless somebody comes" (
  waiters: [Waiter; 3],
) with scenarios {
  with_server(() => {
    var deadlines = List<Int>()
    for i, waiter in waiters {
      wait(Duration.from_seconds(waiter.delay))
      deadlines.push(checkpoint().at + 600_000)
      _ = send("waiter-{i}", "play desk{i}\n")
    }

    for i, waiter in waiters { _ = send("waiter-{i}", waiter.fidget.text) }
    for i, waiter in waiters {
      wait(Duration.from_ms(deadlines[i] - 1500 - checkpoint().at))
      expect receive("waiter-{i}") == ""
      if not waiter.is_joined_in_time { wait(600ms) }
      expect send("partner-{i}", "play desk{i}\n").contains("START") == waiter.is_joined_in_time

      wait(1s)
      heard = receive("waiter-{i}")
      expect if waiter.is_joined_in_time {
        heard.ends_with("relative\n")
      } else {
        heard == messages.nobody_came
      }
    }
  })
}

test "a player may wait for an opponent for longer than a newcomer may be silent" with scenarios {
  with_flags("--wait-time 12m", () => {
    _ = receive("cat")
    _ = send("ann", "play\n")
    wait(11m)
    expect receive("cat") == messages.silent_too_long
    expect send("bob", "play\n").contains("RADAR")
  })
}

test "a long line gains no time for an order, or for a newcomer" with scenarios {
  with_flags("--order-time 10m", () => {
    (stage, last_words) = each(
      (Stage.newcomer, messages.silent_too_long),
      (Stage.in_duel, "RESULT Nobody wins.\n" + messages.goodbye),
    )

    reach(stage)
    wait(5m)
    expect send("ann", "x".repeat(300)) == messages.too_long
    wait(4m)
    expect send("ann", each("x", "\n")) == ""
    wait(50s)
    expect receive("ann") == ""
    wait(11s)
    expect receive("ann").ends_with(last_words)
  })
}

test "a newcomer is cut off if a line becomes too long after their ten minutes" with scenarios {
  with_server(() => {
    reach(:newcomer)
    wait(9m)
    expect send("ann", "xxx") == ""
    wait(2m)
    heard = send("ann", "x".repeat(300) + each("", "\n"))
    expect heard == messages.too_long + messages.silent_too_long
  })
}

test "a newcomer who types on after a long line has ten minutes again" with scenarios {
  with_server(() => {
    reach(:newcomer)
    wait(9m)
    expect send("ann", "x".repeat(300) + "\nhelp\n") == messages.too_long + messages.help
    wait(9m)
    expect send("ann", "play\n") == messages.waiting
  })
}

test "a finished practice gives a fresh ten minutes, even partway through a line" with scenarios {
  with_flags("--turns 1", () => {
    reach(:newcomer)
    wait(9m)
    _ = send("ann", "practise\n")
    wait(4m)
    expect send("ann", each("hold\n", "hold\nhel")).ends_with(messages.ready)
    wait(9m + 50s)
    expect receive("ann") == ""
    wait(11s)
    expect receive("ann") == messages.silent_too_long
  })
}

test "a long pause in the middle of a line doesn't cut a player off" with scenarios {
  with_flags("--order-time 30m --wait-time 30m", () => {
    _ = send("ann", "play\nhel")
    wait(11m)
    expect send("ann", "p\n") == messages.help

    _ = send("bob", "play\n")
    expect send("ann", "order 04").contains("TURN 1:")
    wait(11m)
    expect send("ann", "5 6\n").starts_with("ORDERED")
  })
}
