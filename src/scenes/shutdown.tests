// Stopping the server.
import tasks
import server/scenarios { checkpoint, send_sigterm, wait }
import ../messages
import ./helpers { Stage, reach, receive, send, start_duel, with_flags, with_server }

test "a shutdown during a duel isn't a forfeit" with scenarios {
  with_server(() => {
    _ = start_duel()
    simulate(only: [], () => send_sigterm())
    for name in ["ann", "bob"] { expect receive(name) == messages.shutting_down }
  })
}

test "a shutdown ends a practice with no result" with scenarios {
  with_flags("--turns 1", () => {
    _ = send("ann", each("practise\n", "practise\nhold\n"))
    send_sigterm()
    expect receive("ann") == messages.shutting_down
  })
}

test "a shutdown doesn't wait for a player who is waiting" with scenarios {
  with_server(() => {
    _ = send("ann", "play\n")
    since = checkpoint()
    send_sigterm()
    expect since.exit_codes() == [0]
    expect checkpoint().at - since.at < 1000
    expect receive("ann") == messages.shutting_down
  })
}

test "a shutdown isn't a forfeit when both players are partway through a line" with scenarios {
  with_server(() => {
    _ = start_duel()
    _ = send("ann", "hol")
    _ = send("bob", "order 04")
    (_, heard) = tasks.all(
      () => send_sigterm(),
      () => {
        wait(300ms)
        _ = send("ann", "d\n")
        receive("bob")
      },
    )

    expect heard + receive("bob") == messages.shutting_down
  })
}

// What a player sends just before the server is stopped, and while it's stopping.
table Typing  | before: Str | during: Str {
  idle        | ""          | ""
  has_ordered | "hold\n"    | ""
  stalls      | "hol"       | ""
  orders      | "hol"       | "d\n"
  asks        | "hel"       | "p\n"
}

test "whatever the players are typing, a shutdown blames neither of them" with scenarios {
  with_flags("--order-time 30s", () => {
    (ann, bob) = (each(Typing.all), each(Typing.all))
    _ = start_duel()

    // After the longer wait, the time for this order runs out while the server is stopping.
    wait(each(0s, 26s))
    before = [send("ann", ann.before), send("bob", bob.before)]
    (_, during) = tasks.all(
      () => send_sigterm(),
      () => {
        wait(300ms)
        [send("ann", ann.during), send("bob", bob.during)]
      },
    )

    for i, name in ["ann", "bob"] {
      whole = before[i] + during[i] + receive(name)
      expect not whole.contains("OVER") and whole.ends_with(messages.shutting_down)
    }
  })
}

test "a shutdown says goodbye to a player who is partway through a long line" with scenarios {
  with_server(() => {
    reach(each(Stage.all))
    expect send("ann", "x".repeat(300)) == messages.too_long
    send_sigterm()
    expect receive("ann") == messages.shutting_down
  })
}

test "a shutdown answers a newcomer who ends their long line in its last seconds" with scenarios {
  with_server(() => {
    reach(:newcomer)
    expect send("ann", "x".repeat(300)) == messages.too_long
    (_, heard) = tasks.all(
      () => send_sigterm(),
      () => {
        wait(300ms)
        send("ann", "\nhold\n")
      },
    )

    expect heard == messages.not_started + messages.shutting_down
  })
}
