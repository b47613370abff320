// Playing a duel to its end.
import random
import tasks
import server/scenarios { close, wait }
import ../encounter
import ../flags { Settings }
import ../messages
import ../model { Umpire }
import ../radar { Resolution }
import ../ship { Order }
import ../side { Both, Side }
import ./helpers { receive, send, start_duel, with_flags, with_server }

test "a turn is played once both players have ordered" with scenarios {
  with_server(() => {
    (ann, bob) = start_duel()
    expect ann.starts_with("START You con Alpha") and ann.contains("TURN 1:")
    expect bob.contains("START You con Bravo") and bob.contains("TURN 1:")

    expect send("ann", "order 10 99\n").starts_with("ERROR Your full speed is")
    expect send("ann", "order 10 3\n").starts_with("ORDERED course")
    expect send("ann", "hold\n") == messages.refusal(:already_ordered)
    expect receive("bob") == ""

    expect send("bob", "hold\n").contains("TURN 2:")
    expect receive("ann").contains(", speed 3\nRADAR range")
  })
}

test "players who order at the same time play one turn" with scenarios {
  with_server(() => {
    _ = start_duel()
    names = ["ann", "bob"]
    replies = simulate(only: [], () => tasks.map(names, name => send(name, "hold\n")))
    for i, name in names {
      heard = replies[i] + receive(name)
      expect heard.lines().map(line => line.cut(' ').0) == ["ORDERED", "TURN", "RADAR"]
    }
  })
}

test "all that arrives on a connection in a duel is the model's" (seed: u32) with scenarios {
  with_flags("--turns 4 --turn-rate 20 --range-step 2 --bearing-step 5 --order-time 2m", () => {
    resolution = Resolution { cables: 2, degrees: 5 }
    settings = Settings { turn_count: 4, turn_rate: 20, resolution, order_time: 2m, wait_time: 10m }
    var rng = random.new(seed)
    var umpire = Umpire(encounter.draw(edit rng, 20), settings)

    expect send("alpha", "play\n") == messages.welcome + messages.waiting
    expect receive("bravo") == messages.welcome
    Random.below.answer_next(Int(seed))
    var heard = Both<Text> { alpha: "", bravo: send("bravo", "play\n") }
    while umpire.ending is none {
      for side in Side.all {
        heard.of(side).add(send(side.name, "order 10 99\norder 45 6\n"))
        umpire.give_order(side, Order { course: 10, speed: 99 })
        umpire.give_order(side, Order { course: 45, speed: 6 })
      }
    }

    umpire.check(:alpha, heard.alpha + receive("alpha"))
    umpire.check(:bravo, heard.bravo)
  })
}

test "players who never act come to close quarters, and get the same replay" with scenarios {
  with_server(() => {
    var (ann, bob) = start_duel()
    var turns = 0
    while not ann.contains("OVER") {
      ann.add(send("ann", "hold\n"))
      bob.add(send("bob", "hold\n"))
      ann.add(receive("ann"))
      turns += 1
    }

    replay = ann.cut_text("OVER").1 else panic("the loop ended without it")
    expect bob.cut_text("OVER").1 == replay
    expect replay.starts_with(" Close quarters!\n") and replay.ends_with(messages.goodbye)
    expect replay.count("RULING") == 2 * turns
    expect replay.count("TRACK") == 2 * (turns + 1)
  })
}

test "a duel goes on in silence while another one ends" with scenarios {
  with_flags("--order-time 30s", () => {
    _ = start_duel()
    wait(15s)
    _ = send("cat", "play\n")
    _ = send("dan", "play\n")
    _ = receive("cat")
    if each(true, false) { close("ann") }
    wait(16s)
    expect receive("bob").starts_with("OVER")

    expect send("cat", "hold\n").lines().map(line => line.cut(' ').0) == ["ORDERED"]
    expect send("dan", "hold\n").contains("TURN 2:")
  })
}
