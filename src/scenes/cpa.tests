// The answers to `cpa`.
import tasks
import server/scenarios
import ../messages
import ./helpers {
  Stage, in_sample, practise, reach, receive, send, start_duel, with_exercises, with_flags,
  with_samples, with_server,
}

// Sends Ann's orders, and checks her last radar report and then the answer to `cpa`.
fn expect_cpa(orders: Str, radar: Str, answer: Str) {
  expect send("ann", orders).ends_with("RADAR range {radar} relative\n")
  expect send("ann", "cpa\n") == answer
}

test "cpa counts down to a collision, from the second report on" with scenarios {
  in_sample("head-on", "", () => {
    expect send("ann", "cpa\n") == messages.cpa(:too_soon)
    expect_cpa("hold\n", "6.8 nm, bearing 000", "CPA 0.0 nm in 17 min\n")
    expect send("ann", "  CPA \n") == "CPA 0.0 nm in 17 min\n"
    expect_cpa("hold\n", "5.6 nm, bearing 000", "CPA 0.0 nm in 14 min\n")
  })
}

test "cpa shows what a turn has gained" with scenarios {
  (name, order, radar, answer) = each(
    ("head-on", "030 12", "5.7 nm, bearing 327", "CPA 1.8 nm in 14 min\n"),
    ("crossing", "025 12", "4.2 nm, bearing 017", "CPA 1.1 nm in 12 min\n"),
  )

  in_sample(name, "", () => expect_cpa("hold\norder {order}\n", radar, answer))
}

test "cpa allows for a change of speed, and looks past the last turn" with scenarios {
  in_sample("head-on", "--turns 3", () => {
    expect_cpa("order 000 6\n", "7.1 nm, bearing 000", "CPA 0.0 nm in 24 min\n")
  })
}

test "cpa says 0 min as she passes, and then that she isn't closing" with scenarios {
  with_exercises("near own 000 12 target 057 2.4 going 180 12", "", () => {
    expect_cpa("practise near\nhold\n", "2.0 nm, bearing 087", "CPA 2.0 nm in 0 min\n")
    expect_cpa("hold\n", "2.3 nm, bearing 119", messages.cpa(:not_closing))
  })
}

test "cpa is uncertain if she closes too slowly for the radar to show it" with scenarios {
  in_sample("overtaking", "", () => {
    expect_cpa(
      "hold\n".repeat(3) + "order 045 9\n",
      "1.5 nm, bearing 000",
      messages.cpa(:uncertain),
    )
    expect_cpa("hold\n", "1.4 nm, bearing 000", "CPA 0.0 nm in 42 min\n")
  })
}

test "cpa is uncertain if a coarse range hides that she's closing" with scenarios {
  in_sample("overtaking", "--range-step 10", () => {
    expect_cpa("hold\n", "3.0 nm, bearing 000", messages.cpa(:uncertain))
    expect_cpa("hold\n", "2.0 nm, bearing 000", "CPA 0.0 nm in 6 min\n")
    expect_cpa("hold\n", "2.0 nm, bearing 000", messages.cpa(:uncertain))
  })
}

test "cpa is uncertain if the range has fallen, though the plot has her past" with scenarios {
  in_sample("crossing", "--bearing-step 90", () => {
    expect_cpa("order 030 12\n", "5.0 nm, bearing 000", messages.cpa(:uncertain))
  })
}

test "cpa is uncertain of a steady range, and says that an opening one isn't closing"
    with scenarios {
  in_sample("overtaking", "", () => {
    expect_cpa("hold\n", "2.5 nm, bearing 000", "CPA 0.0 nm in 15 min\n")
    expect_cpa("order 045 8\n", "2.5 nm, bearing 000", messages.cpa(:uncertain))
    expect_cpa("order 045 4\n", "2.7 nm, bearing 000", messages.cpa(:not_closing))
  })
}

test "cpa is refused outside a game, and takes no argument" with scenarios {
  with_flags("--turns 2", () => {
    reach(each(Stage.newcomer, Stage.waiting))
    expect practise("bob", "practise").ends_with(messages.ready)
    for name in ["ann", "bob"] {
      expect send(name, "cpa\n") == messages.not_started
      expect send(name, "cpa 030\n") == messages.mistake(:not_a_command)
    }

    expect send("bob", "again\ncpa\n").ends_with(messages.cpa(:too_soon))
  })
}

test "a practice is word for word the same whether or not its player asks for cpa" with scenarios {
  with_samples("", () => {
    reach(:newcomer)
    asked = practise("ann", "practise crossing\nhold\ncpa\nhold\ncpa").lines()
    expect asked.count(line => line.starts_with("CPA")) == 2
    expect asked.filter(line => not line.starts_with("CPA")) == practise("ann", "again").lines()
  })
}

test "a cpa that races with the other player's order is for the last report before it"
    with scenarios {
  with_server(() => {
    _ = start_duel()
    _ = send("ann", "hold\n")
    (raced, bob) = simulate(
      only: [],
      () => tasks.all(() => send("ann", "cpa\ncpa\n"), () => send("bob", "hold\ncpa\n")),
    )

    (before, after) = (raced + receive("ann")).cut_text("TURN 2:")
    answers = (after else panic("the turn wasn't played")).cut_text("relative\n").1 else ""
    early = before.count("\n")
    expect before == messages.cpa(:too_soon).repeat(early)
      and answers == send("ann", "cpa\n").repeat(2 - early)
    expect bob.lines().map(line => line.cut(' ').0) == ["ORDERED", "TURN", "RADAR", "CPA"]
  })
}
