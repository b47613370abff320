// These tests run the real main on a simulated network and clock.
import tasks
import server/scenarios { start_command }
import ./messages
import ./scenes/helpers {
  Stage, expect_lines, in_sample, practise, reach, receive, send, start_duel, week_3,
  with_exercises, with_flags, with_samples, with_server,
}

test "the flags set the length of a duel, the turn rate and the resolution" with scenarios {
  with_flags("--turns 1 --turn-rate 5 --range-step 10 --bearing-step 90", () => {
    (ann, _) = start_duel()
    expect ann.contains("for 1 turn of") and ann.contains("turns up to 5 degrees")
    expect ann.contains("reads to 1.0 nm and 90 degrees")
    expect ["000", "090", "180", "270"].any(bearing => ann.contains(".0 nm, bearing {bearing}"))

    _ = send("ann", "hold\n")
    expect send("bob", "hold\n").contains("OVER The fog lifts.")
  })
}

test "again restarts this connection's last practice, and practise draws a new one" with scenarios {
  with_server(() => {
    expect send("ann", "again\n") == messages.welcome + messages.not_practised
    first = practise("ann", "practise")
    second = practise("ann", "practise")
    expect second != first
    expect send("bob", "again\n") == messages.welcome + messages.not_practised
    _ = practise("bob", "practise")

    expect practise("ann", "again", ["0 0"]) != second
    expect practise("ann", "AGAIN") == second
  })
}

test "a practice goes the same way while others practise and duel at the same time" with scenarios {
  with_flags("--turns 2", () => {
    names = ["ann", "bob"]
    for name in names { _ = receive(name) }
    alone = names.map(name => practise(name, "practise", ["45 6"]))
    (in_company, _, _) = simulate(
      only: [],
      () => tasks.all(
        () => tasks.map(names, name => practise(name, "again", ["45 6"])),
        () => send("cat", "play\nhold\n"),
        () => send("dan", "play\nhold\nquit\n"),
      ),
    )

    expect in_company == alone
  })
}

test "a refusal doesn't change what again restarts" with scenarios {
  with_exercises(week_3, "--turns 2", () => {
    reach(:newcomer)
    expect send("ann", "practise fog\nagain\n")
      == messages.no_such_exercise + messages.not_practised
    opening = send("ann", "practise mile\n")
    expect send("ann", "practise rogue\npractise fog\n") == messages.already_playing.repeat(2)
    expect send("ann", "hold\nhold\npractise fog\n")
      .ends_with(messages.ready + messages.no_such_exercise)
    expect send("ann", "again\n") == opening
  })
}

test "a student retries a crossing until they pass it, and then plays" with scenarios {
  with_exercises(week_3, "", () => {
    reach(:newcomer)
    held = practise("ann", "practise crossing")
    opening = held.cut_text("ORDERED").0
    expect opening.lines().size == 6 and opening.count("START ") == 4
    expect opening.ends_with(
      "TURN 1: your course 000, speed 12\nRADAR range 6.0 nm, bearing 045 relative\n"
    )
    expect held.count("ORDERED") == 6
    expect_lines(held, [
      "OVER Close quarters!",
      "TRACK 0 Bravo 4.24 N 4.24 E, course 270, speed 12",
      "CLOSEST 6 0.90 nm",
    ])
    expect held.count("SCORE") == 2
      and held.ends_with("RESULT Not passed: close quarters.\n" + messages.ready)

    to_starboard = practise("ann", "again", ["030 12", "060 12"])
    expect to_starboard.starts_with(opening) and to_starboard.count("ORDERED") == 12
    expect to_starboard.contains(
      "TURN 3: your course 060, speed 12\nRADAR range 4.1 nm, bearing 333 relative\n"
    )
    expect_lines(to_starboard, ["CLOSEST 5 2.73 nm", "RESULT Passed."])

    to_port = practise("ann", "again", ["330 12", "300 12", "270 12"])
    closest = to_port.lines().filter(line => line.starts_with("CLOSEST"))
    expect closest.size == 12
    expect closest.all(line => line.words().get(2)?.to_float() is some(miles) and miles >= 5)
    expect to_port.contains("SCORE Alpha 2 faults,")
    expect to_port.ends_with("RESULT Not passed: an order was faulted.\n" + messages.ready)

    expect send("ann", "play\n") == messages.waiting
  })
}

test "the fog lifting on a collision course isn't a pass" with scenarios {
  with_exercises(week_3, "--turns 3", () => {
    heard = practise("ann", "practise crossing")
    expect heard.contains("\nOVER The fog lifts.\n")
    expect heard.ends_with(
      "RESULT Not passed: still heading for close quarters.\n" + messages.ready
    )
  })
}

test "a target that turns to port is limited, judged and replayed like a player" with scenarios {
  with_exercises(week_3, "", () => {
    held = practise("ann", "PRACTICE ROGUE")
    fault = "Bravo FAULT under Rule 19(d)(i), target forward of the beam: turned to port"
    expect held.lines().filter(line => line.starts_with("RADAR"))[2..5] == [
      "RADAR range 5.7 nm, bearing 346 relative",
      "RADAR range 4.5 nm, bearing 346 relative",
      "RADAR range 3.4 nm, bearing 349 relative",
    ]

    tracks = held.lines().filter(line => line.starts_with("TRACK") and line.contains("Bravo"))
    expect tracks[3].ends_with("course 150, speed 12")
      and tracks[4].ends_with("course 130, speed 12")
    expect_lines(held, [
      "RULING 3 {fault}",
      "ORDER 4 Bravo 130 at 12, on range 4.5 nm, bearing 016 relative",
      "RULING 4 {fault}",
      "RESULT Not passed: close quarters.",
    ])
    expect held.count("ORDERED") == 7

    stopped = practise("ann", "again", ["000 12", "000 12", "000 12", "000 12", "000 0"])
    expect_lines(stopped, ["TRACK 9 Bravo 4.04 N 1.44 E, course 130, speed 6", "RESULT Passed."])
  })
}

test "passing exactly a mile off is a pass, on any pair of opposite courses" with scenarios {
  lines =
    List.filled_by(360, own => "m{own} own {own} 10 target 030 2.0 going {(own + 180) % 360} 10")
  with_exercises(lines.join("\n"), "", () => {
    for own in 0..360 {
      heard = send("ann", "practise m{own}\n" + "hold\n".repeat(12))
      expect_lines(heard, ["CLOSEST 2 1.00 nm", "RESULT Passed."])
    }
  })
}

test "two targets that look alike on the radar can't be told apart before the end" with scenarios {
  // Neither moves, whatever her heading and her orders.
  file = """
    one own 000 12 target 045 6 going 270 0
    two own 000 12 target 045 6 going 010 5 turn 1 100 0 turn 7 300 0
    """

  with_exercises(file, "", () => {
    reach(:newcomer)
    (one, two) = (practise("ann", "practise one"), practise("ann", "practise two"))
    expect one != two and one.cut_text("OVER").0 == two.cut_text("OVER").0
  })
}

test "cpa can't tell apart two targets that the radar doesn't" with scenarios {
  // One is on a collision course, and the other would pass clear.
  file = """
    one own 000 12 target 000 7 going 180 12
    two own 000 12 target 010 7 going 170 13
    """

  with_exercises(file, "--turns 3 --range-step 10 --bearing-step 90", () => {
    reach(:newcomer)
    lines = "cpa\nhold\n".repeat(3)
    (one, two) = (send("ann", "practise one\n" + lines), send("ann", "practise two\n" + lines))
    expect one.count("\nCPA 0.0 nm") == 2 and one.cut_text("OVER").0 == two.cut_text("OVER").0
    expect one.contains("RESULT Not passed") and two.contains("RESULT Passed.")
  })
}

test "a student who holds on into danger isn't told that they did enough" with scenarios {
  (flags, lines, result) = each(
    ("", "hold\n".repeat(7), "close quarters"),
    ("--turns 4", "hold\n".repeat(4), "still heading for close quarters"),
    ("", "hold\n".repeat(4) + "quit\n", "not finished"),
  )

  in_sample("turns-to-port", flags, () => {
    expect_lines(send("ann", lines), [
      "SCORE Alpha 0 faults, didn't do enough by herself to keep clear, lost 0.0 nm",
      "RESULT Not passed: {result}.",
    ])
  })
}

test "a student who stops for a ship that turns across them did enough" with scenarios {
  in_sample("turns-to-port", "", () => {
    expect_lines(send("ann", "hold\n".repeat(4) + "order 000 0\n" + "hold\n".repeat(7)), [
      "SCORE Alpha 0 faults, did enough by herself to keep clear, lost 4.8 nm",
      "RESULT Passed.",
    ])
  })
}

// Sends Ann's orders, and checks her last radar report and then the answer to `cpa`.
fn expect_cpa(orders: Str, radar: Str, answer: Str) {
  expect send("ann", orders).ends_with("RADAR range {radar} relative\n")
  expect send("ann", "cpa\n") == answer
}

test "cpa counts down to a collision, from the second report on" with scenarios {
  in_sample("head-on", "", () => {
    expect send("ann", "cpa\n") == messages.cpa(:too_soon)
    expect_cpa("hold\n", "6.8 nm, bearing 000", "CPA 0.0 nm in 17 min\n")
    expect send("ann", "  CPA \n") == "CPA 0.0 nm in 17 min\n"
    expect_cpa("hold\n", "5.6 nm, bearing 000", "CPA 0.0 nm in 14 min\n")
  })
}

test "cpa shows what a turn has gained" with scenarios {
  (name, order, radar, answer) = each(
    ("head-on", "030 12", "5.7 nm, bearing 327", "CPA 1.8 nm in 14 min\n"),
    ("crossing", "025 12", "4.2 nm, bearing 017", "CPA 1.1 nm in 12 min\n"),
  )

  in_sample(name, "", () => expect_cpa("hold\norder {order}\n", radar, answer))
}

test "cpa allows for a change of speed, and looks past the last turn" with scenarios {
  in_sample("head-on", "--turns 3", () => {
    expect_cpa("order 000 6\n", "7.1 nm, bearing 000", "CPA 0.0 nm in 24 min\n")
  })
}

test "cpa is uncertain if she closes too slowly for the radar to show it" with scenarios {
  in_sample("overtaking", "", () => {
    expect_cpa(
      "hold\n".repeat(3) + "order 045 9\n",
      "1.5 nm, bearing 000",
      messages.cpa(:uncertain),
    )
    expect_cpa("hold\n", "1.4 nm, bearing 000", "CPA 0.0 nm in 42 min\n")
  })
}

test "cpa is uncertain if a coarse range hides that she's closing" with scenarios {
  in_sample("overtaking", "--range-step 10", () => {
    expect_cpa("hold\n", "3.0 nm, bearing 000", messages.cpa(:uncertain))
    expect_cpa("hold\n", "2.0 nm, bearing 000", "CPA 0.0 nm in 6 min\n")
    expect_cpa("hold\n", "2.0 nm, bearing 000", messages.cpa(:uncertain))
  })
}

test "cpa is uncertain if the range has fallen, though the plot has her past" with scenarios {
  in_sample("crossing", "--bearing-step 90", () => {
    expect_cpa("order 030 12\n", "5.0 nm, bearing 000", messages.cpa(:uncertain))
  })
}

test "cpa is uncertain of a steady range, and says that an opening one isn't closing"
    with scenarios {
  in_sample("overtaking", "", () => {
    expect_cpa("hold\n", "2.5 nm, bearing 000", "CPA 0.0 nm in 15 min\n")
    expect_cpa("order 045 8\n", "2.5 nm, bearing 000", messages.cpa(:uncertain))
    expect_cpa("order 045 4\n", "2.7 nm, bearing 000", messages.cpa(:not_closing))
  })
}

test "cpa is refused outside a game, and takes no argument" with scenarios {
  with_flags("--turns 2", () => {
    reach(each(Stage.newcomer, Stage.waiting))
    expect practise("bob", "practise").ends_with(messages.ready)
    for name in ["ann", "bob"] {
      expect send(name, "cpa\n") == messages.not_started
      expect send(name, "cpa 030\n") == messages.mistake(:not_a_command)
    }

    expect send("bob", "again\ncpa\n").ends_with(messages.cpa(:too_soon))
  })
}

test "a practice is word for word the same whether or not its player asks for cpa" with scenarios {
  with_samples("", () => {
    reach(:newcomer)
    asked = practise("ann", "practise crossing\nhold\ncpa\nhold\ncpa").lines()
    expect asked.count(line => line.starts_with("CPA")) == 2
    expect asked.filter(line => not line.starts_with("CPA")) == practise("ann", "again").lines()
  })
}

test "a cpa that races with the other player's order is for the last report before it"
    with scenarios {
  with_server(() => {
    _ = start_duel()
    _ = send("ann", "hold\n")
    (raced, bob) = simulate(
      only: [],
      () => tasks.all(() => send("ann", "cpa\ncpa\n"), () => send("bob", "hold\ncpa\n")),
    )

    (before, after) = (raced + receive("ann")).cut_text("TURN 2:")
    answers = (after else panic("the turn wasn't played")).cut_text("relative\n").1 else ""
    early = before.count("\n")
    expect before == messages.cpa(:too_soon).repeat(early)
      and answers == send("ann", "cpa\n").repeat(2 - early)
    expect bob.lines().map(line => line.cut(' ').0) == ["ORDERED", "TURN", "RADAR", "CPA"]
  })
}

test "an exercise's order for a turn after the last counts for nothing" with scenarios {
  in_sample("turns-to-port", "--turns 2", () => {
    expect_lines(send("ann", "hold\nhold\n"), [
      "SCORE Alpha 0 faults, did enough by herself to keep clear, lost 0.0 nm",
      "RESULT Passed.",
    ])
  })
}

test "a very coarse radar faults a turn that the default one allows" with scenarios {
  with_samples("--bearing-step 90", () => {
    heard = practise("ann", "practise crossing", ["030 12"])
    expect heard.cut_text("ORDERED").0.ends_with("RADAR range 6.0 nm, bearing 090 relative\n")
    expect_lines(heard, [
      "RULING 1 Alpha FAULT under Rule 19(d)(ii), target abeam: turned toward her",
      "RESULT Not passed: an order was faulted.",
    ])
  })
}

test "one turn to starboard passes the crossing on the default radar" with scenarios {
  with_samples("", () => {
    expect_lines(practise("ann", "practise crossing", ["030 12"]), ["RESULT Passed."])
  })
}

test "a ship that couldn't reach her ordered course doesn't go on turning" with scenarios {
  in_sample("head-on", "", () => {
    expect send("ann", "order 180 12\n")
      .starts_with("ORDERED course 030, speed 12 (she can't turn further in one turn)\n")
    expect send("ann", "hold\n")
      .starts_with("ORDERED course 030, speed 12\nTURN 3: your course 030, speed 12\n")
    expect_lines(send("ann", "hold\n".repeat(10)), [
      "ORDER 1 Alpha 180 at 12, on range 8.0 nm, bearing 000 relative",
      "RULING 1 Alpha no fault under Rule 19(d)(i), target forward of the beam: turned to starboard",
    ])
  })
}

test "a ship that starts stopped can't get under way, and can still be faulted" with scenarios {
  with_exercises("turn own 000 0 target 000 5 going 090 10", "", () => {
    _ = send("ann", "practise turn\n")
    expect send("ann", "order 000 1\n") == messages.refusal(:over_full_speed(0))
    expect_lines(send("ann", "order 350 0\n" + "hold\n".repeat(11)), [
      "RULING 1 Alpha FAULT under Rule 19(d)(i), target forward of the beam: turned to port",
      "SCORE Alpha 1 fault, did enough by herself to keep clear, lost 0.0 nm",
      "RESULT Not passed: an order was faulted.",
    ])
  })
}

test "cpa says 0 min as she passes, and then that she isn't closing" with scenarios {
  with_exercises("near own 000 12 target 057 2.4 going 180 12", "", () => {
    expect_cpa("practise near\nhold\n", "2.0 nm, bearing 087", "CPA 2.0 nm in 0 min\n")
    expect_cpa("hold\n", "2.3 nm, bearing 119", messages.cpa(:not_closing))
  })
}

test "a second server on the same address stops, and the first goes on" with scenarios {
  with_server(() => {
    second = start_command("--listen 127.0.0.1:8090")
    expect second.wait_for_exit(10s) == 1 and second.stdout() == ""
    expect receive("ann") == messages.welcome
  })
}
