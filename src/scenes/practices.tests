// Starting and restarting a practice, and how its ships move.
import tasks
import server/scenarios
import ../messages
import ./helpers {
  expect_lines, in_sample, practise, reach, receive, send, week_3, with_exercises, with_flags,
  with_server,
}

test "again restarts this connection's last practice, and practise draws a new one" with scenarios {
  with_server(() => {
    expect send("ann", "again\n") == messages.welcome + messages.not_practised
    first = practise("ann", "practise")
    second = practise("ann", "practise")
    expect second != first
    expect send("bob", "again\n") == messages.welcome + messages.not_practised
    _ = practise("bob", "practise")

    expect practise("ann", "again", ["0 0"]) != second
    expect practise("ann", "AGAIN") == second
  })
}

test "a refusal doesn't change what again restarts" with scenarios {
  with_exercises(week_3, "--turns 2", () => {
    reach(:newcomer)
    expect send("ann", "practise fog\nagain\n")
      == messages.no_such_exercise + messages.not_practised
    opening = send("ann", "practise mile\n")
    expect send("ann", "practise rogue\npractise fog\n") == messages.already_playing.repeat(2)
    expect send("ann", "hold\nhold\npractise fog\n")
      .ends_with(messages.ready + messages.no_such_exercise)
    expect send("ann", "again\n") == opening
  })
}

test "a practice goes the same way while others practise and duel at the same time" with scenarios {
  with_flags("--turns 2", () => {
    names = ["ann", "bob"]
    for name in names { _ = receive(name) }
    alone = names.map(name => practise(name, "practise", ["45 6"]))
    (in_company, _, _) = simulate(
      only: [],
      () => tasks.all(
        () => tasks.map(names, name => practise(name, "again", ["45 6"])),
        () => send("cat", "play\nhold\n"),
        () => send("dan", "play\nhold\nquit\n"),
      ),
    )

    expect in_company == alone
  })
}

test "a student retries a crossing until they pass it, and then plays" with scenarios {
  with_exercises(week_3, "", () => {
    reach(:newcomer)
    held = practise("ann", "practise crossing")
    opening = held.cut_text("ORDERED").0
    expect opening.lines().size == 6 and opening.count("START ") == 4
    expect opening.ends_with(
      "TURN 1: your course 000, speed 12\nRADAR range 6.0 nm, bearing 045 relative\n"
    )
    expect held.count("ORDERED") == 6
    expect_lines(held, [
      "OVER Close quarters!",
      "TRACK 0 Bravo 4.24 N 4.24 E, course 270, speed 12",
      "CLOSEST 6 0.90 nm",
    ])
    expect held.count("SCORE") == 2
      and held.ends_with("RESULT Not passed: close quarters.\n" + messages.ready)

    to_starboard = practise("ann", "again", ["030 12", "060 12"])
    expect to_starboard.starts_with(opening) and to_starboard.count("ORDERED") == 12
    expect to_starboard.contains(
      "TURN 3: your course 060, speed 12\nRADAR range 4.1 nm, bearing 333 relative\n"
    )
    expect_lines(to_starboard, ["CLOSEST 5 2.73 nm", "RESULT Passed."])

    to_port = practise("ann", "again", ["330 12", "300 12", "270 12"])
    closest = to_port.lines().filter(line => line.starts_with("CLOSEST"))
    expect closest.size == 12
    expect closest.all(line => line.words().get(2)?.to_float() is some(miles) and miles >= 5)
    expect to_port.contains("SCORE Alpha 2 faults,")
    expect to_port.ends_with("RESULT Not passed: an order was faulted.\n" + messages.ready)

    expect send("ann", "play\n") == messages.waiting
  })
}

test "a target that turns to port is limited, judged and replayed like a player" with scenarios {
  with_exercises(week_3, "", () => {
    held = practise("ann", "PRACTICE ROGUE")
    fault = "Bravo FAULT under Rule 19(d)(i), target forward of the beam: turned to port"
    expect held.lines().filter(line => line.starts_with("RADAR"))[2..5] == [
      "RADAR range 5.7 nm, bearing 346 relative",
      "RADAR range 4.5 nm, bearing 346 relative",
      "RADAR range 3.4 nm, bearing 349 relative",
    ]

    tracks = held.lines().filter(line => line.starts_with("TRACK") and line.contains("Bravo"))
    expect tracks[3].ends_with("course 150, speed 12")
      and tracks[4].ends_with("course 130, speed 12")
    expect_lines(held, [
      "RULING 3 {fault}",
      "ORDER 4 Bravo 130 at 12, on range 4.5 nm, bearing 016 relative",
      "RULING 4 {fault}",
      "RESULT Not passed: close quarters.",
    ])
    expect held.count("ORDERED") == 7

    stopped = practise("ann", "again", ["000 12", "000 12", "000 12", "000 12", "000 0"])
    expect_lines(stopped, ["TRACK 9 Bravo 4.04 N 1.44 E, course 130, speed 6", "RESULT Passed."])
  })
}

test "a ship that couldn't reach her ordered course doesn't go on turning" with scenarios {
  in_sample("head-on", "", () => {
    expect send("ann", "order 180 12\n")
      .starts_with("ORDERED course 030, speed 12 (she can't turn further in one turn)\n")
    expect send("ann", "hold\n")
      .starts_with("ORDERED course 030, speed 12\nTURN 3: your course 030, speed 12\n")
    expect_lines(send("ann", "hold\n".repeat(10)), [
      "ORDER 1 Alpha 180 at 12, on range 8.0 nm, bearing 000 relative",
      "RULING 1 Alpha no fault under Rule 19(d)(i), target forward of the beam: turned to starboard",
    ])
  })
}
