// Reading the exercises file, and listing what it holds.
import server/scenarios { HostProcess, start_command }
import ../main
import ../messages
import ./helpers {
  Stage, expect_lines, practise, reach, send, week_3, with_exercises, with_samples, with_server,
}

test "exercises are listed at any time" with scenarios {
  with_exercises(week_3, "", () => {
    reach(each(Stage.all))
    expect send("ann", "exercises\n") == "EXERCISES crossing rogue mile\n"
    _ = send("cat", "practise mile\n")
    expect send("cat", "EXERCISES\n") == "EXERCISES crossing rogue mile\n"
  })
}

test "with no file there are no exercises" with scenarios {
  with_server(() => {
    reach(:newcomer)
    expect send("ann", "exercises\npractise mile\n")
      == "EXERCISES (none)\n" + messages.no_such_exercise
  })
}

test "each sample exercise needs action, and can be passed" with scenarios {
  with_samples("", () => {
    reach(:newcomer)
    expect send("ann", "exercises\n") == "EXERCISES head-on crossing overtaking turns-to-port\n"
    (name, order) = each(
      ("head-on", "060 12"),
      ("crossing", "060 12"),
      ("overtaking", "075 18"),
      ("turns-to-port", "000 0"),
    )

    expect practise("ann", "practise {name}").ends_with("close quarters.\n" + messages.ready)
    expect practise("ann", "again", [order, order]).ends_with("RESULT Passed.\n" + messages.ready)
  })
}

const line_a = "a own 000 12 target 000 8.0 going 180 12"
const line_b = "b own 000 12 target 045 6.0 going 270 12"

test "a file whose lines end in a bare CR has all of its exercises" with scenarios {
  with_exercises("# two\r{line_a}\r{line_b}\r", "", () => {
    expect send("ann", "exercises\n") == messages.welcome + "EXERCISES a b\n"

    // It doesn't end a player's line.
    expect send("ann", "exercises\rhelp\n") == messages.mistake(:not_a_command)
  })
}

test "two files that begin with a byte order mark load once they're joined" with scenarios {
  with_exercises("\u{feff}{line_a}\n\u{feff}{each("# more\n", "")}{line_b}\n", "", () => {
    expect send("ann", "exercises\n") == messages.welcome + "EXERCISES a b\n"
  })
}

test "a file that's cut short in its last number is read as it stands" with scenarios {
  with_exercises("a own 000 12 target 000 8.0 going 180 1", "", () => {
    expect_lines(practise("ann", "practise a"), [
      "TRACK 0 Bravo 8.00 N 0.00 E, course 180, speed 1",
    ])
  })
}

// Starts a server that isn't expected to listen.
fn started_with(file: Str, check: fn(HostProcess)) {
  scenarios.run(main.main, autostart: false, files: [("set.txt", file.bytes)], () => {
    check(start_command("--listen 127.0.0.1:8090 --exercises set.txt"))
  })
}

test "a bad exercise stops the server before it listens" with scenarios {
  (line, problem) = each(
    ("MILE own 000 10 target 030 2.0 going 180 10", "same name"),
    ("near own 000 10 target 030 1.0 going 180 10", "range"),
    ("fine own 000 10 target 030 2.25 going 180 10", "one decimal"),
    ("fast own 000 10 target 030 2.0 going 180 10 turn 2 180 11", "full speed"),
    ("twice own 000 10 target 030 2.0 going 180 10 turn 4 200 10 turn 4 220 10", "greater"),
    ("short own 000 10 target 030 2.0", "going COURSE SPEED"),
  )

  file = week_3 + line
  started_with(file, server => {
    expect server.wait_for_exit(1s) == 2 and server.stdout() == ""
    expect server.stderr().contains("line 6: ") and server.stderr().contains(problem)
  })
}

test "a bad line's number counts LF, CR LF and a bare CR alike" with scenarios {
  file = "# one\r\r\n{line_a}\nbad"
  started_with(file, server => {
    expect server.wait_for_exit(1s) == 2 and server.stderr().contains("line 4: expected NAME")
  })
}

test "a file that's cut short before its last number stops the server" with scenarios {
  file = "a own 000 12 target 000 8.0 going 180"
  started_with(file, server => {
    expect server.wait_for_exit(1s) == 2 and server.stderr().contains("line 1: expected NAME")
  })
}

test "an unreadable exercises file stops the server before it listens" with scenarios {
  scenarios.run(main.main, autostart: false, files: [("sets/one.txt", week_3.bytes)], () => {
    server = start_command("--listen 127.0.0.1:8090 --exercises {each("missing.txt", "sets")}")
    expect server.wait_for_exit(1s) == 2 and server.stdout() == ""
    expect server.stderr().contains("--exercises")
  })
}
