// The rulings, the score and the result of a practice.
import server/scenarios
import ../messages
import ./helpers { expect_lines, in_sample, practise, send, week_3, with_exercises, with_samples }

test "the fog lifting on a collision course isn't a pass" with scenarios {
  with_exercises(week_3, "--turns 3", () => {
    heard = practise("ann", "practise crossing")
    expect heard.contains("\nOVER The fog lifts.\n")
    expect heard.ends_with(
      "RESULT Not passed: still heading for close quarters.\n" + messages.ready
    )
  })
}

test "passing exactly a mile off is a pass, on any pair of opposite courses" with scenarios {
  lines =
    List.filled_by(360, own => "m{own} own {own} 10 target 030 2.0 going {(own + 180) % 360} 10")
  with_exercises(lines.join("\n"), "", () => {
    for own in 0..360 {
      heard = send("ann", "practise m{own}\n" + "hold\n".repeat(12))
      expect_lines(heard, ["CLOSEST 2 1.00 nm", "RESULT Passed."])
    }
  })
}

test "a student who holds on into danger isn't told that they did enough" with scenarios {
  (flags, lines, result) = each(
    ("", "hold\n".repeat(7), "close quarters"),
    ("--turns 4", "hold\n".repeat(4), "still heading for close quarters"),
    ("", "hold\n".repeat(4) + "quit\n", "not finished"),
  )

  in_sample("turns-to-port", flags, () => {
    expect_lines(send("ann", lines), [
      "SCORE Alpha 0 faults, didn't do enough by herself to keep clear, lost 0.0 nm",
      "RESULT Not passed: {result}.",
    ])
  })
}

test "a student who stops for a ship that turns across them did enough" with scenarios {
  in_sample("turns-to-port", "", () => {
    expect_lines(send("ann", "hold\n".repeat(4) + "order 000 0\n" + "hold\n".repeat(7)), [
      "SCORE Alpha 0 faults, did enough by herself to keep clear, lost 4.8 nm",
      "RESULT Passed.",
    ])
  })
}

test "an exercise's order for a turn after the last counts for nothing" with scenarios {
  in_sample("turns-to-port", "--turns 2", () => {
    expect_lines(send("ann", "hold\nhold\n"), [
      "SCORE Alpha 0 faults, did enough by herself to keep clear, lost 0.0 nm",
      "RESULT Passed.",
    ])
  })
}

test "one turn to starboard passes the crossing on the default radar" with scenarios {
  with_samples("", () => {
    expect_lines(practise("ann", "practise crossing", ["030 12"]), ["RESULT Passed."])
  })
}

test "a very coarse radar faults a turn that the default one allows" with scenarios {
  with_samples("--bearing-step 90", () => {
    heard = practise("ann", "practise crossing", ["030 12"])
    expect heard.cut_text("ORDERED").0.ends_with("RADAR range 6.0 nm, bearing 090 relative\n")
    expect_lines(heard, [
      "RULING 1 Alpha FAULT under Rule 19(d)(ii), target abeam: turned toward her",
      "RESULT Not passed: an order was faulted.",
    ])
  })
}

test "a ship that starts stopped can't get under way, and can still be faulted" with scenarios {
  with_exercises("turn own 000 0 target 000 5 going 090 10", "", () => {
    _ = send("ann", "practise turn\n")
    expect send("ann", "order 000 1\n") == messages.refusal(:over_full_speed(0))
    expect_lines(send("ann", "order 350 0\n" + "hold\n".repeat(11)), [
      "RULING 1 Alpha FAULT under Rule 19(d)(i), target forward of the beam: turned to port",
      "SCORE Alpha 1 fault, did enough by herself to keep clear, lost 0.0 nm",
      "RESULT Not passed: an order was faulted.",
    ])
  })
}
