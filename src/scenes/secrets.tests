// Until a game ends, a player learns nothing of the other ship but what the radar shows.
import server/scenarios
import ./helpers { practise, reach, send, with_exercises }

test "two targets that look alike on the radar can't be told apart before the end" with scenarios {
  // Neither moves, whatever her heading and her orders.
  file = """
    one own 000 12 target 045 6 going 270 0
    two own 000 12 target 045 6 going 010 5 turn 1 100 0 turn 7 300 0
    """

  with_exercises(file, "", () => {
    reach(:newcomer)
    (one, two) = (practise("ann", "practise one"), practise("ann", "practise two"))
    expect one != two and one.cut_text("OVER").0 == two.cut_text("OVER").0
  })
}

test "cpa can't tell apart two targets that the radar doesn't" with scenarios {
  // One is on a collision course, and the other would pass clear.
  file = """
    one own 000 12 target 000 7 going 180 12
    two own 000 12 target 010 7 going 170 13
    """

  with_exercises(file, "--turns 3 --range-step 10 --bearing-step 90", () => {
    reach(:newcomer)
    lines = "cpa\nhold\n".repeat(3)
    (one, two) = (send("ann", "practise one\n" + lines), send("ann", "practise two\n" + lines))
    expect one.count("\nCPA 0.0 nm") == 2 and one.cut_text("OVER").0 == two.cut_text("OVER").0
    expect one.contains("RESULT Not passed") and two.contains("RESULT Passed.")
  })
}
