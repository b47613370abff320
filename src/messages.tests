// The wording of each message is checked here. Other tests name a message whose words are fixed,
// and write one out only to check its figures. The replay's wording is checked in replay.tests and
// model.tests, and a ruling's in rules.tests.
import ./exercise
import ./plot { Approach }
import ./radar { Contact, Resolution }

test "the greetings and goodbyes" {
  expect welcome == "WELCOME to Fog Bridge Duel. Type play to begin, or help.\n"
  expect waiting == "WAITING for another player.\n"
  expect ready == "READY Type again, practise, play or quit.\n"
  expect goodbye == "BYE\n"
  expect nobody_came == "BYE Nobody came.\n"
  expect server_full == "BYE The server is full.\n"
  expect shutting_down == "BYE The server is shutting down.\n"
  expect silent_too_long == "BYE You were silent for too long.\n"
}

test "the errors" {
  expect already_playing == "ERROR You have already asked to play.\n"
  expect not_practised == "ERROR You haven't practised yet.\n"
  expect no_such_exercise == "ERROR There is no such exercise.\n"
  expect too_long == "ERROR That line is too long.\n"
  expect not_started == "ERROR You aren't in a duel yet.\n"
  expect mistake(:not_a_command) == "ERROR That isn't a command. Type help for the list.\n"
  expect mistake(:bad_order)
    == "ERROR Give a course from 000 to 360 and a speed in whole knots, as in: order 045 12\n"
  expect refusal(:already_ordered) == "ERROR You have already given this turn's order.\n"
  expect refusal(:over_full_speed(12)) == "ERROR Your full speed is 12 knots.\n"
}

// The help is prose, so only its topics are checked.
test "the help covers practices, cpa and being clear of her" {
  for topic in ["practise NAME", "exercises", "again", "To pass a practice", "cpa"] {
    expect help.contains("HELP {topic}")
  }

  expect help.contains("Neither is a fault once you're clear of her")
  expect help.contains("it can't tell, and says uncertain")
}

fn listed(file: Str) -> Text {
  var line = ""
  list_exercises(exercise.parse(file), each(1, 1000), piece => line.add(piece))
  line
}

test "the list of exercises" {
  encounter = "own 000 12 target 000 8 going 180 12"
  expect listed("") == "EXERCISES (none)\n"
  expect listed("b {encounter}\na {encounter}") == "EXERCISES b a\n"
}

const first_view = View {
  turn: 1,
  course: 5,
  speed: 9,
  full_speed: 12,
  contact: Contact { range: 80, bearing: 45 },
}

test "the briefing" {
  resolution = Resolution { cables: 2, degrees: 1 }
  settings = Settings { turn_count: 12, turn_rate: 30, resolution, order_time: 30s, wait_time: 1m }
  expect start(:bravo, first_view, settings) == """
    START You con Bravo, in fog, for 12 turns of 3 minutes. Keep 1 nm clear.
    START She makes up to 12 knots, and turns up to 30 degrees in a turn.
    START Her radar reads to 0.2 nm and 1 degree.
    START Each turn, type order COURSE SPEED, or hold. You have 30s for each order.

    """
}

test "a radar report, and the reply to an order" {
  expect report(first_view)
    == "TURN 1: your course 005, speed 9\nRADAR range 8.0 nm, bearing 045 relative\n"
  expect ordered(Order { course: 30, speed: 6 }, 30) == "ORDERED course 030, speed 6\n"
  expect ordered(Order { course: 90, speed: 6 }, 30)
    == "ORDERED course 030, speed 6 (she can't turn further in one turn)\n"
}

test "the answers to cpa" {
  expect cpa(:too_soon) == "ERROR A CPA takes two radar reports, and you have had only one.\n"
  expect cpa(:not_closing) == "CPA not closing\n"
  expect cpa(:uncertain) == "CPA uncertain: she may still be closing\n"
  expect cpa(:closing(Approach { range: 18, minutes: 14 })) == "CPA 1.8 nm in 14 min\n"
}
