import ./radar { Contact }
import ./samples

const good = "own 000 10 target 030 2.0 going 180 10"

fn only(file: [u8]) -> Exercise {
  [exercise] = parse(file).values() else panic("there should be one exercise")
  exercise
}

test "case, spaces, blank lines and comments don't matter, and the names keep their order" {
  file = concat([
    "\u{feff}# week 3\r\n \t\r\n  Zulu-9   OWN 360 0\tTarget 5 50 GOING 7 99 Turn 100 0 0 \r\n  #caf",
    [0xe9],
    "\n{"a".repeat(32)} {good}",
  ])

  exercises = parse(file)
  stop = Order { course: 0, speed: 0 }
  expect exercises.keys() == ["zulu-9", "a".repeat(32)]
  expect exercises.get("zulu-9") == Exercise {
    own: stop,
    bearing: 5,
    range: 500,
    going: Order { course: 7, speed: 99 },
    script: Script { legs: [Leg { first_turn: 100, order: stop }] },
  }
}

expect parse(each("", "\n", "# none yet")).is_empty()

test parse_range {
  "1.1"                  => 11
  "8"                    => 80
  "06.0"                 => 60
  "50.0"                 => 500
  "1.0"                  => none
  "50.1"                 => none
  "2.25"                 => none
  "2.20"                 => none
  "12."                  => none
  ".5"                   => none
  "+2"                   => none
  "1e1"                  => none
  "2,5"                  => none
  "99999999999999999999" => none
}

test "the first bad line is named, with what's wrong" {
  (line, problem) = each(
    ("x own 000 10 target 030 2.0", Problem.bad_shape),
    (good, Problem.bad_shape),
    ("x own 000 10 going 180 10 target 030 2.0", Problem.bad_shape),
    ("{"x".repeat(33)} {good}", Problem.bad_name),
    ("x_1 {good}", Problem.bad_name),
    ("café {good}", Problem.bad_name),
    ("FIRST {good}", Problem.repeated_name),
    ("x own 361 10 target 030 2.0 going 180 10", Problem.bad_own),
    ("x own 000 100 target 030 2.0 going 180 10", Problem.bad_own),
    ("x own 000 10 target -30 2.0 going 180 10", Problem.bad_bearing),
    ("x own 000 10 target 030 1.0 going 180 10", Problem.bad_range),
    ("x own 000 10 target 030 2.0 going 180 9.5", Problem.bad_going),
    ("x {good} # a comment", Problem.bad_tail),
    ("x {good} turn 2 180", Problem.bad_tail),
    ("x {good} turn 0 180 10", Problem.bad_turn_number),
    ("x {good} turn 101 180 10", Problem.bad_turn_number),
    ("x {good} turn 4 200 10 turn 4 220 10", Problem.not_rising),
    ("x {good} turn 4 200 10 turn 3 220 10", Problem.not_rising),
    ("x {good} turn 4 400 10", Problem.bad_order),
    ("x {good} turn 2 180 11", Problem.over_full_speed),
  )

  expect parse("# week 3\n\nfirst {good}\n{line}\nworse\n") fails bad
    and bad == BadLine { number: 4, problem }
}

test "an exercise starts just as it's written" (
  own: Order,
  bearing: Degrees,
  range: StartingRange,
  going: Order,
) {
  miles = (F64(range) / 10).to_fixed(1)
  line =
    "x own {own.course} {own.speed} target {bearing} {miles} going {going.course} {going.speed}"
  Both { alpha, bravo } = only(line).ships(30)
  expect radar.observe(alpha, bravo.position, samples.finest) == Contact { range, bearing }
  expect (alpha.course, alpha.speed) == (own.course, own.speed)
  expect (bravo.course, bravo.speed) == (going.course, going.speed)
}

test "an exercise may have an order for every turn" {
  turns = List.filled_by(100, i => "turn {i + 1} {i} 10").join(" ")
  script = only("x {good} {turns}").script
  for i in 0..100 {
    expect script.order_in(i + 1) == Order { course: i, speed: 10 }
  }
}

table LineEnd | text: Str {
  lf          | "\n"
  cr_lf       | "\r\n"
  cr          | "\r"
}

type Content = exercise | comment(List<u8>) | empty | spaces

// Any line may be the first of a file that was joined on. An empty file leaves just its mark.
type MarkCount = Int where 0 <= it <= 3
data Line { byte_order_marks: MarkCount, content: Content, end: LineEnd }

// Each exercise is named for its line's number.
fn written(lines: [Line]) -> List<u8> {
  var file = List<u8>()
  for index, line in lines {
    file.extend("\u{feff}".repeat(line.byte_order_marks))
    match line.content {
      :exercise => file.extend("{index + 1} {good}")
      :comment(bytes) => file.extend(concat(["#", bytes.filter(b => b != '\r' and b != '\n')]))
      :empty => {}
      :spaces => file.extend(" \t")
    }

    // An LF straight after a bare CR would make one CR LF of the two.
    if line.end is :lf and file.ends_with("\r") { file.push(' ') }
    file.extend(line.end.text)
  }

  file
}

test "however its lines begin and end, a file has every exercise, and a bad line its own number" (
  lines: List<Line>,
) {
  var names = List<Text>()
  for index, line in lines {
    if line.content is :exercise { names.push("{index + 1}") }
  }

  file = written(lines)
  expect parse(file).keys() == names
  expect parse(concat([file, "last {good}"])).keys() == names + ["last"]
  expect parse(concat([file, "bad"])) fails bad
    and bad == BadLine { number: lines.size + 1, problem: :bad_shape }
}
