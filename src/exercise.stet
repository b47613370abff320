// The encounters that an instructor sets, and the file that they're written in.
import ./command
import ./compass { Degrees }
import ./game { TurnCount }
import ./script { Leg, Script }
import ./ship { Order, Ship, TurnRate }
import ./side { Both }
import ./vector { Vector }

// In cables.
type StartingRange = Int where 11 <= it <= 500

// `own` is Alpha's motion, and `going` is Bravo's. The bearing is relative to Alpha's bow.
pub data Exercise {
  own: Order,
  bearing: Degrees,
  range: StartingRange,
  going: Order,
  script: Script,
} where script.legs.all(leg => leg.order.speed <= going.speed)

// By name, in lower case, and in the file's order.
pub type Exercises = Map<Text, Exercise>

pub fn Exercise.ships(self, turn_rate: TurnRate) -> Both<Ship> {
  origin = Vector { east: 0, north: 0 }
  target = vector.toward(compass.normalize(@own.course + @bearing)) * (F64(@range) / 10)
  Both {
    alpha: Ship { position: origin, course: @own.course, speed: @own.speed, turn_rate },
    bravo: Ship { position: target, course: @going.course, speed: @going.speed, turn_rate },
  }
}

pub table Problem | words: Literal {
  bad_shape       | "expected NAME own COURSE SPEED target BEARING RANGE going COURSE SPEED"
  bad_name        | "a name is 1 to 32 ASCII letters, digits or hyphens"
  repeated_name   | "an earlier exercise has the same name"
  bad_own         | "own needs a course from 000 to 360 and a speed from 0 to 99 whole knots"
  bad_bearing     | "the bearing has to be from 000 to 360"
  bad_range       | "the range has to be from 1.1 to 50 nm, with one decimal at most"
  bad_going       | "going needs a course from 000 to 360 and a speed from 0 to 99 whole knots"
  bad_tail        | "only turn N COURSE SPEED may follow the target's course and speed"
  bad_turn_number | "a turn's number has to be from 1 to 100"
  not_rising      | "each turn's number has to be greater than the one before"
  bad_order       | "a turn needs a course from 000 to 360 and a speed from 0 to 99 whole knots"
  over_full_speed | "a turn's speed is over Bravo's full speed"
}

pub data BadLine { number: Int, problem: Problem }

// Reads a whole file. Case and extra spaces don't matter, and a comment needn't be UTF-8.
// LF, CR LF and a bare CR each end one line.
pub fn parse(file: [u8]) -> Exercises fails BadLine {
  var exercises = Exercises()
  text = file.utf8_lossy().lower_ascii().replace("\r\n", "\n").replace("\r", "\n")
  for index, marked in text.lines() {
    line = without_byte_order_marks(marked)
    if line.is_blank() or line.trim_start().starts_with("#") { continue }
    (name, exercise) = parse_line(line) catch problem {
      fail BadLine { number: index + 1, problem }
    }

    if exercises.has(name) { fail BadLine { number: index + 1, problem: :repeated_name } }
    exercises[name] = exercise
  }

  exercises
}

// Files that have been joined leave their marks at the start of a line.
fn without_byte_order_marks(line: Str) -> Str {
  var rest = line
  while rest.strip_prefix("\u{feff}") is some(after) { rest = after }
  rest
}

const name_characters = ascii_set_where(c => c is 'a'..='z' | '0'..='9' | '-')

fn parse_line(line: Str) -> (Text, Exercise) fails Problem {
  words = line.words().list()
  [name, "own", own_course, own_speed, "target", bearing, range, "going", course, speed, ..] =
    words else fail Problem.bad_shape
  if name.size > 32 or not name.bytes.all(c => name_characters.has(c)) { fail Problem.bad_name }

  own = command.parse_order(own_course, own_speed) else fail Problem.bad_own
  degrees = command.parse_degrees(bearing) else fail Problem.bad_bearing
  cables = parse_range(range) else fail Problem.bad_range
  going = command.parse_order(course, speed) else fail Problem.bad_going
  script = parse_script(words[10..], going)
  (name, Exercise { own, bearing: degrees, range: cables, going, script })
}

fn parse_range(text: Str) -> StartingRange? {
  (miles, decimal) = text.cut('.')
  tenths = decimal else "0"
  if miles.is_empty() or tenths.size != 1 { return none }
  StartingRange.of(try (miles + tenths).parse_digits(10))
}

fn parse_script(words: [Str], going: Order) -> Script fails Problem {
  var legs = List<Leg>()
  for chunk in words.chunks(4) {
    ["turn", number, course, speed] = chunk else fail Problem.bad_tail
    first_turn = parse_turn_number(number) else fail Problem.bad_turn_number
    if legs.last() is some(last) and last.first_turn >= first_turn { fail Problem.not_rising }
    order = command.parse_order(course, speed) else fail Problem.bad_order
    if order.speed > going.speed { fail Problem.over_full_speed }
    legs.push(Leg { first_turn, order })
  }

  Script { legs }
}

fn parse_turn_number(text: Str) -> TurnCount? { TurnCount.of(try text.parse_digits(10)) }
