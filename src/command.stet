// The lines that a player can send.
import unicode
import ./compass { Degrees }
import ./ship { Knots, Order }

pub type Command =
  | play(code: Text)
  | practise(name: Text?)
  | again
  | exercises
  | order(Order)
  | hold
  | cpa
  | help
  | quit

pub type Mistake = not_a_command | bad_order

// Case and extra spaces don't matter.
pub fn parse(line: [u8]) -> Command fails Mistake {
  text = (line.utf8() else fail Mistake.not_a_command).lower_ascii()
  match text.words().list() {
    ["play"] => :play("")
    ["play", code] => :play(unicode.name_key(code))
    ["practise" | "practice"] => :practise(none)
    ["practise" | "practice", name] => :practise(name)
    ["again"] => :again
    ["exercises"] => :exercises
    ["order", course, speed] => :order(parse_order(course, speed) else fail Mistake.bad_order)
    ["order", ..] => fail Mistake.bad_order
    ["hold"] => :hold
    ["cpa"] => :cpa
    ["help"] => :help
    ["quit"] => :quit
    else => fail Mistake.not_a_command
  }
}

pub fn parse_order(course: Str, speed: Str) -> Order? {
  Order { course: try parse_degrees(course), speed: try Knots.of(try speed.parse_digits(10)) }
}

// North may be given as 000 or as 360.
pub fn parse_degrees(text: Str) -> Degrees? {
  degrees = try text.parse_digits(10)
  if degrees > 360 { return none }
  compass.normalize(Int(degrees))
}

expect parse("play") == :play("")
expect parse("  PLAY  Desk7 ") == :play("desk7")
expect parse("practise") == :practise(none)
expect parse("Practice  Head-On") == :practise("head-on")
expect parse("order 045 12") == :order(Order { course: 45, speed: 12 })
expect parse("order 360 0") == :order(Order { course: 0, speed: 0 })
expect parse("play two words") fails :not_a_command
expect parse([0xff]) fails :not_a_command

test "an order needs a course and a speed that are whole and in range" {
  rest =
    each("", "90", "361 5", "-1 5", "90 -1", "90 100", "90 1.5", "9 9 9", "99999999999999999999 1")
  expect parse("order {rest}") fails :bad_order
}
