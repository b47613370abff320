// A model of a duel, written from SPEC.md, NOTES.md and README.md. It calls none of the game's
// arithmetic, and takes none of its text.
import ./duel { Settings }
import ./radar { Resolution }
import ./ship { Order, Ship }
import ./side { Both, Side, both }

data Model { x: F64, y: F64, course: Int, speed: Int, full_speed: Int }

fn model_of(ship: Ship) -> Model {
  Model {
    x: ship.position.east,
    y: ship.position.north,
    course: ship.course,
    speed: ship.speed,
    full_speed: ship.speed,
  }
}

fn Model.after(self, hours: F64) -> Model {
  run = F64(@speed) * hours
  angle = F64(@course).to_radians()
  Model { ..self, x: @x + run * angle.sin(), y: @y + run * angle.cos() }
}

fn Model.range_to(self, other: Model) -> F64 { (other.x - @x).hypot(other.y - @y) }

fn Model.bearing_to(self, other: Model) -> F64 {
  var bearing = (other.x - @x).atan2(other.y - @y).to_degrees() - F64(@course)
  while bearing < 0 { bearing += 360 }
  bearing
}

fn rounded(value: F64, step: Int) -> Int {
  ((value / F64(step)).round().to_int() else panic("not finite")) * step
}

fn Model.report(self, other: Model, number: Int, resolution: Resolution) -> Text {
  miles = F64(rounded(@range_to(other) * 10, resolution.cables)) / 10
  bearing = rounded(@bearing_to(other), resolution.degrees) % 360
  """
    TURN {number}: your course {@course.zero_pad(3)}, speed {@speed}
    RADAR range {miles.to_fixed(1)} nm, bearing {bearing.zero_pad(3)} relative

    """
}

// Turns a degree at a time.
fn Model.steered(self, course: Int, speed: Int, turn_rate: Int) -> Model {
  step = if (course - @course + 360) % 360 <= 180 { 1 } else { 359 }
  var reached = @course
  for _ in 0..turn_rate {
    if reached != course { reached = (reached + step) % 360 }
  }

  Model { ..self, course: reached, speed }
}

// The start of the ruling on a turn to `course`.
fn Model.ruling(self, other: Model, course: Int, resolution: Resolution) -> Text {
  bearing = rounded(@bearing_to(other), resolution.degrees) % 360
  clockwise = (course - @course + 360) % 360
  is_fault = if bearing < 90 or bearing > 270 {
    is_closing = @after(1e-7).range_to(other.after(1e-7)) < @range_to(other)
    is_overtaking = 112.5 < other.bearing_to(self) < 247.5 and @speed > other.speed and is_closing
    clockwise > 180 and not is_overtaking
  } else {
    (bearing < 180 and 0 < clockwise <= 180) or (bearing > 180 and clockwise > 180)
  }

  grounds = match bearing {
    90 | 270 => "(ii), target abeam"
    91..=269 => "(ii), target abaft the beam"
    else => "(i), target forward of the beam"
  }

  "{if is_fault { "FAULT" } else { "no fault" }} under Rule 19(d){grounds}"
}

fn come_within_a_mile(ships: Both<Model>) -> Bool {
  for step in 0..=2000 {
    hours = F64(step) / 2000 * 3 / 60
    if ships.alpha.after(hours).range_to(ships.bravo.after(hours)) < 1 { return true }
  }

  false
}

pub type Umpire {
  settings: Settings,
  ships: Both<Model>,
  orders: Both<Order?> = Both { alpha: none, bravo: none },
  turn: Int = 1,
  pub readonly heard: Both<Text> = Both { alpha: "", bravo: "" },  // before the end
  pub readonly rulings: List<Text> = [],
  pub readonly ending: Text? = none,
}

pub fn Umpire.new(start: Both<Ship>, settings: Settings) -> Umpire {
  var umpire = Umpire { settings, ships: both(side => model_of(start.of(side))) }
  for side in Side.all {
    umpire.heard.of(side).add(briefing(side, start.of(side).speed, settings))
  }

  umpire.send_reports()
  umpire
}

fn briefing(side: Side, full_speed: Int, settings: Settings) -> Text {
  turns = plural(settings.turn_count, "turn")
  miles = (F64(settings.resolution.cables) / 10).to_fixed(1)
  """
    START You con {name(side)}, in fog, for {turns} of 3 minutes. Keep 1 nm clear.
    START She makes up to {full_speed} knots, and turns up to {plural(settings.turn_rate, "degree")} in a turn.
    START Her radar reads to {miles} nm and {plural(settings.resolution.degrees, "degree")}.
    START Each turn, type order COURSE SPEED, or hold. You have {settings.order_time} for each order.

    """
}

fn name(side: Side) -> Str {
  if side is :alpha { "Alpha" } else { "Bravo" }
}

fn plural(count: Int, noun: Str) -> Text { "{count} {noun}{if count == 1 { "" } else { "s" }}" }

pub fn Umpire.full_speed(self, side: Side) -> Int { @ships.of(side).full_speed }

// With none, the ship holds her course and speed.
pub fn Umpire.give_order(edit self, side: Side, given: Order?) {
  own = @ships.of(side)
  order = given else Order { course: own.course, speed: own.speed }
  if @orders.of(side) is not none {
    return @heard.of(side).add("ERROR You have already given this turn's order.\n")
  }

  if order.speed > own.full_speed {
    return @heard.of(side).add("ERROR Your full speed is {own.full_speed} knots.\n")
  }

  reached = own.steered(order.course, order.speed, @settings.turn_rate).course
  note = if reached == order.course { "" } else { " (she can't turn further in one turn)" }
  @heard.of(side).add("ORDERED course {reached.zero_pad(3)}, speed {order.speed}{note}\n")
  @orders.of(side) = order
  if @orders is Both { alpha: some(alpha), bravo: some(bravo) } { @play(Both { alpha, bravo }) }
}

fn Umpire.play(edit self, orders: Both<Order>) {
  steered = both(side => {
    @ships.of(side).steered(orders.of(side).course, orders.of(side).speed, @settings.turn_rate)
  })

  for side in Side.all {
    (own, other) = (@ships.of(side), @ships.of(side.other()))
    ruling = own.ruling(other, steered.of(side).course, @settings.resolution)
    @rulings.push("RULING {@turn} {name(side)} {ruling}")
  }

  @ships = both(side => steered.of(side).after(3.0 / 60))
  @orders = Both { alpha: none, bravo: none }
  if come_within_a_mile(steered) {
    @ending = "OVER Close quarters!\n"
  } else if @turn == @settings.turn_count {
    @ending = "OVER The fog lifts.\n"
  } else {
    @turn += 1
    @send_reports()
  }
}

fn Umpire.send_reports(edit self) {
  for side in Side.all {
    report = @ships.of(side).report(@ships.of(side.other()), @turn, @settings.resolution)
    @heard.of(side).add(report)
  }
}
