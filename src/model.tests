// A model of a game, written from SPEC.md, NOTES.md and README.md. It calls none of the game's
// arithmetic, and takes none of its text.
import ./flags { Settings }
import ./radar { Resolution }
import ./ship { Order, Ship }
import ./side { Both, Side, both }

data Model { x: F64, y: F64, course: Int, speed: Int, full_speed: Int }

fn model_of(ship: Ship) -> Model {
  Model {
    x: ship.position.east,
    y: ship.position.north,
    course: ship.course,
    speed: ship.speed,
    full_speed: ship.speed,
  }
}

fn Model.after(self, hours: F64) -> Model {
  run = F64(@speed) * hours
  angle = F64(@course).to_radians()
  Model { ..self, x: @x + run * angle.sin(), y: @y + run * angle.cos() }
}

fn Model.range_to(self, other: Model) -> F64 { (other.x - @x).hypot(other.y - @y) }

fn Model.bearing_to(self, other: Model) -> F64 {
  var bearing = (other.x - @x).atan2(other.y - @y).to_degrees() - F64(@course)
  while bearing < 0 { bearing += 360 }
  bearing
}

// A half rounds up.
fn rounded(value: F64, step: Int) -> Int {
  ((value / F64(step) + 0.5 + 1e-10).floor().to_int() else panic("not finite")) * step
}

// A half rounds away from the bow.
fn Model.radar_bearing(self, other: Model, resolution: Resolution) -> Int {
  bearing = @bearing_to(other)
  if bearing <= 180 { return rounded(bearing, resolution.degrees) }
  (360 - rounded(360 - bearing, resolution.degrees)) % 360
}

fn Model.radar(self, other: Model, resolution: Resolution) -> Text {
  miles = F64(rounded(@range_to(other) * 10, resolution.cables)) / 10
  bearing = @radar_bearing(other, resolution)
  "range {miles.to_fixed(1)} nm, bearing {bearing.zero_pad(3)} relative"
}

// Turns a degree at a time.
fn Model.steered(self, course: Int, speed: Int, turn_rate: Int) -> Model {
  step = if (course - @course + 360) % 360 <= 180 { 1 } else { 359 }
  var reached = @course
  for _ in 0..turn_rate {
    if reached != course { reached = (reached + step) % 360 }
  }

  Model { ..self, course: reached, speed }
}

fn Model.comes_up_with(self, other: Model) -> Bool {
  is_closing = @after(1e-7).range_to(other.after(1e-7)) < @range_to(other)
  is_gaining =
    F64(@speed) * F64(@course - other.course).to_radians().cos() > F64(other.speed) + 1e-7
  is_coming_up = @speed > other.speed and (is_closing or is_gaining)
  112.5 + 1e-7 < other.bearing_to(self) < 247.5 - 1e-7 and is_coming_up
}

fn Model.is_past(self, other: Model) -> Bool {
  is_opening = @after(1).range_to(other.after(1)) > @after(-1).range_to(other.after(-1)) + 1e-9
  is_opening and not (90 - 1e-7 < other.bearing_to(self) < 270 + 1e-7)
}

// The ruling on a turn to `course`, before any allowance for being clear of the other ship.
fn Model.ruling(
  self,
  other: Model,
  course: Int,
  is_overtaking: Bool,
  resolution: Resolution,
) -> Text {
  bearing = @radar_bearing(other, resolution)
  clockwise = (course - @course + 360) % 360
  (outcome, action) = if clockwise == 0 {
    ("no fault", "held course")
  } else if bearing < 90 or bearing > 270 {
    if clockwise <= 180 {
      ("no fault", "turned to starboard")
    } else if is_overtaking {
      ("no fault", "turned to port while overtaking")
    } else {
      ("FAULT", "turned to port")
    }
  } else if (bearing < 180 and clockwise <= 180) or (bearing > 180 and clockwise > 180) {
    ("FAULT", "turned toward her")
  } else if bearing == 180 {
    ("no fault", "turned with her dead astern")
  } else {
    ("no fault", "turned away from her")
  }

  grounds = match bearing {
    90 | 270 => "(ii), target abeam"
    91..=269 => "(ii), target abaft the beam"
    else => "(i), target forward of the beam"
  }

  "{outcome} under Rule 19(d){grounds}: {action}"
}

const hours_per_turn = 3.0 / 60

// Exactly a mile is clear, even if it's worked out as a little less.
const mile = 0.999_999_999

// The least range in the coming hours.
fn Model.least_range_to(self, other: Model, hours: F64 = hours_per_turn) -> F64 {
  least_between(0, hours, at => @after(at).range_to(other.after(at)))
}

// A range has one dip at most, so this narrows in on that.
fn least_between(start: F64, end: F64, range_at: fn(F64) -> F64) -> F64 {
  var low = start, high = end
  for _ in 0..90 {
    (early, late) = (low + (high - low) / 3, high - (high - low) / 3)
    if range_at(early) < range_at(late) { high = late } else { low = early }
  }

  range_at(low)
}

// Where the radar puts the other ship on the chart.
fn Model.fix_of(self, other: Model, resolution: Resolution) -> Model {
  miles = F64(rounded(@range_to(other) * 10, resolution.cables)) / 10
  angle = F64(@course + @radar_bearing(other, resolution)).to_radians()
  Model {
    x: @x + miles * angle.sin(),
    y: @y + miles * angle.cos(),
    course: 0,
    speed: 0,
    full_speed: 0,
  }
}

// Runs both ships on across the chart: this one as she's steering, and the other along the line
// through her last two fixes.
fn Model.cpa(self, earlier: Model, latest: Model, has_range_grown: Bool) -> Text {
  if @range_in(1, earlier, latest) > @range_in(-1, earlier, latest) - 1e-10 {
    return if has_range_grown {
      "CPA not closing"
    } else {
      "CPA uncertain: she may still be closing"
    }
  }

  // The nearest whole minute is the one with the least range, and the later of two.
  var minutes = 0
  while @range_in(F64(minutes + 1), earlier, latest)
      < @range_in(F64(minutes), earlier, latest) + 1e-10 {
    minutes += 1
  }

  least = least_between(F64(minutes - 1), F64(minutes + 1), at => @range_in(at, earlier, latest))
  "CPA {(F64(rounded(least * 10, 1)) / 10).to_fixed(1)} nm in {minutes} min"
}

fn Model.range_in(self, minutes: F64, earlier: Model, latest: Model) -> F64 {
  x = latest.x + (latest.x - earlier.x) * minutes / 3
  y = latest.y + (latest.y - earlier.y) * minutes / 3
  @after(minutes / 60).range_to(Model { ..latest, x, y })
}

// `was_clear` and `will_be_clear` are of the other ship as she'd be if she had never acted.
data Tally {
  ranges_shown: List<Int> = [],
  is_overtaking: Bool = false,
  faults: Int = 0,
  was_clear: Bool = true,
  will_be_clear: Bool = false,
  cables_lost: F64 = 0,
}

fn Tally.kept_clear_alone(self) -> Bool { @was_clear and @will_be_clear }

pub type Umpire {
  settings: Settings,
  script: Map<Int, Order>?,  // in a practice, Bravo's new orders by turn
  standing_order: Order? = none,
  start: Both<Model>,
  ships: Both<Model>,
  orders: Both<Order?> = Both { alpha: none, bravo: none },
  turn: Int = 1,
  tallies: Both<Tally> = Both { alpha: Tally {}, bravo: Tally {} },
  fixes: Both<List<Model>> = Both { alpha: [], bravo: [] },
  heard: Both<Text> = Both { alpha: "", bravo: "" },  // before the end
  log: List<Text> = [],                               // the replay's lines on each turn
  pub readonly ending: Text? = none,
  result: Text = "",
}

pub fn Umpire.new(
  start: Both<Ship>,
  settings: Settings,
  script: Map<Int, Order>? = none,
) -> Umpire {
  ships = both(side => model_of(start.of(side)))
  var umpire = Umpire { settings, script, start: ships, ships }
  umpire.log_tracks(0)
  umpire.look_ahead(0)
  for side in Side.all {
    umpire.heard.of(side).add(briefing(side, start.of(side).speed, settings))
  }

  umpire.send_reports()
  umpire
}

fn briefing(side: Side, full_speed: Int, settings: Settings) -> Text {
  turns = plural(settings.turn_count, "turn")
  miles = (F64(settings.resolution.cables) / 10).to_fixed(1)
  """
    START You con {name(side)}, in fog, for {turns} of 3 minutes. Keep 1 nm clear.
    START She makes up to {full_speed} knots, and turns up to {plural(settings.turn_rate, "degree")} in a turn.
    START Her radar reads to {miles} nm and {plural(settings.resolution.degrees, "degree")}.
    START Each turn, type order COURSE SPEED, or hold. You have {settings.order_time} for each order.

    """
}

fn name(side: Side) -> Str {
  if side is :alpha { "Alpha" } else { "Bravo" }
}

fn plural(count: Int, noun: Str) -> Text { "{count} {noun}{if count == 1 { "" } else { "s" }}" }

pub fn Umpire.full_speed(self, side: Side) -> Int { @ships.of(side).full_speed }

// With none, the ship holds her course and speed.
pub fn Umpire.give_order(edit self, side: Side, given: Order?) {
  own = @ships.of(side)
  order = given else Order { course: own.course, speed: own.speed }
  if @orders.of(side) is not none {
    return @heard.of(side).add("ERROR You have already given this turn's order.\n")
  }

  if order.speed > own.full_speed {
    return @heard.of(side).add("ERROR Your full speed is {own.full_speed} knots.\n")
  }

  reached = own.steered(order.course, order.speed, @settings.turn_rate).course
  note = if reached == order.course { "" } else { " (she can't turn further in one turn)" }
  @heard.of(side).add("ORDERED course {reached.zero_pad(3)}, speed {order.speed}{note}\n")
  @orders.of(side) = order
  if @orders is Both { alpha: some(alpha), bravo: some(bravo) } { @play(Both { alpha, bravo }) }
  if side is :alpha and @script is some(script) {
    if script.get(@turn) is some(new_order) { @standing_order = new_order }
    @give_order(:bravo, @standing_order)
  }
}

pub fn Umpire.answer_cpa(edit self, side: Side) {
  answer = if @fixes.of(side).last_items(2) is [earlier, latest] {
    own = @ships.of(side)
    range = rounded(own.range_to(@ships.of(side.other())) * 10, @settings.resolution.cables)
    own.cpa(earlier, latest, @tallies.of(side).ranges_shown.last() is some(last) and range > last)
  } else {
    "ERROR A CPA takes two radar reports, and you have had only one."
  }

  @heard.of(side).add("{answer}\n")
}

const not_finished = "Not passed: not finished."

pub fn Umpire.leave(edit self, side: Side) {
  @ending = "OVER {name(side)} has left the bridge."
  @result = if @script is none { "{name(side.other())} wins by forfeit." } else { not_finished }
}

pub fn Umpire.call_time(edit self) {
  if @script is not none {
    @ending = "OVER Alpha gave no order in time."
    @result = not_finished
  } else if Side.all.filter(side => @orders.of(side) is none) is [late] {
    @ending = "OVER {name(late)} gave no order in time."
    @result = "{name(late.other())} wins by forfeit."
  } else {
    @ending = "OVER Neither ship gave an order in time."
    @result = "Nobody wins."
  }
}

fn Umpire.play(edit self, orders: Both<Order>) {
  steered = both(side => {
    @ships.of(side).steered(orders.of(side).course, orders.of(side).speed, @settings.turn_rate)
  })

  for side in Side.all { @judge(side, orders.of(side), steered.of(side)) }
  @ships = both(side => steered.of(side).after(hours_per_turn))
  @orders = Both { alpha: none, bravo: none }
  @log_tracks(@turn)
  @look_ahead(@turn)

  // The replay rounds this down, so the figure that's shown is nearest to half a step less.
  closest = steered.alpha.least_range_to(steered.bravo)
  @log.push("CLOSEST {@turn} ~{closest - 0.005} nm")
  if closest < mile or @turn == @settings.turn_count {
    @ending = if closest < mile { "OVER Close quarters!" } else { "OVER The fog lifts." }
    @result = if @script is none {
      result_of(@tallies, closest < mile, @will_stay_apart())
    } else {
      @practice_result(closest < mile)
    }
  } else {
    @turn += 1
    @send_reports()
  }
}

fn Umpire.judge(edit self, side: Side, order: Order, steered: Model) {
  (own, other) = (@ships.of(side), @ships.of(side.other()))
  edit tally = @tallies.of(side)
  range = rounded(own.range_to(other) * 10, @settings.resolution.cables)
  tally.ranges_shown.push(range)
  has_opened = tally.ranges_shown.any(shown => range > shown)
  if own.is_past(other) { tally.is_overtaking = false }
  if own.comes_up_with(other) { tally.is_overtaking = true }

  var ruling = own.ruling(other, steered.course, tally.is_overtaking, @settings.resolution)
  if ruling.starts_with("FAULT") and has_opened and steered.least_range_to(other, 10_000) >= mile {
    ruling = ruling.cut(':').0.replace("FAULT", "no fault") + ": turned once clear of her"
  }

  seen = own.radar(other, @settings.resolution)
  @log.push("ORDER {@turn} {name(side)} {order.course.zero_pad(3)} at {order.speed}, on {seen}")
  @log.push("RULING {@turn} {name(side)} {ruling}")

  idle_other = @start.of(side.other()).after(F64(@turn - 1) * hours_per_turn)
  off_course = F64(steered.course - @start.of(side).course).to_radians()
  if ruling.starts_with("FAULT") { tally.faults += 1 }
  if steered.least_range_to(idle_other) < mile { tally.was_clear = false }
  tally.cables_lost += (F64(own.full_speed) - F64(steered.speed) * off_course.cos()) / 2
}

fn Umpire.look_ahead(edit self, turns_played: Int) {
  for side in Side.all {
    idle_other = @start.of(side.other()).after(F64(turns_played) * hours_per_turn)
    @tallies.of(side).will_be_clear = @ships.of(side).least_range_to(idle_other, 10_000) >= mile
  }
}

fn Umpire.log_tracks(edit self, number: Int) {
  for side in Side.all {
    ship = @ships.of(side)
    (north, east) = (ship.y - @start.alpha.y, ship.x - @start.alpha.x)
    place = "{coordinate(north, "N", "S")} {coordinate(east, "E", "W")}"
    motion = "course {ship.course.zero_pad(3)}, speed {ship.speed}"
    @log.push("TRACK {number} {name(side)} {place}, {motion}")
  }
}

fn coordinate(miles: F64, positive: Str, negative: Str) -> Text {
  "~{miles.abs()} {if miles > -0.005 { positive } else { negative }}"
}

fn Umpire.send_reports(edit self) {
  for side in Side.all {
    own = @ships.of(side)
    radar = own.radar(@ships.of(side.other()), @settings.resolution)
    motion = "course {own.course.zero_pad(3)}, speed {own.speed}"
    @heard.of(side).add("TURN {@turn}: your {motion}\nRADAR {radar}\n")
    @fixes.of(side).push(own.fix_of(@ships.of(side.other()), @settings.resolution))
  }
}

// A half rounds up.
fn Tally.whole_cables_lost(self) -> Int { rounded(@cables_lost + 1e-7, 1) }

fn Umpire.will_stay_apart(self) -> Bool {
  @ships.alpha.least_range_to(@ships.bravo, 1_000_000) >= mile
}

fn Umpire.practice_result(self, is_close_quarters: Bool) -> Text {
  if is_close_quarters { return "Not passed: close quarters." }
  if @tallies.alpha.faults > 0 { return "Not passed: an order was faulted." }
  if @will_stay_apart() { return "Passed." }
  "Not passed: still heading for close quarters."
}

fn result_of(tallies: Both<Tally>, is_close_quarters: Bool, will_stay_apart: Bool) -> Text {
  for side in Side.all {
    (own, other) = (tallies.of(side), tallies.of(side.other()))
    if own.faults < other.faults { return "{name(side)} wins, with fewer faults." }
    if own.faults > other.faults or is_close_quarters { continue }
    if own.kept_clear_alone() != other.kept_clear_alone() {
      if own.kept_clear_alone() {
        return "{name(side)} wins, since only she did enough to keep clear."
      }
    } else if will_stay_apart and own.whole_cables_lost() < other.whole_cables_lost() {
      return "{name(side)} wins, with less ground lost."
    }
  }

  if is_close_quarters { return "Nobody wins." }
  if will_stay_apart { "A draw." } else { "Nobody wins: still heading for close quarters." }
}

// The lines of the replay, apart from its chart. A word such as ~1.234 stands for that number to
// two places, since either way of rounding an exact half is right.
fn Umpire.replay(self) -> List<Text> {
  var lines: List<Text> = [@ending else panic("the game hasn't ended")]
  lines.push("REPLAY Positions are in nautical miles from where Alpha began.")
  lines.extend(@log)
  for side in Side.all {
    tally = @tallies.of(side)
    was_safe = @ending != "OVER Close quarters!" and @will_stay_apart()
    did_enough = tally.kept_clear_alone() and (@script is none or side is :bravo or was_safe)
    part = if did_enough { "did" } else { "didn't do" }
    miles = (F64(tally.whole_cables_lost()) / 10).to_fixed(1)
    faults = plural(tally.faults, "fault")
    lines.push(
      "SCORE {name(side)} {faults}, {part} enough by herself to keep clear, lost {miles} nm"
    )
  }

  may_stay = @script is not none and @result != not_finished
  lines + [
    "RESULT {@result}",
    if may_stay { "READY Type again, practise, play or quit." } else { "BYE" },
  ]
}

// Checks all that a player heard, from their briefing to the end.
pub fn Umpire.check(self, side: Side, heard: Str) {
  (before_end, after) = heard.cut_text("OVER")
  expect before_end == @heard.of(side)

  lines = "OVER{after else ""}".lines().filter(line => not line.starts_with("CHART"))
  expected = @replay()
  expect lines.size == expected.size
  for index, line in lines { expect line == fitted(expected[index], line) }
}

// Takes each ~ number from `actual`, if that has it right.
fn fitted(expected: Str, actual: Str) -> Text {
  words = actual.split(' ').list()
  var fitted_words = List<Text>()
  for index, word in expected.split(' ').list() {
    is_right = word.strip_prefix("~")?.to_float() is some(exact)
      and words.get(index)?.to_float() is some(shown)
      and shown.to_fixed(2) == words[index]
      and (shown - exact).abs() <= 0.005 + 1e-9
    fitted_words.push(if is_right { words[index] } else { word })
  }

  fitted_words.join(" ")
}
