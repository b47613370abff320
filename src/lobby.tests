import tasks
import ./compass { Degrees }
import ./radar { Contact, Resolution }
import ./samples
import ./ship { Ship, TurnRate }

// A model of a ship, written from the spec and NOTES.md. It calls none of the game's arithmetic.
data Model { x: F64, y: F64, course: Int, speed: Int, full_speed: Int }

fn model_of(ship: Ship) -> Model {
  Model {
    x: ship.position.east,
    y: ship.position.north,
    course: ship.course,
    speed: ship.speed,
    full_speed: ship.speed,
  }
}

fn Model.after(self, hours: F64) -> Model {
  run = F64(@speed) * hours
  angle = F64(@course).to_radians()
  Model { ..self, x: @x + run * angle.sin(), y: @y + run * angle.cos() }
}

fn Model.range_to(self, other: Model) -> F64 { (other.x - @x).hypot(other.y - @y) }

fn Model.bearing_to(self, other: Model) -> F64 {
  var bearing = (other.x - @x).atan2(other.y - @y).to_degrees() - F64(@course)
  while bearing < 0 { bearing += 360 }
  bearing
}

fn rounded(value: F64, step: Int) -> Int {
  ((value / F64(step)).round().to_int() else panic("not finite")) * step
}

fn Model.report(self, other: Model, number: Int, resolution: Resolution) -> Text {
  miles = F64(rounded(@range_to(other) * 10, resolution.cables)) / 10
  bearing = rounded(@bearing_to(other), resolution.degrees) % 360
  """
    TURN {number}: your course {@course.zero_pad(3)}, speed {@speed}
    RADAR range {miles.to_fixed(1)} nm, bearing {bearing.zero_pad(3)} relative

    """
}

// Turns a degree at a time.
fn Model.steered(self, course: Int, speed: Int, turn_rate: Int) -> Model {
  step = if (course - @course + 360) % 360 <= 180 { 1 } else { 359 }
  var reached = @course
  for _ in 0..turn_rate {
    if reached != course { reached = (reached + step) % 360 }
  }

  Model { ..self, course: reached, speed }
}

// The start of the ruling on a turn to `course`.
fn Model.ruling(self, other: Model, course: Int, resolution: Resolution) -> Text {
  bearing = rounded(@bearing_to(other), resolution.degrees) % 360
  clockwise = (course - @course + 360) % 360
  is_fault = if bearing < 90 or bearing > 270 {
    is_closing = @after(1e-7).range_to(other.after(1e-7)) < @range_to(other)
    is_overtaking = 112.5 < other.bearing_to(self) < 247.5 and @speed > other.speed and is_closing
    clockwise > 180 and not is_overtaking
  } else {
    (bearing < 180 and 0 < clockwise <= 180) or (bearing > 180 and clockwise > 180)
  }

  grounds = match bearing {
    90 | 270 => "(ii), target abeam"
    91..=269 => "(ii), target abaft the beam"
    else => "(i), target forward of the beam"
  }

  "{if is_fault { "FAULT" } else { "no fault" }} under Rule 19(d){grounds}"
}

fn come_within_a_mile(ships: Both<Model>) -> Bool {
  for step in 0..=2000 {
    hours = F64(step) / 2000 * 3 / 60
    if ships.alpha.after(hours).range_to(ships.bravo.after(hours)) < 1 { return true }
  }

  false
}

// `hold` is as likely as an order, so that many duels get to close quarters.
type Choice = hold | order(course: Degrees, speed: u8)

test "every word that a player hears before the end, and every ruling, is the model's" (
  seed: u32,
  turn_rate: TurnRate,
  resolution: Resolution,
  choices: [Both<Choice>; 12],
) {
  settings = Settings { turn_count: 12, turn_rate, resolution, order_time: 1m }
  var lobby = Lobby { settings, games: Table() }, tx = Tx.for_test(), rng = random.new(seed)
  alpha = lobby.join(edit tx, "", 0)
  expect lobby.take_outbox(alpha).text == messages.waiting
  ids = Both { alpha, bravo: lobby.join(edit tx, "", seed) }

  // The briefing is the same for any course and any contact.
  start = encounter.draw(edit rng, turn_rate)
  var ships = both(side => model_of(start.of(side))), rulings = List<Text>()
  var expected = both(side => {
    contact = Contact { range: 0, bearing: 0 }
    messages.start(
      side,
      View { turn: 1, course: 0, speed: 0, full_speed: start.of(side).speed, contact },
      settings,
    )
  })

  var ending = "OVER The fog lifts.\n"
  for index, choice in choices {
    var steered = copy ships
    for side in Side.all {
      (own, other) = (ships.of(side), ships.of(side.other()))
      expected.of(side).add(own.report(other, index + 1, resolution))
      (course, speed) = match choice.of(side) {
        :hold => (own.course, own.speed)
        :order(course, speed) => (Int(course), Int(speed) % (own.full_speed + 1))
      }

      lobby.give_order(
        edit tx,
        ids.of(side),
        if choice.of(side) is :hold { none } else { Order { course, speed } },
      )
      steered.of(side) = own.steered(course, speed, turn_rate)
      reached = steered.of(side).course
      note = if reached == course { "" } else { " (she can't turn further in one turn)" }
      expected.of(side).add("ORDERED course {reached.zero_pad(3)}, speed {speed}{note}\n")
      rulings.push("RULING {index + 1} {side.title} {own.ruling(other, reached, resolution)}")
    }

    if come_within_a_mile(steered) {
      ending = "OVER Close quarters!\n"
      break
    }

    ships = both(side => steered.of(side).after(3.0 / 60))
  }

  for side in Side.all {
    heard = lobby.take_outbox(ids.of(side)).text
    (before_end, replay) = heard.cut_text(ending)
    expect before_end == expected.of(side)
    ruling_lines = (replay else "").lines().filter(line => line.starts_with("RULING"))
    expect ruling_lines.map(line => copy line.cut(':').0) == rulings
  }
}

type Seat = Int where 0 <= it < 5

type Step =
  | join(Seat, has_code: Bool)
  | hold(Seat)
  | quit(Seat)
  | hang_up(Seat)
  | half_the_time_passes

test "whatever players do, each duel ends once, and nothing is left when all have gone" (
  steps: List<Step>,
) {
  settings = Settings { turn_count: 2, turn_rate: 30, resolution: samples.finest, order_time: 1m }
  var lobby = Lobby { settings, games: Table() }, tx = Tx.for_test(), seated = Map<Seat, PlayerId>()
  for step in steps {
    match step {
      :join(seat, has_code) => if not seated.has(seat) {
        seated[seat] = lobby.join(edit tx, if has_code { "desk" } else { "" }, seat)
      }
      :hold(seat) => if seated.get(seat) is some(id) { lobby.give_order(edit tx, id, none) }
      :quit(seat) => if seated.get(seat) is some(id) { lobby.quit(edit tx, id) }
      :hang_up(seat) => if seated.swap_remove(seat) is some(id) { lobby.leave(edit tx, id) }
      :half_the_time_passes => {
        _ = tasks.sleep(30s)
        lobby.end_overdue_games(edit tx)
      }
    }

    expect lobby.players.count((_, player) => player.status is :playing(_, _))
      == 2 * lobby.games.size()
  }

  for _, id in seated {
    lobby.quit(edit tx, id)
    heard = lobby.take_outbox(id).text
    expect heard.count("RESULT") == heard.count("START You con")
    expect heard.count("BYE") == 1 and heard.ends_with("BYE\n")
    lobby.leave(edit tx, id)
  }

  expect lobby.players.is_empty() and lobby.waiting.is_empty() and lobby.games.is_empty()
}
