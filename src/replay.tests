import random
import ./compass { Degrees }
import ./encounter
import ./game { Game, TurnCount }
import ./samples { conned, finest, head_on, played_out, repeating, rotated, ship_at }
import ./script { Leg, Script }
import ./ship { Knots, Order, TurnRate }

test "the replay has both tracks and every ruling" {
  replay = repeating(head_on(2.5), Order { course: 30, speed: 12 }, Order { course: 90, speed: 10 })
  expect text(replay) == """
    OVER Close quarters!
    REPLAY Positions are in nautical miles from where Alpha began.
    TRACK 0 Alpha 0.00 N 0.00 E, course 000, speed 12
    TRACK 0 Bravo 2.50 N 0.00 E, course 180, speed 12
    ORDER 1 Alpha 030 at 12, on range 2.5 nm, bearing 000 relative
    RULING 1 Alpha no fault under Rule 19(d)(i), target forward of the beam: turned to starboard
    ORDER 1 Bravo 090 at 10, on range 2.5 nm, bearing 000 relative
    RULING 1 Bravo FAULT under Rule 19(d)(i), target forward of the beam: turned to port
    TRACK 1 Alpha 0.52 N 0.30 E, course 030, speed 12
    TRACK 1 Bravo 2.07 N 0.25 E, course 150, speed 10
    CLOSEST 1 1.54 nm
    ORDER 2 Alpha 030 at 12, on range 1.5 nm, bearing 328 relative
    RULING 2 Alpha no fault under Rule 19(d)(i), target forward of the beam: held course
    ORDER 2 Bravo 090 at 10, on range 1.5 nm, bearing 028 relative
    RULING 2 Bravo FAULT under Rule 19(d)(i), target forward of the beam: turned to port
    TRACK 2 Alpha 1.04 N 0.60 E, course 030, speed 12
    TRACK 2 Bravo 1.82 N 0.68 E, course 120, speed 10
    CLOSEST 2 0.78 nm
    CHART +--------+
    CHART | B.     |
    CHART |  ..    |
    CHART |   b... |
    CHART |      b |
    CHART |        |
    CHART |        |
    CHART |     .a |
    CHART |    ..  |
    CHART |   a.   |
    CHART |  ..    |
    CHART | A.     |
    CHART +--------+
    CHART A and B are the starts, a and b each turn's end, and * is both.
    CHART North is up. A row is 0.25 nm, and a column half that.
    SCORE Alpha 0 faults, didn't do enough by herself to keep clear, lost 0.2 nm
    SCORE Bravo 2 faults, didn't do enough by herself to keep clear, lost 0.5 nm
    RESULT Alpha wins, with fewer faults.

    """
}

expect position_text(Vector { east: -1.236, north: -0.001 }) == "0.00 N 1.24 W"
expect position_text(Vector { east: 0, north: -3 }) == "3.00 S 0.00 E"
expect distance_text(0.9999) == "0.99"

test "the replay's chart has each ship's whole track" {
  replay = repeating(head_on(6), Order { course: 60, speed: 12 }, Order { course: 200, speed: 7 })
  expect replay.turns.size == 12

  var tracks = Both<List<Vector>> {
    alpha: [replay.start.alpha.position],
    bravo: [replay.start.bravo.position],
  }

  for played in replay.turns {
    tracks.alpha.push(played.moves.alpha.after.position)
    tracks.bravo.push(played.moves.bravo.after.position)
  }

  drawn = text(replay).lines().filter_map(line => line.strip_prefix("CHART "))
  expect drawn.join("\n") == chart.draw(tracks).join("\n")
}

// Alpha's radar shows 2.3, 2.0 and 2.3 nm as they pass.
fn port_to_port() -> Both<Ship> {
  Both { alpha: ship_at(0, 0, 0, 12), bravo: ship_at(-2, 1.2, 180, 12) }
}

test "a turn toward a ship is no fault once clear of her" {
  lines = text(conned(port_to_port(), 12, [(3, 330)])).lines()
  expect lines.has("ORDER 3 Alpha 330 at 12, on range 2.3 nm, bearing 239 relative")
  expect lines.has(
    "RULING 3 Alpha no fault under Rule 19(d)(ii), target abaft the beam: turned once clear of her"
  )
  expect lines.any(line => line.starts_with("SCORE Alpha 0 faults,"))
}

test "a ship isn't clear while the range is the least that her radar has shown" {
  lines = text(conned(port_to_port(), 12, [(2, 330)])).lines()
  expect lines.has("RULING 2 Alpha FAULT under Rule 19(d)(ii), target abeam: turned toward her")
}

test "a ship that is clear may resume her course, but not turn to pass within a mile" {
  ships = Both { alpha: ship_at(0, 0, 30, 12), bravo: ship_at(-1.5, 0.1, 0, 12) }
  lines = text(conned(ships, 12, [(2, 0), (3, 330)])).lines()
  expect lines.has("ORDER 2 Alpha 000 at 12, on range 1.8 nm, bearing 246 relative")
  expect lines.has(
    "RULING 2 Alpha no fault under Rule 19(d)(ii), target abaft the beam: turned once clear of her"
  )
  expect lines.has("ORDER 3 Alpha 330 at 12, on range 1.8 nm, bearing 276 relative")
  expect lines.has(
    "RULING 3 Alpha FAULT under Rule 19(d)(i), target forward of the beam: turned to port"
  )
}

// Alpha is abeam of Bravo in turn 7, and past her from turn 8.
fn overtaking(turn_rate: TurnRate) -> Both<Ship> {
  Both { alpha: Ship { ..ship_at(0, 0, 0, 18), turn_rate }, bravo: ship_at(-1.5, 3, 0, 8) }
}

test "a ship is still overtaking as she draws near the other's beam" {
  lines = text(conned(overtaking(30), 12, [(6, 350)])).lines()
  expect lines.has("ORDER 6 Alpha 350 at 18, on range 1.6 nm, bearing 288 relative")
  expect lines.has(
    "RULING 6 Alpha no fault under Rule 19(d)(i), target forward of the beam: turned to port while overtaking"
  )
}

test "a ship that is past and clear is no longer overtaking" {
  lines = text(conned(overtaking(180), 14, [(12, 180), (13, 170)])).lines()
  expect lines.has("ORDER 13 Alpha 170 at 18, on range 1.9 nm, bearing 051 relative")
  expect lines.has(
    "RULING 13 Alpha no fault under Rule 19(d)(i), target forward of the beam: turned once clear of her"
  )
}

test "ships that pass exactly a mile apart are clear on any heading, and nearer ones aren't" {
  (east, ending, closest, part) = each(
    (1.0, "The fog lifts.", "1.00", "did"),
    (0.999_999, "Close quarters!", "0.99", "didn't do"),
  )

  ships = Both { alpha: ship_at(0, 0, 0, 10), bravo: ship_at(east, 1.7, 180, 10) }
  for heading in 0..360 {
    lines = text(conned(rotated(ships, heading), 3, [])).lines()
    expect lines[0] == "OVER {ending}" and lines.has("CLOSEST 2 {closest} nm")

    // After one turn they have yet to pass, so her part is judged by looking ahead.
    score = "SCORE Alpha 0 faults, {part} enough by herself to keep clear, lost 0.0 nm"
    expect lines.has(score) and text(conned(rotated(ships, heading), 1, [])).lines().has(score)
  }
}

// A duel in which each order is a course and a speed, and a ship holds once hers run out.
fn fought(
  ships: Both<Ship>,
  turn_count: TurnCount,
  orders: Both<List<(Degrees, Knots)>>,
) -> Replay {
  played_out(Game.duel(ships, turn_count, finest), (side, view) => {
    (course, speed) = orders.of(side).get(view.turn - 1) else (view.course, view.speed)
    Order { course, speed }
  })
}

const still_in_danger = "RESULT Nobody wins: still heading for close quarters.\n"

test "a ship that holds on at a stopped one doesn't win on ground lost" {
  heard = text(fought(head_on(9), 12, Both { alpha: [(0, 0)], bravo: [] }))
  expect heard.starts_with("OVER The fog lifts.\n") and heard.contains("CLOSEST 12 1.80 nm\n")
  expect heard.ends_with(still_in_danger)
}

test "ships on a collision course don't draw, though one may win with fewer faults" {
  expect text(conned(head_on(9), 3, [])).ends_with(still_in_danger)
  expect text(conned(head_on(9), 3, [(1, 359)]))
    .ends_with("RESULT Bravo wins, with fewer faults.\n")
}

test "the only ship that did enough wins even in danger, and neither does if both did" {
  var ships = Both { alpha: ship_at(0, 0, 0, 12), bravo: ship_at(0, 0, 90, 12) }
  ships.bravo.position = vector.toward(315) * 6
  expect text(fought(ships, 2, Both { alpha: [(0, 8)], bravo: [(90, 10)] }))
    .ends_with("RESULT Alpha wins, since only she did enough to keep clear.\n")

  heard = text(fought(ships, 2, Both { alpha: [(0, 0)], bravo: [(120, 12), (135, 12)] }))
  expect heard.count("0 faults, did enough") == 2 and heard.ends_with(still_in_danger)
}

test "ships that will pass exactly a mile apart draw, on any heading" {
  var ships = Both { alpha: ship_at(0, 0, 0, 10), bravo: ship_at(0, 0, 180, 10) }
  ships.bravo.position = vector.toward(30) * 2
  for heading in 0..360 {
    expect text(conned(rotated(ships, heading), 1, [])).ends_with("RESULT A draw.\n")
  }
}

// Whether the ships came to close quarters, or do if they then hold on for five hours.
fn ever_meet(replay: Replay) -> Bool {
  ships = replay.turns.last()?.ships_after() else replay.start
  replay.ending is :close_quarters or conned(ships, 100, []).ending is :close_quarters
}

type TurnNumber = Int where 1 <= it <= 12
type StarboardVeer = Int where 0 <= it <= 30

// A turn to starboard, which is seldom a fault, and some of her speed.
data Action { veer: StarboardVeer, speed: u8 }

fn Action.by(self, ship: Ship) -> (Degrees, Knots) {
  (compass.normalize(ship.course + @veer), Int(@speed) % (ship.speed + 1))
}

test "ships that draw, or are parted by the ground that they lost, would never have met" (
  seed: u32,
  turn_count: TurnNumber,
  actions: Both<Action?>,
) {
  var rng = random.new(seed)
  ships = encounter.draw(edit rng, 30)
  orders = both(side => [actions.of(side)].filter_map(action => action?.by(ships.of(side))))
  replay = fought(ships, turn_count, orders)
  if ["A draw.\n", "with less ground lost.\n"].any(result => text(replay).ends_with(result)) {
    expect not ever_meet(replay)
  }
}

type PassingDistance = Int where 11 <= it <= 30

test "whatever Bravo does, a student who is told that they did enough would never have met her" (
  cables_to_port: PassingDistance,
  action: Action?,
  bravo_turn: TurnNumber,
  last_turn: TurnNumber,
  is_silent: Bool,
) {
  // They'd pass clear if neither acted.
  ships = Both {
    alpha: ship_at(0, 0, 0, 12),
    bravo: ship_at(F64(-cables_to_port) / 10, 8, 180, 12),
  }

  (course, speed) = action?.by(ships.alpha) else (0, 12)
  for bravo_course in 0..360 by 30 {
    leg = Leg { first_turn: bravo_turn, order: Order { course: bravo_course, speed: 12 } }
    var game = Game.practice(ships, 10, finest, Script { legs: [leg] })
    while game.ending is none {
      if game.turn() <= last_turn {
        _ = game.give_order(:alpha, Order { course, speed })
      } else if is_silent {
        game.call_time()
      } else {
        game.leave(:alpha)
      }
    }

    replay = game.replay() else panic("the loop ended without it")
    if text(replay).contains("SCORE Alpha 0 faults, did enough") { expect not ever_meet(replay) }
  }
}
