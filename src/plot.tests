import ./compass { Degrees }
import ./game { Game }
import ./radar { Contact, Resolution }
import ./samples { ship_at }
import ./ship { Knots, Order, Ship }
import ./side { Both, Side }

fn report(course: Degrees, range: Cables, bearing: Degrees) -> View {
  View { turn: 1, course, speed: 12, full_speed: 12, contact: Contact { range, bearing } }
}

// Each contact is a range in cables and a relative bearing. The ship holds her course.
fn plotted(previous: (Cables, Degrees), latest: (Cables, Degrees)) -> Approach? {
  plot_approach(report(0, previous.0, previous.1), report(0, latest.0, latest.1))
}

test "a steady bearing with the range closing is a collision" {
  expect plotted((80, 45), (68, 45)) == Approach { range: 0, minutes: 17 }
}

test "a turn of one's own isn't taken for a change in her bearing" {
  expect plot_approach(report(350, 80, 10), report(20, 68, 340))
    == Approach { range: 0, minutes: 17 }
  expect plot_approach(report(0, 68, 0), report(30, 57, 327)) == Approach { range: 18, minutes: 14 }
}

test "a plot has no approach if the range is opening or steady" {
  expect plotted((25, 0), (each(25, 27), each(0, 1, 90, 180))) is none
}

test "a plot has no approach at or past her nearest, though the range has fallen" {
  for bearing in 0..360 {
    for drift in [60, -60, 61, 180] {
      expect plotted((40, bearing), (20, compass.normalize(bearing + drift))) is none
    }
  }

  expect plotted((40, 0), (20, 59)) == Approach { range: 20, minutes: 0 }
}

test "a half rounds up, on any bearing" {
  for bearing in 0..360 {
    // 3.4 miles at 0.4 in a minute take 8.5 minutes.
    expect plotted((46, bearing), (34, bearing)) == Approach { range: 0, minutes: 9 }
    expect plotted((10_003, bearing), (10_001, bearing)) == Approach { range: 0, minutes: 15_002 }

    // This line passes exactly 1.15 miles off.
    expect plotted((299, compass.normalize(bearing + 60)), (13, bearing))?.range == 12
  }
}

test "an estimate takes two reports, and is uncertain unless it shows her closing or opening" {
  latest = report(0, 68, 45)
  expect estimate(none, latest) == :too_soon
  expect estimate(report(0, 67, 45), latest) == :not_closing
  expect estimate(report(0, 68, 45), latest) == :uncertain
  expect estimate(report(0, 80, 45), latest) == :closing(Approach { range: 0, minutes: 17 })
}

fn view_from(own: Ship, other: Ship, resolution: Resolution) -> View {
  contact = radar.observe(own, other.position, resolution)
  View { ..report(own.course, contact.range, contact.bearing), speed: own.speed }
}

// The most miles by which rounding can have moved a contact.
fn blur(view: View, resolution: Resolution) -> F64 {
  F64(resolution.cables) / 20
    + F64(view.contact.range) / 10 * F64(resolution.degrees).to_radians() / 2
}

// In cables.
type Coordinate = Int where -120 <= it <= 120

test "whatever both ships did last turn, a plot is as near the truth as the radar allows" (
  east: Coordinate,
  north: Coordinate,
  courses: (Degrees, Degrees),
  orders: (Order, Order),
  resolution: Resolution,
) {
  own_before = ship_at(0, 0, courses.0, 12)
  other_before = ship_at(F64(east) / 10, F64(north) / 10, courses.1, 12)
  (own, other) = (own_before.moved(orders.0), other_before.moved(orders.1))
  offset = other.position - own.position
  run = other.position_after(1) - own.position_after(1) - offset

  for radar_set in [samples.finest, resolution] {
    previous = view_from(own_before, other_before, radar_set)
    latest = view_from(own, other, radar_set)
    approach = plot_approach(previous, latest)
    promised = F64(approach?.range else latest.contact.range) / 10

    // The error in a contact grows as the line through the two is drawn on.
    for minute in 0..=max(approach?.minutes else 0, 60) {
      turns = F64(minute) / 3
      range = (offset + run * turns).length()
      error = 0.05 + blur(latest, radar_set) * (1 + turns) + blur(previous, radar_set) * turns
      expect range >= promised - error
      if approach?.minutes == minute {
        half_minute = (run.length() + blur(latest, radar_set) + blur(previous, radar_set)) / 6
        expect range <= promised + error + half_minute
      }
    }
  }
}

type RangeAhead = Int where 20 <= it <= 120
type Speed = Int where 0 <= it <= 12

test "on any radar and any courses, cpa never says that a ship that's closing isn't" (
  cables: RangeAhead,
  course: Degrees,
  speeds: Both<Speed>,
  resolution: Resolution,
) {
  for heading in 0..360 by 5 {
    ships = Both {
      alpha: ship_at(0, 0, heading, speeds.alpha),
      bravo: ship_at(0, F64(cables) / 10, course, speeds.bravo),
    }

    var game = Game.duel(ships, 1, resolution)
    _ = game.give_order(:alpha, Order { course, speed: speeds.alpha })
    _ = game.give_order(:bravo, Order { course, speed: speeds.bravo })
    Both { alpha, bravo } = (game.replay() else panic("it had one turn")).turns[0].ships_after()
    is_closing = (bravo.position - alpha.position).dot(bravo.velocity() - alpha.velocity()) < 0
    for side in Side.all {
      if estimate(game.previous_view(side), game.view(side)) is :not_closing {
        expect not is_closing
      }
    }
  }
}
