import ./samples
import ./ship { Knots }
import ./vector { Vector }

test "a ruling names its clause and its bearing class" {
  expect judge(0, -10, false).text()
    == "FAULT under Rule 19(d)(i), target forward of the beam: turned to port"
  expect judge(271, -10, true).text()
    == "no fault under Rule 19(d)(i), target forward of the beam: turned to port while overtaking"
  expect judge(89, 10, false).text()
    == "no fault under Rule 19(d)(i), target forward of the beam: turned to starboard"
  expect judge(90, 10, false).text()
    == "FAULT under Rule 19(d)(ii), target abeam: turned toward her"
  expect judge(270, 10, false).text()
    == "no fault under Rule 19(d)(ii), target abeam: turned away from her"
  expect judge(269, -1, false).text()
    == "FAULT under Rule 19(d)(ii), target abaft the beam: turned toward her"
  expect judge(91, 0, false).text()
    == "no fault under Rule 19(d)(ii), target abaft the beam: held course"
  expect judge(180, each(-10, 10), false).text()
    == "no fault under Rule 19(d)(ii), target abaft the beam: turned with her dead astern"
}

test "overtaking doesn't excuse a turn toward a ship abeam" {
  expect judge(270, -10, true).is_fault()
}

// The other ship is steering north at 8 knots, and sees ours two miles off at `bearing`.
fn overtakes_from(bearing: Degrees, course: Degrees, speed: Knots) -> Bool {
  other = Ship { position: Vector { east: 0, north: 0 }, course: 0, speed: 8, turn_rate: 30 }
  starts_overtaking(Ship { ..other, position: vector.toward(bearing) * 2, course, speed }, other)
}

test "a ship overtakes from more than 22.5 degrees abaft the beam" {
  expect overtakes_from(each(113, 180, 247), 0, 16)
  expect not overtakes_from(112, 330, 16)
  expect not overtakes_from(248, 30, 16)
  expect not overtakes_from(0, 180, 16)
}

test "a ship that isn't coming up isn't overtaking" {
  expect not overtakes_from(180, 0, 8)
  expect not overtakes_from(180, 90, 16)  // faster, but falling behind
  expect not overtakes_from(115, 295, 7)  // closing, but too slow to catch her
  expect not overtakes_from(120, 60, 16)  // exactly keeping pace, as the range opens
  expect not overtakes_from(240, 300, 16)
}

type OnTheQuarter = Int where 113 <= it <= 247

test "a ship abaft the other is overtaking if she would pass her, or is faster and closing" (
  bearing: OnTheQuarter,
  other_course: Degrees,
  course: Degrees,
  speeds: (Knots, Knots),
) {
  other = samples.ship_at(0, 0, other_course, speeds.0)
  offset = vector.toward(compass.normalize(other_course + bearing)) * 2
  own = samples.ship_at(offset.east, offset.north, course, speeds.1)

  much_later = own.position_after(100_000_000) - other.position_after(100_000_000)
  would_pass = much_later.dot(vector.toward(other_course)) > 0
  range_before = (own.position_after(-1) - other.position_after(-1)).length()
  range_after = (own.position_after(1) - other.position_after(1)).length()
  is_closing = range_after < range_before - 1e-9
  expect starts_overtaking(own, other) == (would_pass or (own.speed > other.speed and is_closing))
}

// The other ship is making 8 knots on `heading`. Ours is two miles off, and her `bearing` and
// `course` are relative to that heading.
fn is_past_at(heading: Degrees, bearing: Degrees, course: Degrees, speed: Knots) -> Bool {
  Vector { east, north } = vector.toward(compass.normalize(heading + bearing)) * 2
  own = samples.ship_at(east, north, compass.normalize(heading + course), speed)
  is_past_and_clear(own, samples.ship_at(0, 0, heading, 8))
}

test "a ship is past and clear only forward of the other's beam, with the range opening" {
  heading = each(0..360)
  expect is_past_at(heading, 89, 0, 16) and is_past_at(heading, 271, 0, 16)
  expect not is_past_at(heading, 90, 30, 16)  // opening, but exactly abeam
  expect not is_past_at(heading, 270, 330, 16)
  expect not is_past_at(heading, 45, 0, 8)   // ahead, but keeping station
  expect not is_past_at(heading, 0, 60, 16)  // ahead, with the range exactly steady
  expect not is_past_at(heading, 45, 0, 7)   // ahead, but dropping back
}

test "a ship exactly 22.5 degrees abaft the beam isn't overtaking, on any heading" {
  for heading in 0..360 {
    // Two equal legs, on 090 and on 135 from the other's bow, end on 112.5.
    Vector { east, north } = vector.toward(compass.normalize(heading + 90))
      + vector.toward(compass.normalize(heading + 135))
    own = samples.ship_at(east, north, heading, 16)
    expect not starts_overtaking(own, samples.ship_at(0, 0, heading, 8))
  }
}
