// Courses and bearings in whole degrees, and the turns between them.

// Degrees clockwise, from north for a course and from the bow for a relative bearing.
pub type Degrees = Int where 0 <= it < 360

// A change of course in degrees: positive to starboard, and negative to port.
pub type Alteration = Int where -180 < it <= 180

pub fn normalize(degrees: Int) -> Degrees { degrees.floor_mod(360) }

// The shorter way round. An exact reversal goes to starboard.
pub fn alteration(from: Degrees, to: Degrees) -> Alteration {
  claim (from + result).floor_mod(360) == to

  clockwise = normalize(to - from)
  if clockwise <= 180 { clockwise } else { clockwise - 360 }
}

// How far apart two courses are, without regard to the side.
pub spec fn angle_between(a: Int, b: Int) -> Int { min((a - b).abs(), 360 - (a - b).abs()) }

// Three figures, as at sea.
pub fn text(degrees: Degrees) -> Text { degrees.zero_pad(3) }

expect normalize(-1) == 359
expect normalize(360) == 0
expect alteration(350, 10) == 20
expect alteration(10, 350) == -20
expect alteration(270, 90) == 180
expect text(5) == "005"
