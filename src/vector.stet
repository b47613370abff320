// Positions in nautical miles and velocities in knots, on a flat sea.
import ./compass { Degrees }

pub data Vector { east: F64, north: F64 }
pub Vector is vector

// Whole knots and degrees can tie exactly, as 18 knots at 60 degrees do with 9. Figures that differ
// by less than this are equal, or the arithmetic's last bit would decide.
pub const rounding_error = 1e-9

// The vector of length 1 along a course.
pub fn toward(course: Degrees) -> Vector {
  radians = F64(course).to_radians()
  Vector { east: radians.sin(), north: radians.cos() }
}

pub fn Vector.dot(self, other: Vector) -> F64 { @east * other.east + @north * other.north }

pub fn Vector.length(self) -> F64 { @dot(self).sqrt() }

// Degrees clockwise from `course`, from -180 to 180.
pub fn Vector.angle_from(self, course: Degrees) -> F64 {
  ahead = toward(course)
  starboard = Vector { east: ahead.north, north: -ahead.east }
  @dot(starboard).atan2(@dot(ahead)).to_degrees()
}

// The least length of an offset that changes steadily from `start` to `end`.
pub fn closest_approach(start: Vector, end: Vector) -> F64 {
  change = end - start
  if end.dot(change) <= 0 { end.length() } else { closest_ever(start, change) }
}

// The least length that an offset will ever have, if it goes on changing at this velocity.
pub fn closest_ever(offset: Vector, velocity: Vector) -> F64 {
  if offset.dot(velocity) >= 0 { return offset.length() }
  (offset - velocity * (offset.dot(velocity) / velocity.dot(velocity))).length()
}
