// What a ship's radar shows. It's given where the target is, and never how she's moving.
import ./compass { Degrees }
import ./ship { Ship }
import ./vector { Vector, rounding_error }

// A cable is a tenth of a nautical mile.
pub type Cables = Int where 0 <= it
pub type RangeStep = Int where 1 <= it <= 10

// The beam has to fall on a step, or no ship could be reported abeam.
pub type BearingStep = Int where 1 <= it <= 90 and 90 % it == 0, "has to divide 90"

pub data Resolution { cables: RangeStep, degrees: BearingStep }

// The bearing is relative: 000 is dead ahead, and 090 is the starboard beam.
pub data Contact { range: Cables, bearing: Degrees }

pub fn observe(own: Ship, target: Vector, resolution: Resolution) -> Contact {
  claim result.range % resolution.cables == 0
  claim result.bearing % resolution.degrees == 0 and 0 <= result.bearing < 360

  offset = target - own.position
  Contact {
    range: round_to(offset.length() * 10, resolution.cables),
    // Rounding comes first, so that a bearing just short of 360 becomes 000.
    bearing: compass.normalize(round_to(offset.angle_from(own.course), resolution.degrees)),
  }
}

// The nearest multiple of `step`. An exact half rounds away from zero.
pub fn round_to(value: F64, step: Int) -> Int {
  nudged = if value < 0 { value - rounding_error } else { value + rounding_error }
  steps = (nudged / F64(step)).round().to_int() else panic("a range or bearing isn't finite")
  steps * step
}

pub fn miles(cables: Cables) -> Text { "{cables / 10}.{cables % 10}" }

pub fn Contact.text(self) -> Text {
  "range {miles(@range)} nm, bearing {compass.text(@bearing)} relative"
}
