// A radar plot, as a student would work it on paper. It's given only what they've been told.
import ./compass
import ./game { View }
import ./radar { Cables }
import ./ship
import ./vector { Vector, rounding_error }

// The closest point of approach. The minutes are counted from the latest report.
pub data Approach { range: Cables, minutes: Int }

// From the reports of two turns in a row. Both ships ran straight between them, at their present
// courses and speeds, so the line through the two contacts is the one that she'll follow.
// Returns none if that line isn't closing at the latest, though rounding may hide that she is.
pub fn closest_approach(previous: View, latest: View) -> Approach? {
  // The plot is in cables, and is turned so that the latest contact lies due north.
  drift = compass.normalize(true_bearing(previous) - true_bearing(latest))
  before = vector.toward(drift) * F64(previous.contact.range)
  now = Vector { east: 0, north: F64(latest.contact.range) }
  run = now - before
  if run.north > -rounding_error { return none }

  turns = -now.dot(run) / run.dot(run)
  Approach {
    range: radar.round_to(vector.closest_ever(now, run), 1),
    minutes: radar.round_to(turns * F64(ship.minutes_per_turn), 1),
  }
}

fn true_bearing(view: View) -> Int { view.course + view.contact.bearing }
