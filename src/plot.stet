// A radar plot, as a student would work it on paper. It's given only what they've been told.
import ./compass
import ./game { View }
import ./radar { Cables }
import ./ship
import ./vector { Vector, rounding_error }

// The closest point of approach. The minutes are counted from the latest report.
pub data Approach { range: Cables, minutes: Int }

// What a player is told when they ask how close the other ship will pass.
pub type Estimate = too_soon | not_closing | uncertain | closing(Approach)

// `previous` is none in the first turn.
pub fn estimate(previous: View?, latest: View) -> Estimate {
  // She's said not to be closing just when the radar shows the range growing.
  claim (result is :not_closing)
    == (previous is some(before) and latest.contact.range > before.contact.range)

  earlier = previous else return :too_soon

  // Rounding can hide that she's closing, but can't make a falling range read greater.
  if latest.contact.range > earlier.contact.range { return :not_closing }
  if plot_approach(earlier, latest) is some(approach) { :closing(approach) } else { :uncertain }
}

// From the reports of two turns in a row. Both ships ran straight between them, at their present
// courses and speeds, so the line through the two contacts is the one that she'll follow.
// Returns none if that line isn't closing at the latest, though rounding may hide that she is.
fn plot_approach(previous: View, latest: View) -> Approach? {
  // The plot is in cables, and is turned so that the latest contact lies due north.
  drift = compass.normalize(true_bearing(previous) - true_bearing(latest))
  before = vector.toward(drift) * F64(previous.contact.range)
  now = Vector { east: 0, north: F64(latest.contact.range) }
  run = now - before
  if run.north > -rounding_error { return none }

  turns = -now.dot(run) / run.dot(run)
  Approach {
    range: radar.round_to(vector.closest_ever(now, run), 1),
    minutes: radar.round_to(turns * F64(ship.minutes_per_turn), 1),
  }
}

fn true_bearing(view: View) -> Int { view.course + view.contact.bearing }
