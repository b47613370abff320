// Sets two ships on courses that lead to close quarters unless somebody acts.
import random { Rng }
import ./compass
import ./ship { Ship, TurnRate }
import ./side { Both }
import ./vector

// `angle` is how far the second ship's course is to starboard of the first's. Each pair is a range.
table Kind   | angle: (Int, Int) | first_speed: (Int, Int) | second_speed: (Int, Int) {
  head_on    | (170, 190)        | (10, 16)                | (10, 16)
  crossing   | (50, 130)         | (10, 16)                | (10, 16)
  overtaking | (-15, 15)         | (17, 20)                | (7, 9)
}

pub fn draw(edit rng: Rng, turn_rate: TurnRate) -> Both<Ship> {
  claim result.alpha.turn_rate == turn_rate and result.bravo.turn_rate == turn_rate

  kind = Kind.all[rng.below(Kind.all.size)]
  course = rng.below(360)
  turns_to_meet = rng.between(6, 9)
  first = approaching(edit rng, course, kind.first_speed, turns_to_meet, turn_rate)
  second_course = course + rng.between(kind.angle.0, kind.angle.1)
  second = approaching(edit rng, second_course, kind.second_speed, turns_to_meet, turn_rate)
  if rng.chance(0.5) {
    Both { alpha: first, bravo: second }
  } else {
    Both { alpha: second, bravo: first }
  }
}

// A ship that will be near the origin after some turns. If both were to meet exactly there, a
// player could work out the other's course and speed from the first radar report.
fn approaching(
  edit rng: Rng,
  course: Int,
  speeds: (Int, Int),
  turns: Int,
  turn_rate: TurnRate,
) -> Ship {
  arrived = Ship {
    position: vector.toward(rng.below(360)) * (rng.float() * 0.25),
    course: compass.normalize(course),
    speed: rng.between(speeds.0, speeds.1),
    turn_rate,
  }

  Ship { ..arrived, position: arrived.position_after(-turns) }
}
