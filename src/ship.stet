// A ship, and how she answers an order.
import ./compass { Degrees }
import ./vector { Vector }

// One turn of the game is the usual interval for a radar plot.
pub const minutes_per_turn = 3

pub type Knots = Int where 0 <= it <= 99

// The most degrees that a ship's course can change in one turn.
pub type TurnRate = Int where 1 <= it <= 180

pub data Order { course: Degrees, speed: Knots }

pub data Ship { position: Vector, course: Degrees, speed: Knots, turn_rate: TurnRate }

pub fn Ship.velocity(self) -> Vector { vector.toward(@course) * F64(@speed) }

// Where she'll be after some turns, if she keeps her course and speed.
pub fn Ship.position_after(self, turns: Int) -> Vector {
  @position + @velocity() * (F64(turns) * F64(minutes_per_turn) / 60)
}

// The course that she reaches in one turn, going the shorter way round to the one that's ordered.
pub fn Ship.course_toward(self, ordered: Degrees) -> Degrees {
  // She comes as near to the ordered course as her turn rate allows.
  claim compass.angle_between(result, ordered)
    == max(compass.angle_between(@course, ordered) - @turn_rate, 0)

  compass.normalize(@course + compass.alteration(@course, ordered).clamp(-@turn_rate, @turn_rate))
}

// The ship one turn later. She takes up her new course and speed at once, and then runs straight.
pub fn Ship.moved(self, order: Order) -> Ship {
  claim compass.angle_between(@course, result.course) <= @turn_rate
  claim result.turn_rate == @turn_rate and result.speed == order.speed

  // She takes up the course that her player was told she'd reach.
  claim result.course == @course_toward(order.course)

  steered = Ship { ..self, course: @course_toward(order.course), speed: order.speed }
  Ship { ..steered, position: steered.position_after(1) }
}
