// Ships and encounters that several modules' tests use.
import ./compass { Degrees }
import ./game { Game, Replay, TurnCount }
import ./radar { Resolution }
import ./ship { Knots, Order, Ship }
import ./side { Both, both }
import ./vector { Vector }

pub const finest = Resolution { cables: 1, degrees: 1 }

pub fn ship_at(east: F64, north: F64, course: Degrees, speed: Knots) -> Ship {
  Ship { position: Vector { east, north }, course, speed, turn_rate: 30 }
}

// Alpha steers north and Bravo south, and together they close 1.2 miles in a turn.
pub fn head_on(miles: F64) -> Both<Ship> {
  Both { alpha: ship_at(0, 0, 0, 12), bravo: ship_at(0, miles, 180, 12) }
}

// The same encounter on another heading: all of it is turned clockwise about the origin.
pub fn rotated(ships: Both<Ship>, degrees: Degrees) -> Both<Ship> {
  both(side => {
    ship = ships.of(side)
    position = vector.toward(degrees) * ship.position.north
      + vector.toward(compass.normalize(degrees + 90)) * ship.position.east
    Ship { ..ship, position, course: compass.normalize(ship.course + degrees) }
  })
}

// Plays a duel of 12 turns to its end, with the same two orders in every turn.
pub fn played_out(ships: Both<Ship>, alpha: Order, bravo: Order) -> Replay {
  var game = Game.duel(ships, 12, finest)
  loop {
    if game.replay() is some(replay) { return replay }
    _ = game.give_order(:alpha, alpha)
    _ = game.give_order(:bravo, bravo)
  }
}

// Plays a duel to its end. Bravo always holds, and so does Alpha in any turn that has no entry in
// `alterations`. Each entry is a turn's number and the course that she orders in it.
pub fn conned(ships: Both<Ship>, turn_count: TurnCount, alterations: [(Int, Degrees)]) -> Replay {
  var game = Game.duel(ships, turn_count, finest)
  loop {
    if game.replay() is some(replay) { return replay }
    alteration = alterations.first_where(((turn, _)) => turn == game.turn())
    course = alteration?.1 else game.view(:alpha).course
    _ = game.give_order(:alpha, Order { course, speed: ships.alpha.speed })
    _ = game.give_order(:bravo, Order { course: ships.bravo.course, speed: ships.bravo.speed })
  }
}

// Two ships meet head on from six miles, and each steers one course throughout.
pub fn steering(alpha: Degrees, bravo: Degrees) -> Replay {
  played_out(head_on(6), Order { course: alpha, speed: 12 }, Order { course: bravo, speed: 12 })
}
