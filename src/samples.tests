// Ships and encounters that several modules' tests use.
import ./compass { Degrees }
import ./game { Game, Replay, TurnCount, View }
import ./radar { Resolution }
import ./ship { Knots, Order, Ship }
import ./side { Both, Side, both }
import ./vector { Vector }

pub const finest = Resolution { cables: 1, degrees: 1 }

pub fn ship_at(east: F64, north: F64, course: Degrees, speed: Knots) -> Ship {
  Ship { position: Vector { east, north }, course, speed, turn_rate: 30 }
}

// Alpha steers north and Bravo south, and together they close 1.2 miles in a turn.
pub fn head_on(miles: F64) -> Both<Ship> {
  Both { alpha: ship_at(0, 0, 0, 12), bravo: ship_at(0, miles, 180, 12) }
}

// The same encounter on another heading: all of it is turned clockwise about the origin.
pub fn rotated(ships: Both<Ship>, degrees: Degrees) -> Both<Ship> {
  both(side => {
    ship = ships.of(side)
    position = vector.toward(degrees) * ship.position.north
      + vector.toward(compass.normalize(degrees + 90)) * ship.position.east
    Ship { ..ship, position, course: compass.normalize(ship.course + degrees) }
  })
}

// Plays a duel or a practice to its end, and asks `choose` for each order that a player has to
// give.
pub fn played_out(take game: Game, choose: fn(Side, View) -> Order) -> Replay {
  loop {
    if game.replay() is some(replay) { return replay }
    side: Side = if game.has_ordered(:alpha) { :bravo } else { :alpha }
    _ = game.give_order(side, choose(side, game.view(side)))
  }
}

// A duel of 12 turns, with the same two orders in every turn.
pub fn repeating(ships: Both<Ship>, alpha: Order, bravo: Order) -> Replay {
  played_out(Game.duel(ships, 12, finest), (side, _) => Both { alpha, bravo }.of(side))
}

// A duel in which Bravo always holds, and so does Alpha in any turn that has no entry in
// `alterations`. Each entry is a turn's number and the course that she orders in it.
pub fn conned(ships: Both<Ship>, turn_count: TurnCount, alterations: [(Int, Degrees)]) -> Replay {
  played_out(Game.duel(ships, turn_count, finest), (side, view) => {
    alteration = alterations.first_where(((turn, _)) => side is :alpha and turn == view.turn)
    Order { course: alteration?.1 else view.course, speed: view.speed }
  })
}

// Two ships meet head on from six miles, and each steers one course throughout.
pub fn steering(alpha: Degrees, bravo: Degrees) -> Replay {
  repeating(head_on(6), Order { course: alpha, speed: 12 }, Order { course: bravo, speed: 12 })
}
