// One turn of a duel, as the umpire sees it: both orders are judged, and both ships move.
import ./compass
import ./radar { Contact, Resolution }
import ./rules { Ruling }
import ./ship { Order, Ship }
import ./side { Both, Side }
import ./vector

// Ships that come nearer than this many nautical miles are at close quarters.
pub const close_quarters = 1.0

// `seen` is the radar report that the order was given on.
pub data Move { before: Ship, seen: Contact, order: Order, ruling: Ruling, after: Ship }

// `closest` is the least distance between the ships at any time in the turn.
pub data Turn { moves: Both<Move>, closest: F64 }

pub spec fn Turn.ships_before(self) -> Both<Ship> {
  Both { alpha: @moves.alpha.before, bravo: @moves.bravo.before }
}

pub fn Turn.ships_after(self) -> Both<Ship> {
  Both { alpha: @moves.alpha.after, bravo: @moves.bravo.after }
}

pub fn Turn.is_close_quarters(self) -> Bool { @closest < close_quarters }

pub fn play(ships: Both<Ship>, orders: Both<Order>, resolution: Resolution) -> Turn {
  // Each ship carries out her own order, and is judged from her own bridge.
  claim every side: Side {
    move = result.moves.of(side)
    (own, other) = (ships.of(side), ships.of(side.other()))
    identical(move.before, own)
      and move.order == orders.of(side)
      and identical(move.after, own.moved(move.order))
      and move.seen == radar.observe(own, other.position, resolution)
      and move.ruling == rules.judge(
        move.seen.bearing,
        compass.alteration(own.course, move.after.course),
        rules.is_overtaking(own, other),
      )
  }

  alpha = make_move(ships.alpha, ships.bravo, orders.alpha, resolution)
  bravo = make_move(ships.bravo, ships.alpha, orders.bravo, resolution)
  closest = vector.closest_approach(
    bravo.before.position - alpha.before.position,
    bravo.after.position - alpha.after.position,
  )
  Turn { moves: Both { alpha, bravo }, closest }
}

// The order is judged by the bearing that the radar showed, since the player knew no better.
fn make_move(own: Ship, other: Ship, order: Order, resolution: Resolution) -> Move {
  // The ruling is on the turn that she really made, and on the bearing that her radar showed.
  claim result.ruling == rules.judge(
    radar.observe(own, other.position, resolution).bearing,
    compass.alteration(own.course, result.after.course),
    rules.is_overtaking(own, other),
  )

  // An order to keep her course, or to turn to starboard for a ship ahead, is never a fault.
  claim if order.course == own.course { not result.ruling.is_fault() }
  claim if compass.angle_between(result.seen.bearing, 0) < 90
      and (order.course - own.course).floor_mod(360) <= 180 {
    not result.ruling.is_fault()
  }

  seen = radar.observe(own, other.position, resolution)
  after = own.moved(order)
  alteration = compass.alteration(own.course, after.course)
  ruling = rules.judge(seen.bearing, alteration, rules.is_overtaking(own, other))
  Move { before: own, seen, order, ruling, after }
}
