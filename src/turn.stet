// One turn of a game, as the umpire sees it: both orders are judged, and both ships move.
import ./compass
import ./radar { Cables, Contact, Resolution }
import ./rules { Ruling }
import ./ship { Order, Ship }
import ./side { Both, Side }
import ./vector

// Ships that come nearer than this many nautical miles are at close quarters.
pub const close_quarters = 1.0

// Exactly a mile is clear.
pub fn is_too_close(miles: F64) -> Bool { miles + vector.rounding_error < close_quarters }

// Whether two ships would ever come to close quarters, if both kept their course and speed.
pub fn would_come_too_close(own: Ship, other: Ship) -> Bool {
  offset = other.position - own.position
  is_too_close(vector.closest_ever(offset, other.velocity() - own.velocity()))
}

pub data Move {
  before: Ship,
  seen: Contact,        // the radar report that the order was given on
  least_range: Cables,  // of that report and all her earlier ones
  is_overtaking: Bool,  // when she gave the order
  order: Order,
  ruling: Ruling,
  after: Ship,
}

// `closest` is the least distance between the ships at any time in the turn.
pub data Turn { moves: Both<Move>, closest: F64 }

pub spec fn Turn.ships_before(self) -> Both<Ship> {
  Both { alpha: @moves.alpha.before, bravo: @moves.bravo.before }
}

pub fn Turn.ships_after(self) -> Both<Ship> {
  Both { alpha: @moves.alpha.after, bravo: @moves.bravo.after }
}

pub fn Turn.is_close_quarters(self) -> Bool { is_too_close(@closest) }

// `previous` is the turn before this one, or none at the start of a game.
pub fn play(
  ships: Both<Ship>,
  previous: Turn?,
  orders: Both<Order>,
  resolution: Resolution,
) -> Turn {
  // Each ship carries out her own order, and is judged from her own bridge.
  claim every side: Side {
    move = result.moves.of(side)
    (own, other) = (ships.of(side), ships.of(side.other()))
    identical(move.before, own)
      and move.order == orders.of(side)
      and identical(move.after, own.moved(move.order))
      and move.seen == radar.observe(own, other.position, resolution)
      and move.is_judged_rightly(other, previous?.moves.of(side))
  }

  // The least range is carried on from turn to turn.
  claim every side: Side {
    move = result.moves.of(side)
    earlier = previous?.moves.of(side).least_range else move.seen.range
    move.least_range == min(earlier, move.seen.range)
  }

  // A ship that was overtaking, whatever she ordered, stays so until she's past and clear.
  claim every side: Side {
    (own, other) = (ships.of(side), ships.of(side.other()))
    was_overtaking = previous is some(last) and last.moves.of(side).is_overtaking
    stays_so = was_overtaking and not rules.is_past_and_clear(own, other)
    result.moves.of(side).is_overtaking == (stays_so or rules.starts_overtaking(own, other))
  }

  alpha = make_move(ships.alpha, ships.bravo, previous?.moves.alpha, orders.alpha, resolution)
  bravo = make_move(ships.bravo, ships.alpha, previous?.moves.bravo, orders.bravo, resolution)
  closest = vector.closest_approach(
    bravo.before.position - alpha.before.position,
    bravo.after.position - alpha.after.position,
  )
  Turn { moves: Both { alpha, bravo }, closest }
}

// The ruling is on the turn that she really made, and on the bearing that her radar showed. A fault
// is excused if her radar has shown a lesser range and her new course keeps clear, and only then.
spec fn Move.is_judged_rightly(self, other: Ship, previous: Move?) -> Bool {
  by_rule_19 =
    rules.judge(@seen.bearing, compass.alteration(@before.course, @after.course), @is_overtaking)

  has_opened = previous is some(last) and @seen.range > last.least_range
  is_excused = by_rule_19.is_fault() and has_opened and keeps_clear(@before, @after, other)
  @ruling == if is_excused { Ruling { ..by_rule_19, finding: :once_clear } } else { by_rule_19 }
}

// The order is judged by the bearing that the radar showed, since the player knew no better.
fn make_move(
  own: Ship,
  other: Ship,
  previous: Move?,
  order: Order,
  resolution: Resolution,
) -> Move {
  claim result.seen == radar.observe(own, other.position, resolution)
  claim identical(result.before, own) and result.is_judged_rightly(other, previous)

  // An order to keep her course, or to turn to starboard for a ship ahead, is never a fault.
  claim if order.course == own.course { not result.ruling.is_fault() }
  claim if compass.angle_between(result.seen.bearing, 0) < 90
      and (order.course - own.course).floor_mod(360) <= 180 {
    not result.ruling.is_fault()
  }

  // Nothing in her past makes a fault of a turn that this moment alone would allow.
  spec turned = compass.alteration(own.course, result.after.course)
  claim if result.ruling.is_fault() {
    rules.judge(result.seen.bearing, turned, rules.starts_overtaking(own, other)).is_fault()
  }

  seen = radar.observe(own, other.position, resolution)
  least_range = min(seen.range, previous?.least_range else seen.range)
  was_overtaking = previous?.is_overtaking else false
  is_overtaking = rules.starts_overtaking(own, other)
    or (was_overtaking and not rules.is_past_and_clear(own, other))

  after = own.moved(order)
  alteration = compass.alteration(own.course, after.course)
  var ruling = rules.judge(seen.bearing, alteration, is_overtaking)
  if seen.range > least_range and keeps_clear(own, after, other) { ruling = ruling.once_clear() }
  Move { before: own, seen, least_range, is_overtaking, order, ruling, after }
}

// Whether the course and speed that a ship takes up in a move would keep her out of close quarters
// for good, if the other held on.
fn keeps_clear(before: Ship, after: Ship, other: Ship) -> Bool {
  not would_come_too_close(Ship { ..after, position: before.position }, other)
}
