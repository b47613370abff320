import random
import ./encounter
import ./samples { conned, finest, head_on, ship_at }
import ./script { Leg }

fn Game.steer(edit self, alpha: Degrees, bravo: Degrees) {
  _ = @give_order(:alpha, Order { course: alpha, speed: 12 })
  _ = @give_order(:bravo, Order { course: bravo, speed: 12 })
}

test "nothing moves until both players have ordered" {
  var game = Game.duel(head_on(6), 12, finest)
  first = View {
    turn: 1,
    course: 0,
    speed: 12,
    full_speed: 12,
    contact: Contact { range: 60, bearing: 0 },
  }

  expect game.view(:alpha) == first

  expect game.give_order(:bravo, Order { course: 180, speed: 12 }) == 180
  expect game.view(:alpha) == first

  expect game.give_order(:alpha, Order { course: 90, speed: 0 }) == 30
  expect game.view(:alpha) == View {
    turn: 2,
    course: 30,
    speed: 0,
    full_speed: 12,
    contact: Contact { range: 54, bearing: 330 },
  }
}

test "an order is final, and can't be for more than full speed" {
  var game = Game.duel(head_on(6), 12, finest)
  expect game.give_order(:alpha, Order { course: 0, speed: 13 }) fails :over_full_speed(12)
  expect game.give_order(:alpha, Order { course: 0, speed: 5 }) == 0
  expect game.give_order(:alpha, Order { course: 0, speed: 6 }) fails :already_ordered

  _ = game.give_order(:bravo, Order { course: 180, speed: 12 })
  expect game.view(:alpha).speed == 5
  expect game.give_order(:alpha, Order { course: 0, speed: 12 }) == 0
}

test "close quarters end the duel, even in its last turn" {
  var game = Game.duel(head_on(4), each(3, 12), finest)
  for _ in 0..3 {
    expect game.replay() is none
    game.steer(0, 180)
  }

  expect game.ending == some(:close_quarters)
  expect game.replay()?.turns.size == 3
}

test "two turns to starboard see both ships through to the last turn" {
  var game = Game.duel(head_on(6), 12, finest)
  for _ in 0..12 { game.steer(30, 210) }
  expect game.ending == some(:all_turns_played)
}

test "an order that was never carried out isn't in the replay" {
  var game = Game.duel(head_on(6), 12, finest)
  _ = game.give_order(:alpha, Order { course: 330, speed: 12 })
  game.leave(:bravo)
  expect game.replay()
    == Replay { mode: :duel, start: head_on(6), turns: [], ending: :left(:bravo) }
}

test "a refusal gives a player's own full speed, and not the other ship's" {
  var game = Game.duel(Both { alpha: ship_at(0, 0, 0, 18), bravo: ship_at(0, 4, 0, 8) }, 12, finest)
  expect game.give_order(:alpha, Order { course: 0, speed: 19 }) fails :over_full_speed(18)
  expect game.give_order(:bravo, Order { course: 0, speed: 9 }) fails :over_full_speed(8)
}

test "a duel that ends early blames the right player, and keeps the turns that were played" {
  (guilty, has_left) = (each(Side.all), each(true, false))
  var game = Game.duel(head_on(6), 12, finest)
  for _ in 0..3 { game.steer(30, 150) }
  _ = game.give_order(guilty.other(), Order { course: 0, speed: 12 })
  if has_left { game.leave(guilty) } else { game.call_time() }

  expect game.ending == some(if has_left { :left(guilty) } else { :out_of_time(guilty) })
  expect game.replay()?.turns.size == 3
}

type TurnBack = Int where 2 <= it <= 24

test "a turn is excused only if no close quarters follow, and always once she's safely past" (
  seed: u32,
  hauled_out: Degrees,
  turn_back: TurnBack,
  course: Degrees,
) {
  var rng = random.new(seed)
  replay = conned(encounter.draw(edit rng, 90), 100, [(1, hauled_out), (turn_back, course)])
  move = replay.turns.get(turn_back - 1)?.moves.alpha else return
  ranges = replay.turns.map(played => played.moves.alpha.seen.range)
  has_opened = ranges[..turn_back].any(range => range < move.seen.range)

  if move.ruling.text().ends_with("turned once clear of her") {
    expect has_opened and replay.ending == :all_turns_played
  }

  // Ships that are still closing at the end might yet have met.
  if has_opened and replay.ending == :all_turns_played and ranges[99] > ranges[98] {
    expect not move.ruling.is_fault()
  }
}

type Veer = Int where -30 <= it <= 30

test "whatever an overtaking ship does, she stays so until she has drawn ahead" (
  is_to_port: Bool,
  steps: [(Veer, u8); 12],
) {
  ships = Both {
    alpha: ship_at(0, 0, 0, 18),
    bravo: ship_at(if is_to_port { -2 } else { 2 }, 3, 0, 8),
  }

  var game = Game.duel(ships, 12, finest)
  for (veer, slowing) in steps {
    if game.ending is not none { break }
    course = compass.normalize(game.view(:alpha).course + veer)
    _ = game.give_order(:alpha, Order { course, speed: 18 - Int(slowing) % 19 })
    _ = game.give_order(:bravo, Order { course: 0, speed: 8 })
  }

  for played in (game.replay() else panic("it had twelve turns")).turns {
    Both { alpha, bravo } = played.moves
    if alpha.before.position.north > bravo.before.position.north + 1e-9 { return }
    is_port_turn = compass.alteration(alpha.before.course, alpha.after.course) < 0
    if is_port_turn and alpha.ruling.bearing_class is :forward {
      expect alpha.ruling.finding == :to_port_overtaking
    }
  }
}

test "in a practice each order plays a turn, and Bravo holds until her script says otherwise" {
  (haul, slow) = (Order { course: 250, speed: 12 }, Order { course: 250, speed: 3 })
  legs: List<Leg> = [Leg { first_turn: 2, order: haul }, Leg { first_turn: 5, order: slow }]
  var game = Game.practice(head_on(20), 6, finest, Script { legs })
  for turn in 1..=6 {
    expect game.turn() == turn
    _ = game.give_order(:alpha, Order { course: 0, speed: 12 })
  }

  moves = (game.replay() else panic("it had six turns")).turns.map(played => played.moves.bravo)
  expect moves.map(move => move.order)
    == [Order { course: 180, speed: 12 }, haul, haul, haul, slow, slow]
  expect moves.map(move => move.after.course) == [180, 210, 240, 250, 250, 250]
}

test "in a practice only Alpha can run out of time" {
  var game = Game.practice(head_on(6), 12, finest, Script {})
  for _ in 0..each(0, 2) { _ = game.give_order(:alpha, Order { course: 0, speed: 12 }) }
  game.call_time()
  expect game.ending == some(:out_of_time(:alpha))
}
