// A game from its start to its end, whether it's a duel between two players or one player's
// practice. The truth about the ships is sealed in here, and has two ways out: a player's views,
// and the `replay` once it's over.
import ./compass { Degrees }
import ./lobby { SharedLobby }
import ./radar { Contact, Resolution }
import ./script { Script }
import ./ship { Knots, Order, Ship }
import ./side { Both, Side }
import ./turn { Turn }

// A game is kept in the lobby's port, and can't be passed to any other.
sealed Hidden from host to SharedLobby.stage

pub type TurnCount = Int where 1 <= it <= 100

// In a duel, a player cons each ship. In a practice, the server cons Bravo.
pub type Mode = duel | practice

pub type Ending =
  | all_turns_played
  | close_quarters
  | left(Side)
  | out_of_time(Side)
  | both_out_of_time

// Whether this side left or ran out of time.
pub spec fn gave_up(ending: Ending, side: Side) -> Bool {
  ending == :left(side) or ending == :out_of_time(side) or ending is :both_out_of_time
}

pub type Game {
  pub readonly mode: Mode,
  pub readonly turn_count: TurnCount,
  pub readonly resolution: Resolution,
  pub readonly ending: Ending? = none,
  script: List<Hidden<Order>>,  // in a practice, Bravo's order for each turn
  start: Hidden<Both<Ship>>,
  ships: Hidden<Both<Ship>>,
  orders: Hidden<Both<Order?>>,  // for the turn in progress
  turns: List<Hidden<Turn>> = [],
}
  // Somebody always owes an order, since the second one plays the turn.
  claim unsealed(@orders).alpha is none or unsealed(@orders).bravo is none

  // In a practice, Bravo has always given her script's order for the turn in progress.
  claim @script.size == if @mode is :practice { @turn_count } else { 0 }
  claim if @script.get(@turns.size) is some(order) { unsealed(@orders).bravo == unsealed(order) }

  // The tracks are unbroken, from the start to where the ships are now.
  claim every index, played in @turns {
    identical(unsealed(played).ships_before(), ships_after(@start, @turns, index))
  }
  claim identical(unsealed(@ships), ships_after(@start, @turns, @turns.size))

  // Close quarters end a game at once, and so does its last turn.
  claim every index, played in @turns {
    if unsealed(played).is_close_quarters() {
      index == @turns.size - 1 and @ending == some(:close_quarters)
    }
  }
  claim if @ending is none { @turns.size < @turn_count }

  // A game keeps its mode, its settings and its script, and its ships keep their turn rates.
  claim every method {
    @mode == old @mode
      and @turn_count == old @turn_count
      and @resolution == old @resolution
      and identical(@script, old @script)
  }
  claim every side: Side {
    unsealed(@ships).of(side).turn_rate == unsealed(@start).of(side).turn_rate
  }

  // What has happened is never changed or lost.
  claim every method {
    identical(@start, old @start)
      and @turns.size >= (old @turns).size
      and identical(@turns[..(old @turns).size], old @turns)
  }

// The ships after the first `count` turns.
spec fn ships_after(start: Hidden<Both<Ship>>, turns: [Hidden<Turn>], count: Int) -> Both<Ship> {
  if turns.get(count - 1) is some(played) {
    unsealed(played).ships_after()
  } else {
    unsealed(start)
  }
}

// All that a player may know before the end. The courses and speeds are those of their own ship.
pub data View { turn: Int, course: Degrees, speed: Knots, full_speed: Knots, contact: Contact }

// The whole truth.
pub data Replay { mode: Mode, start: Both<Ship>, turns: List<Turn>, ending: Ending }

pub type Refusal = already_ordered | over_full_speed(Knots)

pub fn Game.duel(ships: Both<Ship>, turn_count: TurnCount, resolution: Resolution) -> Game {
  claim result.mode is :duel and result.is_at_start(ships, turn_count, resolution)

  Game(:duel, [], ships, turn_count, resolution)
}

pub fn Game.practice(
  ships: Both<Ship>,
  turn_count: TurnCount,
  resolution: Resolution,
  script: Script,
) -> Game {
  require script.legs.all(leg => leg.order.speed <= ships.bravo.speed)

  claim result.mode is :practice and result.is_at_start(ships, turn_count, resolution)
  claim every index, order in result.script {
    Ship { course, speed, .. } = ships.bravo
    unsealed(order) == (script.order_in(index + 1) else Order { course, speed })
  }

  hold = Order { course: ships.bravo.course, speed: ships.bravo.speed }
  orders = List.filled_by(turn_count, index => Hidden(script.order_in(index + 1) else hold))
  Game(:practice, orders, ships, turn_count, resolution)
}

fn Game.new(
  mode: Mode,
  take script: List<Hidden<Order>>,
  ships: Both<Ship>,
  turn_count: TurnCount,
  resolution: Resolution,
) -> Game {
  proved require script.size == if mode is :practice { turn_count } else { 0 }

  orders = opening_orders(script, 0)
  Game { mode, turn_count, resolution, script, start: Hidden(ships), ships: Hidden(ships), orders }
}

// No turn has been played. Each side has her own ship, whose speed at the start is her full speed.
spec fn Game.is_at_start(
  self,
  ships: Both<Ship>,
  turn_count: TurnCount,
  resolution: Resolution,
) -> Bool {
  identical(unsealed(@start), ships)
    and @turns.is_empty()
    and @turn_count == turn_count
    and @resolution == resolution
    and every side: Side {
      identical(@ship(side), ships.of(side)) and @full_speed(side) == ships.of(side).speed
    }
}

// For claims, in which `reveal` can't be written.
fn unsealed<T: Copy>(hidden: Hidden<T>) -> T { reveal hidden }

// The orders that have been given as a turn begins. The server never keeps a player waiting.
fn opening_orders(script: [Hidden<Order>], turns_played: Int) -> Hidden<Both<Order?>> {
  Hidden(Both<Order?> { alpha: none, bravo: script.get(turns_played).map(order => reveal order) })
}

fn Game.ship(self, side: Side) -> Ship { (reveal @ships).of(side) }

fn Game.full_speed(self, side: Side) -> Knots { (reveal @start).of(side).speed }

fn Game.last_turn(self) -> Turn? {
  claim (result is none) == @turns.is_empty()
  claim if result is some(last) { identical(last, unsealed(@turns[@turns.size - 1])) }

  @turns.last().map(played => reveal played)
}

// The number of the turn in progress.
pub fn Game.turn(self) -> Int { @turns.size + 1 }

pub fn Game.view(self, side: Side) -> View {
  spec ships = unsealed(@ships)
  claim result.course == ships.of(side).course and result.speed == ships.of(side).speed
  claim result.full_speed == unsealed(@start).of(side).speed and result.turn == @turns.size + 1
  claim result.contact
    == radar.observe(ships.of(side), ships.of(side.other()).position, @resolution)

  own = @ship(side)
  target = @ship(side.other()).position
  View {
    turn: @turn(),
    course: own.course,
    speed: own.speed,
    full_speed: @full_speed(side),
    contact: radar.observe(own, target, @resolution),
  }
}

// The view that a player had in the turn before this one. It's none in the first.
pub fn Game.previous_view(self, side: Side) -> View? {
  claim (result is none) == (@turn() == 1)

  move = (try @last_turn()).moves.of(side)
  View {
    turn: @turn() - 1,
    course: move.before.course,
    speed: move.before.speed,
    full_speed: @full_speed(side),
    contact: move.seen,
  }
}

// If a player's own ship and her rounded radar contact are the same in two games, so is their view,
// whatever the other ship is doing, has done or has been ordered to do.
pub proof fn view_shows_only_the_radar(a: Game, b: Game, side: Side) {
  require identical(a.ship(side), b.ship(side)), a.full_speed(side) == b.full_speed(side)
  require a.turns.size == b.turns.size
  require radar.observe(a.ship(side), a.ship(side.other()).position, a.resolution)
    == radar.observe(b.ship(side), b.ship(side.other()).position, b.resolution)

  claim a.view(side) == b.view(side)
}

// For claims: all of a game that isn't hidden from one player, apart from their radar. That the
// other has given an order isn't hidden, since the turn waits for it.
pub data Known {
  ship: Ship,
  full_speed: Knots,
  pending: Order?,
  other_has_ordered: Bool,
  mode: Mode,
  turn: Int,
  turn_count: TurnCount,
}

pub spec fn Game.known_to(self, side: Side) -> Known {
  Known {
    ship: unsealed(@ships).of(side),
    full_speed: unsealed(@start).of(side).speed,
    pending: unsealed(@orders).of(side),
    other_has_ordered: unsealed(@orders).of(side.other()) is not none,
    mode: @mode,
    turn: @turn(),
    turn_count: @turn_count,
  }
}

pub fn Game.replay(self) -> Replay? {
  claim (result is none) == (@ending is none)

  // However the game ended, the replay has its start and every turn that was played.
  claim if result is some(whole) {
    whole.ending == @ending
      and whole.mode == @mode
      and identical(whole.start, unsealed(@start))
      and whole.turns.size == @turns.size
      and every index, played in @turns { identical(whole.turns[index], unsealed(played)) }
  }

  ending = try @ending
  turns = @turns.map(played => reveal played)
  Replay { mode: @mode, start: reveal @start, turns, ending }
}

pub fn Game.has_ordered(self, side: Side) -> Bool { (reveal @orders).of(side) is not none }

// Takes a player's order, and plays the turn once both ships have one. Returns the course that
// their ship reaches in this turn.
pub fn Game.give_order(edit self, side: Side, order: Order) -> Degrees fails Refusal {
  require @ending is none

  // The answer depends on nothing but the player's own ship and orders.
  claim fails == ((old self).has_ordered(side) or order.speed > (old self).full_speed(side))
  claim if succeeds { result == (old self).ship(side).course_toward(order.course) }
  claim if fails :already_ordered { (old self).has_ordered(side) }
  claim if fails :over_full_speed(knots) {
    knots == (old self).full_speed(side) and not (old self).has_ordered(side)
  }

  claim if fails { identical(self, old self) }

  // The first order of a turn is kept, and the second plays the turn with both.
  spec pending = unsealed(old @orders).of(side.other())
  claim if succeeds and pending is none {
    unsealed(@orders).of(side) == order and identical(self, Game { ..old self, orders: @orders })
  }

  claim if succeeds and pending is some(other) {
    orders = if side is :alpha {
      Both { alpha: order, bravo: other }
    } else {
      Both { alpha: other, bravo: order }
    }

    @turns.size == (old @turns).size + 1
      and identical(
        unsealed(@turns[@turns.size - 1]),
        turn.play(unsealed(old @ships), (old self).last_turn(), orders, @resolution),
      )
      and not @has_ordered(:alpha)
      and @has_ordered(:bravo) == (@mode is :practice and @turns.size < @turn_count)
  }

  // A player's previous view is just the one that they had until the turn was played.
  claim every each: Side {
    was_played = @turn() != (old self).turn()
    @previous_view(each)
      == if was_played { some((old self).view(each)) } else { (old self).previous_view(each) }
  }

  // An order ends the game only at close quarters, or in its last turn.
  claim if @ending is some(ending) {
    if unsealed(@turns[@turns.size - 1]).is_close_quarters() {
      ending is :close_quarters
    } else {
      ending is :all_turns_played and @turns.size == @turn_count
    }
  }

  // No order turns either ship by more than her turn rate.
  claim every each: Side {
    compass.angle_between((old self).ship(each).course, @ship(each).course)
      <= (old self).ship(each).turn_rate
  }

  full_speed = @full_speed(side)
  if @has_ordered(side) { fail Refusal.already_ordered }
  if order.speed > full_speed { fail Refusal.over_full_speed(full_speed) }

  course = @ship(side).course_toward(order.course)
  var orders = reveal @orders
  orders.of(side) = order
  if orders is Both { alpha: some(alpha), bravo: some(bravo) } {
    @play_turn(Both { alpha, bravo })
  } else {
    @orders = Hidden(orders)
  }

  course
}

// Gives an order in two games that differ only in what's hidden from `side`. If it's the other
// player's order, it may differ too. The games still look alike afterward, but for the radar, so no
// secret reaches a player through their own ship. Nothing calls this.
pub fn an_order_reveals_nothing(
  edit a: Game,
  edit b: Game,
  side: Side,
  giver: Side,
  order_in_a: Order,
  order_in_b: Order,
) -> ProofOnly<Bool> fails nothing {
  require a.ending is none, b.ending is none

  claim result

  spec looked_alike = identical(a.known_to(side), b.known_to(side))
    and (giver != side or order_in_a == order_in_b)
    and (side is :alpha or a.mode is :duel)  // No player cons Bravo in a practice.
  is_accepted_in_a = a.accepts(giver, order_in_a)
  is_accepted_in_b = b.accepts(giver, order_in_b)

  // Whether the other player has given an order isn't hidden.
  if giver != side and is_accepted_in_a != is_accepted_in_b { return proof_only(true) }
  proof_only(if looked_alike { identical(a.known_to(side), b.known_to(side)) })
}

fn Game.accepts(edit self, side: Side, order: Order) -> Bool {
  require @ending is none

  _ = @give_order(side, order) catch _ { return false }
  true
}

pub fn Game.leave(edit self, side: Side) {
  require @ending is none

  claim identical(self, Game { ..old self, ending: :left(side) })

  @ending = :left(side)
}

// Ends the game against whoever still owes an order.
pub fn Game.call_time(edit self) {
  require @ending is none

  // Whoever owes an order is blamed, and nobody else. Nothing but the ending changes.
  claim @ending is some(:out_of_time(_) | :both_out_of_time)
  claim every side: Side {
    (@ending == some(:out_of_time(side)) or @ending == some(:both_out_of_time))
      == not @has_ordered(side)
  }

  claim identical(self, Game { ..old self, ending: @ending })

  @ending = if @has_ordered(:alpha) {
    :out_of_time(:bravo)
  } else if @has_ordered(:bravo) {
    :out_of_time(:alpha)
  } else {
    :both_out_of_time
  }
}

fn Game.play_turn(edit self, orders: Both<Order>) {
  require @ending is none

  played = turn.play(reveal @ships, @last_turn(), orders, @resolution)
  @ships = Hidden(played.ships_after())
  @turns.push(Hidden(played))
  @orders = opening_orders(@script, @turns.size)
  if played.is_close_quarters() {
    @ending = :close_quarters
  } else if @turns.size == @turn_count {
    @ending = :all_turns_played
  }
}
