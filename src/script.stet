// The orders that the server gives for Bravo in a practice.
import ./game { TurnCount }
import ./ship { Order }

// An order that she gives in every turn from this one until the next leg begins.
pub data Leg { first_turn: TurnCount, order: Order }

pub data Script { legs: List<Leg> = [] }
  where every i in 1..legs.size { legs[i - 1].first_turn < legs[i].first_turn }

// Returns none before the first leg, when she holds.
pub fn Script.order_in(self, turn: Int) -> Order? {
  claim (result is none) == every leg in @legs { turn < leg.first_turn }
  claim every i, leg in @legs {
    is_over = @legs.get(i + 1) is some(next) and next.first_turn <= turn
    if leg.first_turn <= turn and not is_over { result == leg.order }
  }

  @legs.last_where(leg => leg.first_turn <= turn)?.order
}
