import ./game { Game }
import ./radar { Resolution }
import ./samples { ship_at }
import ./side { Both }

type Offing = Int where 20 <= it <= 120
type Pace = Int where 0 <= it <= 12

test "on any radar and any courses, cpa never says that a ship that's closing isn't" (
  cables: Offing,
  course: Degrees,
  speeds: Both<Pace>,
  resolution: Resolution,
) {
  for heading in 0..360 by 5 {
    ships = Both {
      alpha: ship_at(0, 0, heading, speeds.alpha),
      bravo: ship_at(0, F64(cables) / 10, course, speeds.bravo),
    }

    var game = Game.duel(ships, 1, resolution)
    _ = game.give_order(:alpha, Order { course, speed: speeds.alpha })
    _ = game.give_order(:bravo, Order { course, speed: speeds.bravo })
    Both { alpha, bravo } = (game.replay() else panic("it had one turn")).turns[0].ships_after()
    is_closing = (bravo.position - alpha.position).dot(bravo.velocity() - alpha.velocity()) < 0
    for side in Side.all {
      if cpa(game.previous_view(side), game.view(side)) == "CPA not closing\n" {
        expect not is_closing
      }
    }
  }
}
