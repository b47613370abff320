// What the command line sets for every wait and every game.
import ./game { TurnCount }
import ./radar { Resolution }
import ./ship { TurnRate }

pub data Settings {
  turn_count: TurnCount,
  turn_rate: TurnRate,
  resolution: Resolution,
  order_time: Duration,
  wait_time: Duration,
}
