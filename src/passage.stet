// Whether the ships of a finished game kept clear of each other, which scores and results go by.
import ./game { Replay }
import ./side { Both }
import ./turn

// Whether the ships' last courses and speeds would bring them to close quarters.
pub fn ends_in_danger(replay: Replay) -> Bool {
  Both { alpha, bravo } = (replay.turns.last()?.ships_after() else replay.start)
  turn.would_come_too_close(alpha, bravo)
}

// The ships kept a mile apart, and would go on doing so.
pub spec fn is_safe_passage(replay: Replay) -> Bool {
  not ends_in_danger(replay) and every played in replay.turns { not played.is_close_quarters() }
}
