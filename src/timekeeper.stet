// The background tasks that end a game or a wait once its time has run out.
import shared_state
import tasks
import server/listener
import ./lobby { SharedLobby }

// Runs until the server begins to stop. After that, a silent player may have been cut off.
pub fn keep_time() { _ = tasks.all(keep_order_time, keep_wait_time) }

fn keep_order_time() {
  while tasks.sleep(1s) is :woke and not listener.is_draining() {
    tasks.isolated(
      () => shared_state.change(SharedLobby, (state, tx) => state.end_overdue_games(edit tx))
    ) catch why {
      Log.line("couldn't end the overdue duels: {why}")
    }
  }
}

fn keep_wait_time() {
  var pause = 0s
  while tasks.sleep(pause) is :woke and not listener.is_draining() {
    pause = tasks.isolated(
      () => shared_state.change(SharedLobby, (state, tx) => state.end_overdue_waits(edit tx))
    ) catch why {
      Log.line("couldn't end the overdue waits: {why}")
      1s
    }
  }
}
