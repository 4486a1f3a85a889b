// Moves on the beats that have waited too long for a player.
import shared_state
import tasks
import ./state { Shared }

pub const tick = 1s

pub fn run(turn_time: Duration) {
  while tasks.sleep(tick) is :woke {
    now = Clock.monotonic()
    for room_name in shared_state.read(Shared, state => state.overdue_rooms(now, turn_time)) {
      // A bug in one room mustn't end the server.
      tasks.isolated(() => {
        shared_state.change(
          Shared,
          (state, tx) => state.enforce_turn_time(edit tx, room_name, turn_time),
        )
      }) catch why {
        Log.line("couldn't move on the beat in room {room_name}: {why}")
      }
    }
  }
}
