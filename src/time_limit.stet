// How long a piece waits. While a player is connected, it waits for the notes of the current beat.
// While none is, it waits for one of them to come back.

// A group that has paused, perhaps to restart its router, has at least this long to come back.
const paused_return_time = 10m

pub type TimeLimit {
  pub readonly restarted_at: MonotonicTime,  // when the current beat last got its full time
  pub readonly last_left_at: MonotonicTime,  // when a player last quit or was cut off
  pub readonly is_paused: Bool = false,
}

pub fn new(now: MonotonicTime) -> TimeLimit { TimeLimit { restarted_at: now, last_left_at: now } }

pub fn TimeLimit.is_up(
  self,
  now: MonotonicTime,
  turn_time: Duration,
  has_connected_player: Bool,
) -> Bool {
  if has_connected_player { return not @is_paused and now - @restarted_at >= turn_time }

  // Only a connected player can resume, so a pause that has none would hold the room for good.
  return_time = if @is_paused { max(turn_time, paused_return_time) } else { turn_time }
  now - @last_left_at >= return_time
}

// A beat gets its full time when it's called, at a resume, and when the first of a group is back.
pub fn TimeLimit.restart(edit self, now: MonotonicTime) { @restarted_at = now }

pub fn TimeLimit.note_departure(edit self, now: MonotonicTime) { @last_left_at = now }

pub fn TimeLimit.pause(edit self) { @is_paused = true }

pub fn TimeLimit.resume(edit self, now: MonotonicTime) {
  @is_paused = false
  @restart(now)
}
