// How scenes measure and spend the simulated time.
import server/scenarios { wait }

// The simulated network takes a few milliseconds, and not always the same.
pub const transit = 10ms
const read_lag = 100ms  // A read ends this long after its last line.

// Waits until `time` has passed since `since`.
pub fn wait_until(time: Duration, since: MonotonicTime) { wait(time - (Clock.monotonic() - since)) }

// A time just before the server sent the news that has just been read.
pub fn news_sent_at() -> MonotonicTime { Clock.monotonic() - read_lag - transit }

// Whether the read that has just ended was told of a time-out in the second after `limit` ran out.
// `since` must be no later than when the server began to count.
pub fn ran_out_after(limit: Duration, since: MonotonicTime) -> Bool {
  limit <= Clock.monotonic() - read_lag - since <= limit + 1s + transit
}
