// The whole room hears each join, return and pause, so without a limit, anyone could flood a player
// out of it. A resume needs no limit, since each has to follow a pause.
import rate_limit

const limit = rate_limit.BucketLimit { n: 10, per: 1s, burst: 20 }

pub type Throttle { bucket: rate_limit.Bucket }

pub fn new(now: MonotonicTime) -> Throttle {
  Throttle { bucket: rate_limit.Bucket.full(limit, now) }
}

// Returns false if there have just been too many.
pub fn Throttle.try_take(edit self, now: MonotonicTime) -> Bool {
  claim result == (old self).has_any_left(now)

  @bucket.try_take(limit, now) is :allowed
}

pub spec fn Throttle.has_any_left(self, now: MonotonicTime) -> Bool {
  @bucket.remaining(limit, now) > 0
}
