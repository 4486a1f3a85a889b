const two_or_five = Targets { first: 2, second: 5 }

// Before the gong, each player in a meeting earns one point at any pace.
expect points([5, 5], two_or_five, is_gong: false, pace: :fast) == 2
expect points([5, 1, 5], two_or_five, is_gong: false, pace: :slow) == 2

// One player isn't a meeting, and nor is a group that misses the targets or splits between them.
expect points([5], two_or_five, is_gong: false, pace: :slow) == 0
expect points([3, 3, 3], two_or_five, is_gong: true, pace: :slow) == 0
expect points([2, 5, 1], two_or_five, is_gong: true, pace: :slow) == 0

// Only the larger group counts.
expect meeting([2, 5, 5, 2, 5], two_or_five) == Meeting { note: 5, size: 3 }
expect meeting([5, 5, 2, 2], two_or_five) == Meeting { note: 2, size: 2 }

test "the pace sets the stakes of the gong" {
  expect Pace.all.map(pace => points([2, 2, 2], two_or_five, is_gong: true, pace: pace))
    == [15, 12, 9]
  expect Pace.all.map(pace => points([2, 5, 2], two_or_five, is_gong: true, pace: pace))
    == [0, 2, 4]
}
