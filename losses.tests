import random

test "the cheapest stop is the one that a fresh look finds, after any changes" (seed: u32) {
  var rng = random.new(seed), losses = Losses.new([3, 0, 2])
  var expected = List.filled(4, nothing)
  for _ in 0..50 {
    changed = rng.below(4)
    change = Score { total_seconds: rng.below(4) - 1, beyond_target: rng.below(3) - 1 }
    losses.add(changed, change)
    expected[changed] = expected[changed].plus(change)

    room = rng.below(5) - 2
    fitting = [0, 2, 3].filter(stop => expected[stop].beyond_target <= room)
    expect losses.cheapest(room) == fitting.min_by(stop => expected[stop].total_seconds)
  }
}
