// The chance that a sample from the pool misses `count` individuals, worked out one draw at a time.
// It's in units of 10^-24, so that its own rounding doesn't show.
fn exact_miss(count: Int, size: Int, pool: Int) -> i128 {
  var misses = Integer.from_int(certain).mul_int(1_000_000), all = Integer.from_int(1)
  for drawn in 0..size {
    misses = misses.mul_int(pool - count - drawn)
    all = all.mul_int(pool - drawn)
  }

  misses.div_rounded(all, :floor)?.to_i128() else panic("a chance is at most 1")
}

// Each of the two series is cut short by at most 1, and rounded by less than 1.
fn matches_pairs(counts: [Count], size: Count, total: Count) -> Bool {
  for at, shift in shifts(counts, size, total) {
    var exact: i128 = 0
    for other in counts[..at] {
      exact += exact_miss(other, size, total - counts[at]) - exact_miss(other, size, total)
    }

    if ((shift.to_i128() else return false) * 1_000_000 - exact).abs() > 4_000_000 { return false }
  }

  true
}

expect shifts([], 2, 5).is_empty()

// One draw from four misses a singleton 3 times in 4, but only once in 2 if it misses a pair.
expect shifts([1, 2], 1, 4).map(shift => shift.to_int()) == [0, -certain / 4]

test "every small case matches the sum over pairs" {
  for total in 3..=14 {
    for a in 1..=total / 3 {
      for b in a..=(total - a) / 2 {
        for c in b..=total - a - b {
          for size in 1..=total - c { expect matches_pairs([a, b, c], size, total) }
        }
      }
    }
  }
}

test "so do large counts, up to those that a sample almost never misses" {
  total = each(1_000_000, Int.max_value())
  size = each(100, 500)
  counts: List<Count> = [1, 2, 7, 20, 41].map(mean => total / size * mean)
  expect matches_pairs([1, 1, 300] + counts, size, total)
}
