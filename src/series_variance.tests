import ./exact

// The exact chances are in units of 10^-24, so that their own rounding doesn't show.
const scale = i128(certain) * 1_000_000

// Each of the two series is cut short by at most 1, and rounded by less than 1.
fn matches_pairs(counts: [Count], size: Count, total: Count) -> Bool {
  for at, shift in shifts(counts, size, total) {
    var expected: i128 = 0
    for other in counts[..at] {
      expected += exact.miss(other, size, total - counts[at], scale)
        - exact.miss(other, size, total, scale)
    }

    found = shift.to_i128() else return false
    if (found * 1_000_000 - expected).abs() > 4_000_000 { return false }
  }

  true
}

expect shifts([], 2, 5).is_empty()

// One draw from four misses a singleton 3 times in 4, but only once in 2 if it misses a pair.
expect shifts([1, 2], 1, 4).map(shift => shift.to_int()) == [0, -certain / 4]

test "every small case matches the sum over pairs" {
  for total in 3..=14 {
    for a in 1..=total / 3 {
      for b in a..=(total - a) / 2 {
        for c in b..=total - a - b {
          for size in 1..=total - c { expect matches_pairs([a, b, c], size, total) }
        }
      }
    }
  }
}

test "large counts match the sum over pairs, up to those that a sample almost never misses" {
  total = each(1_000_000, Int.max_value())
  size = each(100, 500)
  counts: List<Count> = [1, 2, 7, 20, 41].map(mean => total / size * mean)
  expect matches_pairs([1, 1, 300] + counts, size, total)
}
