part of chance

// Facts about draws that both the table and the series rely on.

pub proof fn draws_are_counts(total: Int, size: Int) {
  require total >= 0, size >= 0
  claim if size <= total { draws(total, size) > 0 } else { draws(total, size) == 0 }
  decreases size

  if size > 0 and total > 0 { draws_are_counts(total - 1, size - 1) }
}

// If a sample holds at least `mean` of a species on average, it misses with a chance of at most
// (2 / 3)^(2 * mean).
pub proof fn miss_is_rare(mean: Int, count: Int, size: Int, total: Int) {
  require mean >= 1, count >= 1, 0 <= size <= total - count, count * size >= mean * total
  claim draws(total - count, size) * Int(3).power(2 * mean)
    <= draws(total, size) * Int(2).power(2 * mean)

  (n, half) = (2 * mean, mean * total)
  miss_shrinks(n, 2 * half, count, size, total)
  power_grows_with_base(3 * half, 2 * half + count * size, n)
  power_of_product(2, half, n)
  power_of_product(3, half, n)
  draws_are_counts(total - count, size)
  mul_monotonic((3 * half).power(n), (2 * half + count * size).power(n), draws(total - count, size))
}

// The chance of a miss is at most (base / (base + count * size))^n.
proof fn miss_shrinks(n: Int, base: Int, count: Int, size: Int, total: Int) {
  require n >= 1, count >= 1, 0 <= size <= total - count, base >= n * total
  claim draws(total - count, size) * (base + count * size).power(n)
    <= draws(total, size) * base.power(n)
  decreases size

  if size > 0 {
    high = base + count * size
    low = base + count * (size - 1)
    miss_shrinks(n, base, count, size - 1, total - 1)
    draws_are_counts(total - 1 - count, size - 1)
    one_draw_shrinks(n, low, high, count, total)
  }
}

proof fn one_draw_shrinks(n: Int, low: Int, high: Int, count: Int, total: Int) {
  require n >= 1, 1 <= count <= total, low >= n * total, high == low + count
  claim (total - count) * high.power(n) <= total * low.power(n)

  bernoulli(n, low, high)
  mul_monotonic(n * total, high, count * high.power(n))
}

// Bernoulli's inequality: (low / high)^n >= 1 - n * (1 - low / high).
proof fn bernoulli(n: Int, low: Int, high: Int) {
  require n >= 0, 0 <= low <= high
  claim high.power(n) * (high - n * (high - low)) <= low.power(n) * high
  decreases n

  if n > 0 {
    bernoulli(n - 1, low, high)
    mul_monotonic(
      high.power(n - 1) * (high - (n - 1) * (high - low)),
      low.power(n - 1) * high,
      high,
    )
  }
}
