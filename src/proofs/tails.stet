part of series

// Why `series_from` gives the hypergeometric chance, and why its rounding errors stay small.
//
// The tail t(k) - t(k + 1) + … is t(k) times a fraction between 0 and 1, so an error in a term is
// never magnified, however large the later terms are. For k = 0 that fraction is the chance of a
// miss.

const last_term = 170  // `term_limit` is 0 by here.

// The most that t(k) can be, since each term is at most sure_mean / k times the one before. The
// odd terms are rounded up.
spec fn term_limit(k: Int) -> Int {
  claim result >= 0
  decreases k

  if k <= 0 { certain } else { (term_limit(k - 1) * sure_mean + k % 2 * (k - 1)) / k }
}

// The fraction is tail_top / tail_bottom. It's the mean of k / (k + found), where `found` is how
// many of the species a sample holds, and 0 / 0 is 1. The two terms are the outcomes of the first
// draw.
spec fn tail_top(k: Int, count: Int, size: Int, total: Int) -> Int {
  decreases size

  if size <= 0 { return 1 }
  count * k * tail_top(k + 1, count - 1, size - 1, total - 1)
    + (total - count) * (k + size) * tail_top(k, count, size - 1, total - 1)
}

spec fn tail_bottom(k: Int, size: Int, total: Int) -> Int {
  decreases size

  if size <= 0 { 1 } else { total * (k + size) * tail_bottom(k, size - 1, total - 1) }
}

// Whether `sum` is `term` times the fraction, give or take 1 for each term that may follow. It can
// only be too low if k is even, and too high if k is odd.
spec fn is_tail(sum: Int, k: Int, term: Int, count: Int, size: Int, total: Int) -> Bool {
  bottom = tail_bottom(k, size, total)
  error = last_term - k
  (low, high) = if k % 2 == 0 { (sum, sum + error) } else { (sum - error, sum) }
  low * bottom <= term * tail_top(k, count, size, total) <= high * bottom
}

// The limits rise while k is below sure_mean, and then fall.
proof fn limit_peaks(k: Int) {
  require k >= 0
  claim term_limit(k) <= term_limit(sure_mean)
  decreases (k - sure_mean).abs()

  if k < sure_mean { limit_peaks(k + 1) } else if k > sure_mean { limit_peaks(k - 1) }
}

proof fn next_term_fits(k: Int, term: Int, count: Int, size: Int, total: Int) {
  require k >= 0, 0 <= term <= term_limit(k)
  require 1 <= count <= total, 1 <= size <= total, count * size <= sure_mean * total
  claim term <= 1 << 125
  claim term * (count * size) < (1 << 125) * ((k + 1) * total)

  limit_peaks(k)
  limit_peaks(k + 1)
  prove term * sure_mean < (1 << 125) * (k + 1)
  mul_monotonic(count * size, sure_mean * total, term)
}

proof fn next_term_is_limited(k: Int, term: Int, next: Int, count: Int, size: Int, total: Int) {
  require k >= 0, 0 <= term <= term_limit(k)
  require 1 <= count <= total, 1 <= size <= total, count * size <= sure_mean * total
  require is_quotient(next, term * (count * size), (k + 1) * total, k % 2 == 0)
  claim next <= term_limit(k + 1)
  claim (count - 1) * (size - 1) <= sure_mean * (total - 1)

  prove term * (count * size) <= term * (sure_mean * total)
}

proof fn bottom_shifts(k: Int, size: Int, total: Int) {
  require size >= 1
  claim tail_bottom(k, size, total) == total * (k + 1) * tail_bottom(k + 1, size - 1, total - 1)
  decreases size

  if size > 1 { bottom_shifts(k, size - 1, total - 1) }
}

proof fn first_draw_balances(k: Int, count: Int, size: Int, total: Int) {
  require size >= 0
  claim count * tail_top(k + 1, count - 1, size, total - 1)
      + (total - count) * tail_top(k, count, size, total - 1)
    == total * tail_bottom(k, size, total - 1)
  decreases size

  if size > 0 {
    first_draw_balances(k + 1, count - 1, size - 1, total - 1)
    first_draw_balances(k, count, size - 1, total - 1)
    bottom_shifts(k, size, total - 1)

    // One outcome is above `bottom` and the other below it, by amounts that cancel in the claim.
    bottom = tail_bottom(k, size, total - 1)
    shared = size * tail_top(k + 1, count - 1, size - 1, total - 2)
    prove tail_top(k + 1, count - 1, size, total - 1) == bottom + (total - count) * shared
      and tail_top(k, count, size, total - 1) == bottom - count * shared
  }
}

// This is the step from one term to the next, without any rounding.
proof fn tail_alternates(k: Int, count: Int, size: Int, total: Int) {
  require size >= 0
  claim tail_top(k, count, size, total)
    == tail_bottom(k, size, total) - count * size * tail_top(k + 1, count - 1, size - 1, total - 1)

  if size > 0 { first_draw_balances(k, count, size - 1, total) }
}

proof fn tail_is_fraction(k: Int, count: Int, size: Int, total: Int) {
  require k >= 0, 0 <= count <= total, 0 <= size <= total
  claim 0 <= tail_top(k, count, size, total) <= tail_bottom(k, size, total)
  claim tail_bottom(k, size, total) > 0
  decreases size

  if size > 0 {
    tail_alternates(k, count, size, total)
    tail_is_fraction(k, 0, size - 1, total - 1)
    if count > 0 { tail_is_fraction(k + 1, count - 1, size - 1, total - 1) }
    if count < total { tail_is_fraction(k, count, size - 1, total - 1) }
  }
}

proof fn tail_ends(k: Int, term: Int, count: Int, size: Int, total: Int) {
  require 0 <= k <= last_term, 0 <= count <= total, 0 <= size <= total
  require term == 0 or count == 0 or size == 0
  claim is_tail(term, k, term, count, size, total)

  tail_alternates(k, count, size, total)
  tail_is_fraction(k, count, size, total)
}

proof fn tail_is_bounded(sum: Int, k: Int, term: Int, count: Int, size: Int, total: Int) {
  require 0 <= k <= last_term, term >= 0, 0 <= count <= total, 0 <= size <= total
  require is_tail(sum, k, term, count, size, total)
  claim -last_term <= sum <= term + last_term

  tail_is_fraction(k, count, size, total)
}

proof fn tail_grows(rest: Int, k: Int, term: Int, next: Int, count: Int, size: Int, total: Int) {
  require k >= 0, 1 <= count <= total, 1 <= size <= total
  require is_quotient(next, term * (count * size), (k + 1) * total, k % 2 == 0)
  require is_tail(rest, k + 1, next, count - 1, size - 1, total - 1)
  claim is_tail(term - rest, k, term, count, size, total)

  tail_alternates(k, count, size, total)
  bottom_shifts(k, size, total)
  tail_is_fraction(k + 1, count - 1, size - 1, total - 1)
  top = tail_top(k + 1, count - 1, size - 1, total - 1)
  bottom = tail_bottom(k + 1, size - 1, total - 1)
  divisor = (k + 1) * total
  error = last_term - k
  if k % 2 == 0 {
    mul_monotonic((next - 1) * divisor, term * (count * size), top)
    mul_monotonic(term * (count * size), next * divisor, top)
    mul_monotonic((rest - error) * bottom, (next - 1) * top, divisor)
    mul_monotonic(next * top, rest * bottom, divisor)
  } else {
    mul_monotonic(next * divisor, term * (count * size), top)
    mul_monotonic(term * (count * size), (next + 1) * divisor, top)
    mul_monotonic(rest * bottom, next * top, divisor)
    mul_monotonic((next + 1) * top, (rest + error) * bottom, divisor)
  }
}

proof fn first_tail_is_miss(count: Int, size: Int, total: Int) {
  require 0 <= size <= total
  claim tail_top(0, count, size, total) == draws(size, size) * draws(total - count, size)
  claim tail_bottom(0, size, total) == draws(size, size) * draws(total, size)
  claim draws(size, size) > 0 and draws(total, size) > 0
  decreases size

  if size > 0 { first_tail_is_miss(count, size - 1, total - 1) }
}

proof fn series_is_accurate(missing: Int, count: Int, size: Int, total: Int) {
  require 0 <= count <= total, 0 <= size <= total
  require is_tail(missing, 0, certain, count, size, total)
  claim is_accurate(certain - max(0, min(missing, certain)), count, size, total, last_term)

  first_tail_is_miss(count, size, total)
  tail_is_fraction(0, count, size, total)
  (misses, all) = (draws(total - count, size), draws(total, size))
  prove missing * all <= certain * misses
  prove certain * misses <= (missing + last_term) * all
}

// Why `of_appearing` may answer without the series.
proof fn shortcuts_are_accurate(count: Int, size: Int, total: Int) {
  require 0 <= count <= total, 0 <= size <= total
  claim if count == 0 { is_accurate(0, count, size, total, 0) }
  claim if size > total - count { is_accurate(certain, count, size, total, 0) }
  claim if count > 0 and count * size >= sure_mean * total {
    is_accurate(certain, count, size, total, max_chance_error)
  }

  draws_are_counts(total, size)
  if count > 0 and size <= total - count and count * size >= sure_mean * total {
    chance.miss_is_rare(sure_mean, count, size, total)
  }
}
