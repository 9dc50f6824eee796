part of series_variance

// Why one series serves for many species, and why it can stop where it does.

spec fn are_sums(numerators: [Integer], counts: [Count], size: Int) -> Bool {
  every k in 0..numerators.size {
    numerators[k].value() == counts.sum(count => term_top(k, count, size))
  }
}

spec fn is_enough(k: Int, largest: Int, size: Int, pool: Int, species: Int) -> Bool {
  k == size or certain * species * term_top(k, largest, size).abs() <= term_bottom(k, pool)
}

// The series as far as its kth term is series_top / term_bottom.
spec fn series_top(numerators: [Integer], k: Int, pool: Int) -> Int {
  decreases k

  numerator = numerators.get(k)?.value() else 0
  if k <= 0 {
    numerator
  } else {
    series_top(numerators, k - 1, pool) * k * (pool - k + 1) + numerator
  }
}

spec fn is_rounded_series(mean: Int, numerators: [Integer], k: Int, pool: Int) -> Bool {
  bottom = term_bottom(k, pool)
  mean * bottom <= certain * series_top(numerators, k, pool) < (mean + 1) * bottom
}

proof fn series_adds_up(numerators: [Integer], k: Int, counts: [Count], size: Int, pool: Int) {
  require 0 <= k < numerators.size, are_sums(numerators, counts, size)
  claim series_top(numerators, k, pool) == counts.sum(count => sum_top(k, count, size, pool))
  decreases k

  if k > 0 { series_adds_up(numerators, k - 1, counts, size, pool) }
  sums_take_a_term(k, counts, size, pool)
}

proof fn sums_take_a_term(k: Int, counts: [Count], size: Int, pool: Int) {
  require k >= 0
  claim counts.sum(count => sum_top(k, count, size, pool))
    == counts.sum(count => sum_top(k - 1, count, size, pool)) * k * (pool - k + 1)
      + counts.sum(count => term_top(k, count, size))

  if not counts.is_empty() { sums_take_a_term(k, counts[..counts.size - 1], size, pool) }
}

proof fn gaps_add_up(k: Int, counts: [Count], largest: Int, size: Int, pool: Int) {
  spec all = draws(pool, size)
  spec gap = counts.sum(count => sum_top(k, count, size, pool)) * all
    - term_bottom(k, pool) * misses_of(counts, size, pool)

  require 0 <= k <= size <= pool, every count in counts { count <= largest and count <= pool }

  claim gap.abs() <= counts.size * term_top(k, largest, size).abs() * all
  claim if k == size or counts.all(count => count <= k) { gap == 0 }

  decreases counts.size

  if counts.last() is some(last) {
    gaps_add_up(k, counts[..counts.size - 1], largest, size, pool)
    series.partial_sum_is_close(k, last, size, pool)
    series.terms_grow_with_count(k, last, largest, size)
    chance.draws_are_counts(pool, size)
    mul_monotonic(term_top(k, last, size).abs(), term_top(k, largest, size).abs(), all)
  }
}

proof fn mean_is_close(
  mean: Int,
  numerators: [Integer],
  k: Int,
  counts: [Count],
  largest: Int,
  size: Int,
  pool: Int,
) {
  spec all = draws(pool, size)

  require 0 <= k < numerators.size, k <= size <= pool
  require every count in counts { count <= largest and count <= pool }
  require are_sums(numerators, counts, size), is_rounded_series(mean, numerators, k, pool)
  require is_enough(k, largest, size, pool, counts.size) or counts.all(count => count <= k)

  claim (mean - 2) * all <= certain * misses_of(counts, size, pool) <= (mean + 2) * all

  series_adds_up(numerators, k, counts, size, pool)
  gaps_add_up(k, counts, largest, size, pool)
  chance.draws_are_counts(pool, size)
  series.bottoms_grow_with_total(k, pool, pool)
  (top, bottom) = (series_top(numerators, k, pool), term_bottom(k, pool))
  exact = misses_of(counts, size, pool)
  prove certain * (top * all - bottom * exact).abs() <= bottom * all
  mul_monotonic(mean * bottom, certain * top, all)
  mul_monotonic(certain * top, (mean + 1) * bottom, all)
  prove (mean - 2) * all * bottom <= certain * exact * bottom <= (mean + 2) * all * bottom
}

proof fn shift_is_close(
  if_missed: Int,
  overall: Int,
  numerators: [Integer],
  k: Int,
  counts: [Count],
  at: Int,
  size: Int,
  total: Int,
) {
  require 0 <= at < counts.size, counts.is_sorted(), counts.sum() <= total
  require 0 <= k < numerators.size, k <= size <= total - counts[counts.size - 1]
  require are_sums(numerators, counts[..at], size)
  require is_rounded_series(if_missed, numerators, k, total - counts[at])
  require is_rounded_series(overall, numerators, k, total)
  require k == counts[at]
    or is_enough(k, counts[counts.size - 1], size, total - counts[counts.size - 1], counts.size)
  claim is_shift(if_missed - overall, counts[..at], counts[at], size, total)

  (earlier, count, largest) = (counts[..at], counts[at], counts[counts.size - 1])
  prove every other in earlier { other <= count and other <= total - count }
  series.bottoms_grow_with_total(k, total - largest, total - count)
  series.bottoms_grow_with_total(k, total - largest, total)
  mean_is_close(if_missed, numerators, k, earlier, largest, size, total - count)
  mean_is_close(overall, numerators, k, earlier, largest, size, total)
  (all, missing) = (draws(total, size), draws(total - count, size))
  both = certain * misses_of(earlier, size, total - count)
  alone = certain * misses_of(earlier, size, total)
  mul_monotonic((if_missed - 2) * missing, both, all)
  mul_monotonic(both, (if_missed + 2) * missing, all)
  mul_monotonic((overall - 2) * all, alone, missing)
  mul_monotonic(alone, (overall + 2) * all, missing)
}
