part of miss_table

// Why the means that a table gives make a variance that's as near as the series'.

proof fn variance_by_moments(counts: [Count], size: Int, total: Int) {
  spec missed = misses_of(counts, size, total)

  require counts.sum() <= total, 0 <= size <= total

  claim exact_variance(counts, size, total)
    == (missed + pairs_missed(counts, size, total)) * draws(total, size) - missed * missed
  claim 0 <= missed <= counts.size * draws(total, size)

  decreases counts.size

  if counts.last() is some(last) {
    earlier = counts[..counts.size - 1]
    variance_by_moments(earlier, size, total)
    variance.covariances_are_bounded(last, earlier, size, total)
    variance.miss_is_share(last, size, total)
  }
}

// The square of a mean that's exactly missed / all.
proof fn square_is_near(mean: Int, missed: Int, species: Int, all: Int) {
  spec error = max_miss_error

  require mean >= 0, species >= 0, all > 0, missed <= species * all
  require mean * all <= unit * missed <= (mean + error * species) * all

  claim mean * mean * all * all
    <= unit * unit * missed * missed
    <= (mean * mean + 2 * unit * error * species * species) * all * all

  (gap, both) = (unit * missed - mean * all, unit * missed + mean * all)
  mul_nonnegative(gap, both)
  mul_monotonic(both, 2 * unit * species * all, gap)
  mul_monotonic(gap, error * species * all, 2 * unit * species * all)
}

proof fn moments_are_near(squared: Int, mean: Int, pairs: Int, counts: [Count], misses: MissTable) {
  spec (size, total, species) = (misses.size, misses.total, counts.size)
  spec lost = species * species * max_miss_error
  spec fine = (pairs + mean + lost) * unit - mean * mean

  require counts.sum() <= total, mean >= 0
  require misses.is_mean(mean, misses_of(counts, size, total), species)
  require misses.is_mean(pairs, pairs_missed(counts, size, total), species * (species - 1))
  require (squared - 1) * fineness * fineness < fine <= squared * fineness * fineness

  claim variance.is_variance(squared, counts, size, total)

  (all, missed) = (draws(total, size), misses_of(counts, size, total))
  exact = exact_variance(counts, size, total)
  square = missed + pairs_missed(counts, size, total)
  variance_by_moments(counts, size, total)
  square_is_near(mean, missed, species, all)
  mul_monotonic((pairs + mean) * all, unit * square, all)
  mul_monotonic(unit * square, (pairs + mean + lost) * all, all)

  // `lost` makes up for the errors in the mean square, and those in the squared mean only add.
  prove (fine - 3 * unit * lost) * all * all <= unit * unit * exact <= fine * all * all
  mul_monotonic(fine, squared * fineness * fineness, all * all)
  mul_monotonic(
    (squared - variance.max_variance_error * species * species * certain) * fineness * fineness,
    fine - 3 * unit * lost,
    all * all,
  )
}
