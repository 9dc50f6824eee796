// What is meant by the variance of the number of species in a sample (Heck, van Belle and
// Simberloff, 1975), and how near to it each method has to come. None of this runs.
//
// Here q(a) is the chance that a sample misses `a` given individuals. A variance that's worked out
// is in units of 10^-36, as the product of two Chances is.
import ./chance { Count, certain, draws }

part proofs/covariances

// How far a variance may be above the exact one, in units of 10^-18, times the square of the number
// of species. The series needs 360, which is twice its `margin`, and a table far less. That's
// rounded up to 20 squared, which gives the root README.md's limit of 2 * 10^-8 for each species.
pub const max_variance_error = 400

// The exact variance, times the square of the number of draws. A species with the count a adds
// q(a)(1 - q(a)), and twice q(a + b) - q(a)q(b) for each b before it.
pub spec fn exact_variance(counts: [Count], size: Int, total: Int) -> Int {
  last = counts.last() else return 0
  earlier = counts[..counts.size - 1]
  exact_variance(earlier, size, total) + added_variance(last, earlier, size, total)
}

spec fn added_variance(count: Int, others: [Count], size: Int, total: Int) -> Int {
  missing = draws(total - count, size)
  missing * (draws(total, size) - missing)
    + 2 * others.sum(other => covariance(count, other, size, total))
}

pub spec fn covariance(a: Int, b: Int, size: Int, total: Int) -> Int {
  draws(total - a - b, size) * draws(total, size) - draws(total - a, size) * draws(total - b, size)
}

// How many species are missed, added up over all the draws from a pool.
pub spec fn misses_of(counts: [Count], size: Int, pool: Int) -> Int {
  counts.sum(count => draws(pool - count, size))
}

// Whether `sum` is at most `below` under the exact variance and `above` over it, in units of
// 10^-18.
pub spec fn is_near(
  sum: Int,
  counts: [Count],
  size: Int,
  total: Int,
  below: Int,
  above: Int,
) -> Bool {
  bottom = draws(total, size) * draws(total, size)
  (sum - above * certain) * bottom
    <= certain * certain * exact_variance(counts, size, total)
    <= (sum + below * certain) * bottom
}

// What either method promises of a variance. It's never below the exact one.
pub spec fn is_variance(squared: Int, counts: [Count], size: Int, total: Int) -> Bool {
  is_near(squared, counts, size, total, 0, max_variance_error * counts.size * counts.size)
}
