// The standard deviation of the number of species, over all samples of one size (Heck, van Belle
// and Simberloff, 1975).
import big { Integer }
import ./chance { Count, certain, draws }
import ./miss_table { MissTable, fineness, max_species }
import ./misses
import ./series

part proofs/variance, proofs/moments

pub type Deviation = Decimal(4)

// A variance is in units of 10^-36, as the product of two Chances is. This is 0.00005 squared.
const half_step_squared: i128 = 2_500_000_000 * i128(certain)

// The most that rounding can take off a variance for each species, in units of 10^-18. It's added
// back, so that a standard deviation that's exactly halfway between two figures is rounded up.
const margin = 180

// How far a variance may be above the exact one, in units of 10^-18, times the square of the number
// of species. The series needs twice its `margin`, or 360, and a table far less. That's rounded up
// to 20 squared, so that the root is too high by at most README.md's 2 * 10^-8 for each species.
const max_variance_error = 400

// The exact variance, times the square of the number of draws. A species with the count a adds
// q(a)(1 - q(a)), and twice q(a + b) - q(a)q(b) for each b before it.
spec fn exact_variance(counts: [Count], size: Int, total: Int) -> Int {
  last = counts.last() else return 0
  earlier = counts[..counts.size - 1]
  exact_variance(earlier, size, total) + added_variance(last, earlier, size, total)
}

spec fn added_variance(count: Int, others: [Count], size: Int, total: Int) -> Int {
  missing = draws(total - count, size)
  missing * (draws(total, size) - missing)
    + 2 * others.sum(other => covariance(count, other, size, total))
}

spec fn covariance(a: Int, b: Int, size: Int, total: Int) -> Int {
  draws(total - a - b, size) * draws(total, size) - draws(total - a, size) * draws(total - b, size)
}

// What either method promises of a variance. It's never below the exact one.
spec fn is_variance(squared: Int, counts: [Count], size: Int, total: Int) -> Bool {
  is_near(squared, counts, size, total, 0, max_variance_error * counts.size * counts.size)
}

// What a shown standard deviation promises, in ten-thousandths. The limits are written out, as in
// README.md, so that a change to a constant can't loosen them.
pub spec fn is_fair(units: Int, counts: [Count], size: Int, total: Int) -> Bool {
  observed = counts.filter(count => count > 0)
  top = exact_variance(observed, size, total)
  bottom = draws(total, size) * draws(total, size)

  // It's the rounded root of a number that's from 0 to `excess` / 10^16 above the variance.
  excess = 4 * observed.size * observed.size
  (low, high) = (5_000 * (2 * units - 1), 5_000 * (2 * units + 1))
  is_rounded_root = 10_000_000_000_000_000 * top < high * high * bottom
    and (units == 0 or (low * low - excess) * bottom <= 10_000_000_000_000_000 * top)

  is_within_one = 100_000_000 * top <= (units + 1) * (units + 1) * bottom
    and (units <= 1 or (units - 1) * (units - 1) * bottom <= 100_000_000 * top)

  units >= 0 and bottom > 0 and is_rounded_root and (observed.size > 5000 or is_within_one)
}

pub fn deviation(counts: [Count], size: Count, total: Count) -> Deviation {
  proved require size <= total and counts.sum() == total and counts.size <= max_species
  claim is_fair(result.units, counts, size, total)
  claim if size == 1 or size == total { result.units == 0 }

  observed = counts.filter(count => count > 0)
  proof chance.draws_are_counts(total, size)
  proof variance_vanishes(observed, size, total)

  // All these samples hold the same number of species, and no rounding error should hide that.
  if size == 1 or size == total { return Deviation.units(0) }

  squared = variance(observed, size, total)
  proof variance_fits(squared.value(), observed, size, total)
  root = rounded_root(squared)
  proof root_is_fair(root.units, squared.value(), counts, size, total)
  root
}

fn variance(counts: [Count], size: Count, total: Count) -> Integer {
  proved require size <= total and counts.sum() <= total and counts.size <= max_species
  proved require every count in counts { 1 <= count <= total }
  claim is_variance(result.value(), counts, size, total)

  // A table has to reach the individuals of any two species together.
  largest = counts.max() else 0
  reach = largest + min(largest, total - largest)
  if miss_table.up_to(reach, size, total, species: counts.size) is some(chances) {
    sorted = counts.sorted()
    proof order_is_ignored(counts, sorted, size, total)
    if chances.is_quick_for_pairs(sorted) { return table_variance(sorted, chances) }
  }

  series_variance(counts, size, total)
}

// This is the mean square of how many species are missed, less the square of their mean.
fn table_variance(counts: [Count], chances: MissTable) -> Integer {
  proved require counts.is_sorted() and counts.size <= max_species and chances.covers_pairs(counts)
  claim is_variance(result.value(), counts, chances.size, chances.total)

  mean = Integer.from_i128(chances.mean_missed(counts))
  pairs = chances.mean_pairs_missed(counts)

  // What rounding can take off is added back, for the same reason as `margin`.
  lost = Integer.from_int(counts.size).mul_int(counts.size).mul_int(miss_table.max_miss_error)
  fine = pairs.add(mean).add(lost).mul(Integer.from_i128(miss_table.unit)).sub(mean.mul(mean))
  squared = fine.div_rounded(Integer.from_i128(i128(fineness) * fineness), :ceiling) else never
  proof moments_are_near(squared.value(), mean.value(), pairs.value(), counts, chances)
  squared
}

fn series_variance(counts: [Count], size: Count, total: Count) -> Integer {
  proved require size <= total and counts.sum() <= total and counts.size <= max_species
  proved require every count in counts { 1 <= count <= total }
  claim is_variance(result.value(), counts, size, total)

  // A species that's sure to turn up adds nothing that a Chance can show.
  var rare = counts.filter(count => is_rare(count, size, total))
  spec unsorted = rare
  rare.sort()
  proof sure_species_add_little(counts, size, total)
  proof order_is_ignored(unsorted, rare, size, total)
  sum = rare_variance(rare, size, total)
  proof errors_add_up(sum.value(), counts, unsorted, size, total)
  sum.add(Integer.from_int(certain).mul_int(margin * counts.size))
}

fn is_rare(count: Count, size: Count, total: Count) -> Bool {
  size <= total - count and series.of_appearing(count, size, total) < certain
}

// A species' q(a + b) - q(a)q(b), over those before it, add up to q(a) times its shift.
fn rare_variance(counts: [Count], size: Count, total: Count) -> Integer {
  proved require size <= total and counts.is_sorted() and counts.sum() <= total
  proved require every count in counts { count >= 1 and size <= total - count }
  claim is_near_sum(result.value(), counts, size, total)

  var sum = Integer.from_int(0)
  for at, shift in misses.shifts(counts, size, total) {
    invariant is_near_sum(sum.value(), counts[..at], size, total)

    appearing = series.of_appearing(counts[at], size, total)
    proof sum_stays_near(sum.value(), shift.value(), appearing, counts, at, size, total)
    sum = sum.add(shift.mul_int(2).add_int(appearing).mul_int(certain - appearing))
  }

  sum
}

fn rounded_root(squared: Integer) -> Deviation {
  proved require squared.value() <= 2 * max_species * certain * certain
  claim is_root_of(result.units, squared.value())

  if squared.sign() <= 0 { return Deviation.units(0) }

  scaled = squared.div_rounded(Integer.from_i128(half_step_squared), :floor) else never
  half_steps = (scaled.to_int() else never).isqrt()
  Deviation.units((half_steps + 1) / 2)
}
