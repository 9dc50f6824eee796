// The variance by the series, which is the fallback for a site that a table would be slow for.
//
// A variance has a term for every pair of species, and 5,000 species make 12 million pairs. But a
// sample that misses a species was drawn from the rest, a smaller pool. By the series in
// series.stet, a sample from a pool misses another species with the chance t(0) - t(1) + t(2) - …,
// where
//
//     t(k) = draws(count, k) * draws(size, k) / (k! * draws(pool, k))
//
// Only the numerator depends on the count. So one series, whose numerators are added up over the
// species, gives how many of them are missed, for any pool. Its terms cancel each other's digits,
// so they're kept exact.
import big { Integer }
import ./chance { Count, certain, draws, max_species }
import ./series { sum_top, term_bottom, term_top }
import ./variance { covariance, exact_variance, misses_of }

part proofs/means, proofs/series_errors

// How far a shift is from the exact one, at most, in units of 10^-18.
const max_shift_error = 4

// The most that rounding can take off a variance for each species, in units of 10^-18. It's added
// back, so that a standard deviation that's exactly halfway between two figures is rounded up.
const margin = 180

pub fn of(counts: [Count], size: Count, total: Count) -> Integer {
  proved require size <= total and counts.sum() <= total and counts.size <= max_species
  proved require every count in counts { 1 <= count <= total }
  claim variance.is_variance(result.value(), counts, size, total)

  // A species that's sure to turn up adds nothing that a Chance can show.
  var rare = counts.filter(count => is_rare(count, size, total))
  spec unsorted = rare
  rare.sort()
  proof sure_species_add_little(counts, size, total)
  proof variance.order_is_ignored(unsorted, rare, size, total)
  sum = rare_variance(rare, size, total)
  proof errors_add_up(sum.value(), counts, unsorted, size, total)
  sum.add(Integer.from_int(certain).mul_int(margin * counts.size))
}

fn is_rare(count: Count, size: Count, total: Count) -> Bool {
  size <= total - count and series.of_appearing(count, size, total) < certain
}

// A species' q(a + b) - q(a)q(b), over those before it, add up to q(a) times its shift.
fn rare_variance(counts: [Count], size: Count, total: Count) -> Integer {
  proved require size <= total and counts.is_sorted() and counts.sum() <= total
  proved require every count in counts { count >= 1 and size <= total - count }
  claim is_near_sum(result.value(), counts, size, total)

  var sum = Integer.from_int(0)
  for at, shift in shifts(counts, size, total) {
    invariant is_near_sum(sum.value(), counts[..at], size, total)

    appearing = series.of_appearing(counts[at], size, total)
    proof sum_stays_near(sum.value(), shift.value(), appearing, counts, at, size, total)
    sum = sum.add(shift.mul_int(2).add_int(appearing).mul_int(certain - appearing))
  }

  sum
}

// Whether `shift` is the mean number of `others` that a sample misses if it misses `count`
// individuals, less that mean over all samples.
spec fn is_shift(shift: Int, others: [Count], count: Int, size: Int, total: Int) -> Bool {
  (all, missing) = (draws(total, size), draws(total - count, size))
  exact = misses_of(others, size, total - count) * all - misses_of(others, size, total) * missing
  (shift - max_shift_error) * missing * all
    <= certain * exact
    <= (shift + max_shift_error) * missing * all
}

// For each species, how many more of those before it are missed on average, if it's missed too.
// That's in units of 10^-18, like a Chance. It's quick as long as a sample could well miss each.
fn shifts(counts: [Count], size: Count, total: Count) -> List<Integer> {
  proved require counts.is_sorted() and counts.sum() <= total
  proved require every count in counts { count >= 1 and size <= total - count }
  claim result.size == counts.size
  claim every at, count in counts {
    is_shift(result[at].value(), counts[..at], count, size, total)
  }

  largest = counts.last() else return []
  last_term = terms_needed(largest, size, total - largest, counts.size)
  var numerators = List.filled(last_term + 1, Integer.from_int(0)), found = List<Integer>()
  for at, count in counts {
    invariant numerators.size == last_term + 1 and are_sums(numerators, counts[..at], size)
    invariant found.size == at
    invariant every i in 0..at {
      is_shift(found[i].value(), counts[..i], counts[i], size, total)
    }

    // The earlier counts are no larger, and a series ends when k reaches its count.
    last = min(last_term, count)
    if_missed = sum_series(numerators, last, total - count)
    overall = sum_series(numerators, last, total)
    proof shift_is_close(
      if_missed.value(),
      overall.value(),
      numerators,
      last,
      counts,
      at,
      size,
      total,
    )
    found.push(if_missed.sub(overall))
    add_species(edit numerators, count, size)
  }

  found
}

// The first k at which the series ends, or at which the species' terms can't add up to more than
// 10^-18. No count is above `largest`, and no pool is below `pool`.
fn terms_needed(largest: Count, size: Count, pool: Count, species: Size) -> Count {
  proved require size <= pool
  claim result <= size and is_enough(result, largest, size, pool, species)

  var top = Integer.from_int(certain).mul_int(species), bottom = Integer.from_int(1), k = 0
  while k < size and top.abs().compare(bottom) > 0 {
    invariant 0 <= k <= size and bottom.value() == term_bottom(k, pool)
    invariant top.value() == certain * species * term_top(k, largest, size)

    top = top.mul_int(k - largest).mul_int(size - k)
    bottom = bottom.mul_int(k + 1).mul_int(pool - k)
    k += 1
  }

  k
}

// The numerators alternate in sign.
fn add_species(edit numerators: [Integer], count: Count, size: Count) {
  claim every k in 0..numerators.size {
    numerators[k].value() == (old numerators)[k].value() + term_top(k, count, size)
  }

  var numerator = Integer.from_int(1)
  for k in 0..numerators.size {
    invariant numerator.value() == term_top(k, count, size)

    numerators[k] = numerators[k].add(numerator)
    numerator = numerator.mul_int(k - count).mul_int(size - k)
  }
}

// How many species a sample from the pool misses on average, by the terms up to t(last).
fn sum_series(numerators: [Integer], last: Count, pool: Count) -> Integer {
  proved require last < numerators.size and last <= pool
  claim is_rounded_series(result.value(), numerators, last, pool)

  var top = numerators[0], bottom = Integer.from_int(1)
  for k in 1..last + 1 {
    invariant top.value() == series_top(numerators, k - 1, pool)
    invariant bottom.value() == term_bottom(k - 1, pool) and bottom.value() > 0

    top = top.mul_int(k).mul_int(pool - k + 1).add(numerators[k])
    bottom = bottom.mul_int(k).mul_int(pool - k + 1)
  }

  top.mul_int(certain).div_rounded(bottom, :floor) else never
}
