// How missing one species changes the chance of missing the others.
//
// A variance needs this for every pair of species, and 5,000 species make 12 million pairs. But a
// sample that misses a species was drawn from the rest, a smaller pool. By the series in
// chance.stet, a sample from a pool misses another species with the chance t(0) - t(1) + t(2) - …,
// where
//
//     t(k) = draws(count, k) * draws(size, k) / (k! * draws(pool, k))
//
// Only the numerator depends on the count. So one series, whose numerators are added up over the
// species, gives how many of them are missed, for any pool. Its terms cancel each other's digits,
// so they're kept exact.
import big { Integer }
import ./chance { Count, certain }

// For each species, how many more of those before it are missed on average, if it's missed too.
// That's in units of 10^-18, like a Chance. It's quick as long as a sample could well miss each.
pub fn shifts(counts: [Count], size: Count, total: Count) -> List<Integer> {
  largest = counts.last() else return []
  last_term = terms_needed(largest, size, total - largest, counts.size)
  var numerators = List.filled(last_term + 1, Integer.from_int(0)), found = List<Integer>()
  for count in counts {
    // The earlier counts are no larger, and a series ends when k reaches its count.
    used = numerators[..=min(last_term, count)]
    found.push(mean_missed(used, total - count).sub(mean_missed(used, total)))
    add_species(edit numerators, count, size)
  }

  found
}

// The first k at which the series ends, or at which the species' terms can't add up to more than
// 10^-18. No count is above `largest`, and no pool is below `pool`.
fn terms_needed(largest: Count, size: Count, pool: Count, species: Size) -> Count {
  var top = Integer.from_int(certain).mul_int(species), bottom = Integer.from_int(1), k = 0
  while k < size and top.compare(bottom) > 0 {
    top = top.mul_int(largest - k).mul_int(size - k)
    bottom = bottom.mul_int(k + 1).mul_int(pool - k)
    k += 1
  }

  k
}

// The numerators alternate in sign.
fn add_species(edit numerators: [Integer], count: Count, size: Count) {
  var numerator = Integer.from_int(1)
  for k in 0..numerators.size {
    numerators[k] = numerators[k].add(numerator)
    numerator = numerator.mul_int(k - count).mul_int(size - k)
  }
}

fn mean_missed(numerators: [Integer], pool: Count) -> Integer {
  var top = numerators[0], bottom = Integer.from_int(1)
  for k in 1..numerators.size {
    top = top.mul_int(k).mul_int(pool - k + 1).add(numerators[k])
    bottom = bottom.mul_int(k).mul_int(pool - k + 1)
  }

  top.mul_int(certain).div_rounded(bottom, :floor) else never
}
