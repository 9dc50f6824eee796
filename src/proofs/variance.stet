part of spread

// Why the errors in a variance stay small, and what they do to its root.

// Whether `sum` is at most `below` under the exact variance and `above` over it, in units of
// 10^-18.
spec fn is_near(sum: Int, counts: [Count], size: Int, total: Int, below: Int, above: Int) -> Bool {
  bottom = draws(total, size) * draws(total, size)
  (sum - above * certain) * bottom
    <= certain * certain * exact_variance(counts, size, total)
    <= (sum + below * certain) * bottom
}

spec fn is_near_sum(sum: Int, counts: [Count], size: Int, total: Int) -> Bool {
  species = counts.size
  is_near(sum, counts, size, total, margin * species, margin * species * species)
}

spec fn is_root_of(units: Int, squared: Int) -> Bool {
  (low, high) = (2 * units - 1, 2 * units + 1)
  units >= 0
    and squared < high * high * half_step_squared
    and (units == 0 or low * low * half_step_squared <= squared)
}

// Missing one species makes it no likelier that another is missed.
proof fn misses_compete(a: Int, b: Int, size: Int, total: Int) {
  require a >= 0, b >= 0, a + b <= total, 0 <= size <= total
  claim covariance(a, b, size, total) <= 0
  decreases size

  chance.draws_are_counts(total - a, size)
  if size > 0 and a + b < total {
    misses_compete(a, b, size - 1, total - 1)
    both = draws(total - 1 - a - b, size - 1) * draws(total - 1, size - 1)
    apart = draws(total - 1 - a, size - 1) * draws(total - 1 - b, size - 1)
    mul_monotonic(both, apart, (total - a - b) * total)
  }
}

proof fn miss_is_share(count: Int, size: Int, total: Int) {
  require 0 <= count <= total, 0 <= size <= total
  claim 0 <= draws(total - count, size) <= draws(total, size) and draws(total, size) > 0
  decreases size

  if size > 0 and count < total { miss_is_share(count, size - 1, total - 1) }
}

proof fn covariances_are_bounded(count: Int, others: [Count], size: Int, total: Int) {
  spec sum = others.sum(other => covariance(count, other, size, total))
  spec (all, missing) = (draws(total, size), draws(total - count, size))

  require count >= 0, others.sum() + count <= total, 0 <= size <= total

  claim -others.size * missing * all <= sum <= 0
  claim sum
    == misses.misses_of(others, size, total - count) * all
      - misses.misses_of(others, size, total) * missing

  decreases others.size

  if others.last() is some(last) {
    covariances_are_bounded(count, others[..others.size - 1], size, total)
    misses_compete(count, last, size, total)
    miss_is_share(last, size, total)
    chance.draws_are_counts(total - count - last, size)
  }
}

// A species' own term, q(1 - q), with q at missing / all.
proof fn own_term_is_near(miss: Int, missing: Int, all: Int) {
  spec exact = certain * certain * missing * (all - missing)
  spec error = chance.max_chance_error * certain

  require 0 <= miss <= certain, 0 <= missing <= all
  require miss * all <= certain * missing <= (miss + chance.max_chance_error) * all

  claim (miss * (certain - miss) - error) * all * all
    <= exact
    <= (miss * (certain - miss) + error) * all * all

  gap = certain * missing - miss * all
  slope = certain * all - certain * missing - miss * all
  mul_monotonic(slope, certain * all, gap)
  mul_monotonic(-certain * all, slope, gap)
}

// The sum of a species' covariances with `others` species, which is exactly sum / all^2.
proof fn pair_terms_are_near(miss: Int, shift: Int, sum: Int, others: Int, missing: Int, all: Int) {
  spec error = misses.max_shift_error

  require 0 <= miss <= certain, 0 < missing <= all, -others * missing * all <= sum <= 0, others >= 0
  require miss * all <= certain * missing <= (miss + chance.max_chance_error) * all
  require (shift - error) * missing * all <= certain * sum <= (shift + error) * missing * all

  claim (miss * shift - (error + chance.max_chance_error * others) * certain) * all * all
    <= certain * certain * sum
    <= (miss * shift + error * certain) * all * all

  gap = certain * missing - miss * all
  mul_monotonic((shift - error) * missing * all, certain * sum, miss * all)
  mul_monotonic(certain * sum, (shift + error) * missing * all, miss * all)
  mul_monotonic(-others * missing * all, sum, gap)
  prove (miss * shift - (error + chance.max_chance_error * others) * certain) * all * all * missing
    <= certain * certain * sum * missing
}

proof fn sum_stays_near(
  sum: Int,
  shift: Int,
  appearing: Int,
  counts: [Count],
  at: Int,
  size: Int,
  total: Int,
) {
  require 0 <= at < counts.size, counts.sum() <= total, 0 <= size <= total - counts[at]
  require 0 <= appearing <= certain
  require chance.is_accurate(appearing, counts[at], size, total, chance.max_chance_error)
  require misses.is_shift(shift, counts[..at], counts[at], size, total)
  require is_near_sum(sum, counts[..at], size, total)
  claim is_near_sum(
    sum + (2 * shift + appearing) * (certain - appearing),
    counts[..at + 1],
    size,
    total,
  )

  (count, earlier) = (counts[at], counts[..at])
  (all, missing) = (draws(total, size), draws(total - count, size))
  pairs = earlier.sum(other => covariance(count, other, size, total))
  covariances_are_bounded(count, earlier, size, total)
  miss_is_share(count, size, total)
  chance.draws_are_counts(total - count, size)
  own_term_is_near(certain - appearing, missing, all)
  pair_terms_are_near(certain - appearing, shift, pairs, at, missing, all)
}

proof fn any_species_can_come_last(counts: [Count], at: Int, size: Int, total: Int) {
  require 0 <= at < counts.size
  claim exact_variance(counts, size, total)
    == exact_variance(counts.without(at), size, total)
      + added_variance(counts[at], counts.without(at), size, total)
  decreases counts.size

  (earlier, last) = (counts[..counts.size - 1], counts[counts.size - 1])
  if at < earlier.size {
    any_species_can_come_last(earlier, at, size, total)
    sum_without(earlier, at, other => covariance(last, other, size, total))
  }
}

proof fn order_is_ignored(counts: [Count], shuffled: [Count], size: Int, total: Int) {
  require is_permutation(counts, shuffled)
  claim exact_variance(counts, size, total) == exact_variance(shuffled, size, total)
  decreases counts.size

  if counts.last() is some(last) {
    at = shuffled.find_where(count => count == last) else 0
    (earlier, rest) = (counts[..counts.size - 1], shuffled.without(at))
    any_species_can_come_last(shuffled, at, size, total)
    order_is_ignored(earlier, rest, size, total)
  }
}

// Leaving out the sure species takes little from one species' covariances.
proof fn sure_pairs_add_little(count: Int, others: [Count], size: Count, total: Count) {
  spec rare = others.filter(other => is_rare(other, size, total))
  spec left_out = others.sum(other => covariance(count, other, size, total))
    - rare.sum(other => covariance(count, other, size, total))

  require count >= 0, others.sum() + count <= total, size <= total

  claim left_out <= 0
  claim -certain * left_out
    <= chance.max_chance_error * (others.size - rare.size) * draws(total, size) * draws(total, size)

  decreases others.size

  if others.last() is some(last) {
    sure_pairs_add_little(count, others[..others.size - 1], size, total)
    if not is_rare(last, size, total) {
      (all, missing) = (draws(total, size), draws(total - last, size))
      misses_compete(count, last, size, total)
      miss_is_share(count, size, total)
      chance.draws_are_counts(total - count - last, size)
      mul_monotonic(draws(total - count, size), all, missing)
      mul_monotonic(certain * missing, chance.max_chance_error * all, all)
    }
  }
}

proof fn sure_species_add_little(counts: [Count], size: Count, total: Count) {
  spec rare = counts.filter(count => is_rare(count, size, total))
  spec left_out = exact_variance(counts, size, total) - exact_variance(rare, size, total)
  spec unit = chance.max_chance_error * draws(total, size) * draws(total, size)

  require counts.sum() <= total, size <= total

  claim certain * left_out <= (counts.size - rare.size) * unit
  claim -certain * left_out <= (counts.size * counts.size - rare.size * rare.size) * unit

  decreases counts.size

  if counts.last() is some(last) {
    earlier = counts[..counts.size - 1]
    kept = earlier.filter(count => is_rare(count, size, total))
    (all, missing) = (draws(total, size), draws(total - last, size))
    sure_species_add_little(earlier, size, total)
    miss_is_share(last, size, total)
    if is_rare(last, size, total) {
      sure_pairs_add_little(last, earlier, size, total)
    } else {
      prove rare == kept
      prove certain * missing <= chance.max_chance_error * all
      covariances_are_bounded(last, earlier, size, total)
      mul_monotonic(certain * missing, chance.max_chance_error * all, all)
      mul_monotonic(certain * missing, chance.max_chance_error * all, earlier.size * all)
      mul_nonnegative(missing, all - missing)
    }
  }
}

proof fn errors_add_up(sum: Int, counts: [Count], rare: [Count], size: Int, total: Int) {
  spec species = counts.size
  spec left_out = exact_variance(counts, size, total) - exact_variance(rare, size, total)
  spec unit = chance.max_chance_error * draws(total, size) * draws(total, size)

  require rare.size <= species, is_near_sum(sum, rare, size, total)
  require certain * left_out <= (species - rare.size) * unit
  require -certain * left_out <= (species * species - rare.size * rare.size) * unit

  claim is_variance(sum + certain * margin * species, counts, size, total)
}

proof fn variance_vanishes(counts: [Count], size: Int, total: Int) {
  require counts.sum() == total, every count in counts { count >= 1 }
  claim if size == 1 or size == total { exact_variance(counts, size, total) == 0 }

  variance_of_one_draw(counts, total)
  variance_of_all_draws(counts, total)
}

proof fn variance_of_one_draw(counts: [Count], total: Int) {
  claim exact_variance(counts, 1, total) == counts.sum() * (total - counts.sum())
  decreases counts.size

  if counts.last() is some(last) {
    earlier = counts[..counts.size - 1]
    variance_of_one_draw(earlier, total)
    prove every pool: Int { draws(pool, 1) == pool }
    sum_scaled(earlier, -last, other => other, other => covariance(last, other, 1, total))
  }
}

proof fn variance_of_all_draws(counts: [Count], total: Int) {
  require counts.sum() <= total, every count in counts { count >= 1 }
  claim exact_variance(counts, total, total) == 0
  decreases counts.size

  if counts.last() is some(last) {
    earlier = counts[..counts.size - 1]
    variance_of_all_draws(earlier, total)
    chance.draws_are_counts(total - last, total)
    covariances_are_bounded(last, earlier, total, total)
  }
}

proof fn each_species_adds_under_one(counts: [Count], size: Int, total: Int) {
  require counts.sum() <= total, 0 <= size <= total
  claim exact_variance(counts, size, total) <= counts.size * draws(total, size) * draws(total, size)
  decreases counts.size

  if counts.last() is some(last) {
    earlier = counts[..counts.size - 1]
    each_species_adds_under_one(earlier, size, total)
    covariances_are_bounded(last, earlier, size, total)
  }
}

proof fn variance_fits(squared: Int, counts: [Count], size: Int, total: Int) {
  require counts.sum() <= total, 0 <= size <= total, counts.size <= max_species
  require is_variance(squared, counts, size, total)
  claim squared <= 2 * max_species * certain * certain

  each_species_adds_under_one(counts, size, total)
  chance.draws_are_counts(total, size)
  prove squared - max_variance_error * counts.size * counts.size * certain
    <= certain * certain * counts.size
}

proof fn root_is_fair(units: Int, squared: Int, counts: [Count], size: Int, total: Int) {
  spec observed = counts.filter(count => count > 0)

  require 0 <= size <= total, is_root_of(units, squared)
  require is_variance(squared, observed, size, total)

  claim is_fair(units, counts, size, total)

  chance.draws_are_counts(total, size)
  bottom = draws(total, size) * draws(total, size)
  (low, high) = (2 * units - 1, 2 * units + 1)
  mul_monotonic(squared + 1, high * high * half_step_squared, bottom)
  if units > 0 {
    mul_monotonic(low * low * half_step_squared, squared, bottom)
  }
}
