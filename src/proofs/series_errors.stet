part of series_variance

// Why the errors in a variance by the series stay small.

spec fn is_near_sum(sum: Int, counts: [Count], size: Int, total: Int) -> Bool {
  species = counts.size
  variance.is_near(sum, counts, size, total, margin * species, margin * species * species)
}

// A species' own term, q(1 - q), with q at missing / all.
proof fn own_term_is_near(miss: Int, missing: Int, all: Int) {
  spec exact = certain * certain * missing * (all - missing)
  spec error = chance.max_chance_error * certain

  require 0 <= miss <= certain, 0 <= missing <= all
  require miss * all <= certain * missing <= (miss + chance.max_chance_error) * all

  claim (miss * (certain - miss) - error) * all * all
    <= exact
    <= (miss * (certain - miss) + error) * all * all

  gap = certain * missing - miss * all
  slope = certain * all - certain * missing - miss * all
  mul_monotonic(slope, certain * all, gap)
  mul_monotonic(-certain * all, slope, gap)
}

// The sum of a species' covariances with `others` species, which is exactly sum / all^2.
proof fn pair_terms_are_near(miss: Int, shift: Int, sum: Int, others: Int, missing: Int, all: Int) {
  spec error = max_shift_error

  require 0 <= miss <= certain, 0 < missing <= all, -others * missing * all <= sum <= 0, others >= 0
  require miss * all <= certain * missing <= (miss + chance.max_chance_error) * all
  require (shift - error) * missing * all <= certain * sum <= (shift + error) * missing * all

  claim (miss * shift - (error + chance.max_chance_error * others) * certain) * all * all
    <= certain * certain * sum
    <= (miss * shift + error * certain) * all * all

  gap = certain * missing - miss * all
  mul_monotonic((shift - error) * missing * all, certain * sum, miss * all)
  mul_monotonic(certain * sum, (shift + error) * missing * all, miss * all)
  mul_monotonic(-others * missing * all, sum, gap)
  prove (miss * shift - (error + chance.max_chance_error * others) * certain) * all * all * missing
    <= certain * certain * sum * missing
}

proof fn sum_stays_near(
  sum: Int,
  shift: Int,
  appearing: Int,
  counts: [Count],
  at: Int,
  size: Int,
  total: Int,
) {
  require 0 <= at < counts.size, counts.sum() <= total, 0 <= size <= total - counts[at]
  require 0 <= appearing <= certain
  require chance.is_accurate(appearing, counts[at], size, total, chance.max_chance_error)
  require is_shift(shift, counts[..at], counts[at], size, total)
  require is_near_sum(sum, counts[..at], size, total)
  claim is_near_sum(
    sum + (2 * shift + appearing) * (certain - appearing),
    counts[..at + 1],
    size,
    total,
  )

  (count, earlier) = (counts[at], counts[..at])
  (all, missing) = (draws(total, size), draws(total - count, size))
  pairs = earlier.sum(other => covariance(count, other, size, total))
  variance.covariances_are_bounded(count, earlier, size, total)
  variance.miss_is_share(count, size, total)
  chance.draws_are_counts(total - count, size)
  own_term_is_near(certain - appearing, missing, all)
  pair_terms_are_near(certain - appearing, shift, pairs, at, missing, all)
}

// Leaving out the sure species takes little from one species' covariances.
proof fn sure_pairs_add_little(count: Int, others: [Count], size: Count, total: Count) {
  spec rare = others.filter(other => is_rare(other, size, total))
  spec left_out = others.sum(other => covariance(count, other, size, total))
    - rare.sum(other => covariance(count, other, size, total))

  require count >= 0, others.sum() + count <= total, size <= total

  claim left_out <= 0
  claim -certain * left_out
    <= chance.max_chance_error * (others.size - rare.size) * draws(total, size) * draws(total, size)

  decreases others.size

  if others.last() is some(last) {
    sure_pairs_add_little(count, others[..others.size - 1], size, total)
    if not is_rare(last, size, total) {
      (all, missing) = (draws(total, size), draws(total - last, size))
      variance.misses_compete(count, last, size, total)
      variance.miss_is_share(count, size, total)
      chance.draws_are_counts(total - count - last, size)
      mul_monotonic(draws(total - count, size), all, missing)
      mul_monotonic(certain * missing, chance.max_chance_error * all, all)
    }
  }
}

proof fn sure_species_add_little(counts: [Count], size: Count, total: Count) {
  spec rare = counts.filter(count => is_rare(count, size, total))
  spec left_out = exact_variance(counts, size, total) - exact_variance(rare, size, total)
  spec unit = chance.max_chance_error * draws(total, size) * draws(total, size)

  require counts.sum() <= total, size <= total

  claim certain * left_out <= (counts.size - rare.size) * unit
  claim -certain * left_out <= (counts.size * counts.size - rare.size * rare.size) * unit

  decreases counts.size

  if counts.last() is some(last) {
    earlier = counts[..counts.size - 1]
    kept = earlier.filter(count => is_rare(count, size, total))
    (all, missing) = (draws(total, size), draws(total - last, size))
    sure_species_add_little(earlier, size, total)
    variance.miss_is_share(last, size, total)
    if is_rare(last, size, total) {
      sure_pairs_add_little(last, earlier, size, total)
    } else {
      prove rare == kept
      prove certain * missing <= chance.max_chance_error * all
      variance.covariances_are_bounded(last, earlier, size, total)
      mul_monotonic(certain * missing, chance.max_chance_error * all, all)
      mul_monotonic(certain * missing, chance.max_chance_error * all, earlier.size * all)
      mul_nonnegative(missing, all - missing)
    }
  }
}

proof fn errors_add_up(sum: Int, counts: [Count], rare: [Count], size: Int, total: Int) {
  spec species = counts.size
  spec left_out = exact_variance(counts, size, total) - exact_variance(rare, size, total)
  spec unit = chance.max_chance_error * draws(total, size) * draws(total, size)

  require rare.size <= species, is_near_sum(sum, rare, size, total)
  require certain * left_out <= (species - rare.size) * unit
  require -certain * left_out <= (species * species - rare.size * rare.size) * unit

  claim variance.is_variance(sum + certain * margin * species, counts, size, total)
}
