part of variance

// Facts about the exact variance, whichever method works it out.

// Missing one species makes it no likelier that another is missed.
pub proof fn misses_compete(a: Int, b: Int, size: Int, total: Int) {
  require a >= 0, b >= 0, a + b <= total, 0 <= size <= total
  claim covariance(a, b, size, total) <= 0
  decreases size

  chance.draws_are_counts(total - a, size)
  if size > 0 and a + b < total {
    misses_compete(a, b, size - 1, total - 1)
    both = draws(total - 1 - a - b, size - 1) * draws(total - 1, size - 1)
    apart = draws(total - 1 - a, size - 1) * draws(total - 1 - b, size - 1)
    mul_monotonic(both, apart, (total - a - b) * total)
  }
}

pub proof fn miss_is_share(count: Int, size: Int, total: Int) {
  require 0 <= count <= total, 0 <= size <= total
  claim 0 <= draws(total - count, size) <= draws(total, size) and draws(total, size) > 0
  decreases size

  if size > 0 and count < total { miss_is_share(count, size - 1, total - 1) }
}

pub proof fn covariances_are_bounded(count: Int, others: [Count], size: Int, total: Int) {
  spec sum = others.sum(other => covariance(count, other, size, total))
  spec (all, missing) = (draws(total, size), draws(total - count, size))

  require count >= 0, others.sum() + count <= total, 0 <= size <= total

  claim -others.size * missing * all <= sum <= 0
  claim sum
    == misses_of(others, size, total - count) * all - misses_of(others, size, total) * missing

  decreases others.size

  if others.last() is some(last) {
    covariances_are_bounded(count, others[..others.size - 1], size, total)
    misses_compete(count, last, size, total)
    miss_is_share(last, size, total)
    chance.draws_are_counts(total - count - last, size)
  }
}

proof fn any_species_can_come_last(counts: [Count], at: Int, size: Int, total: Int) {
  require 0 <= at < counts.size
  claim exact_variance(counts, size, total)
    == exact_variance(counts.without(at), size, total)
      + added_variance(counts[at], counts.without(at), size, total)
  decreases counts.size

  (earlier, last) = (counts[..counts.size - 1], counts[counts.size - 1])
  if at < earlier.size {
    any_species_can_come_last(earlier, at, size, total)
    sum_without(earlier, at, other => covariance(last, other, size, total))
  }
}

pub proof fn order_is_ignored(counts: [Count], shuffled: [Count], size: Int, total: Int) {
  require is_permutation(counts, shuffled)
  claim exact_variance(counts, size, total) == exact_variance(shuffled, size, total)
  decreases counts.size

  if counts.last() is some(last) {
    at = shuffled.find_where(count => count == last) else 0
    (earlier, rest) = (counts[..counts.size - 1], shuffled.without(at))
    any_species_can_come_last(shuffled, at, size, total)
    order_is_ignored(earlier, rest, size, total)
  }
}

pub proof fn variance_vanishes(counts: [Count], size: Int, total: Int) {
  require counts.sum() == total, every count in counts { count >= 1 }
  claim if size == 1 or size == total { exact_variance(counts, size, total) == 0 }

  variance_of_one_draw(counts, total)
  variance_of_all_draws(counts, total)
}

proof fn variance_of_one_draw(counts: [Count], total: Int) {
  claim exact_variance(counts, 1, total) == counts.sum() * (total - counts.sum())
  decreases counts.size

  if counts.last() is some(last) {
    earlier = counts[..counts.size - 1]
    variance_of_one_draw(earlier, total)
    prove every pool: Int { draws(pool, 1) == pool }
    sum_scaled(earlier, -last, other => other, other => covariance(last, other, 1, total))
  }
}

proof fn variance_of_all_draws(counts: [Count], total: Int) {
  require counts.sum() <= total, every count in counts { count >= 1 }
  claim exact_variance(counts, total, total) == 0
  decreases counts.size

  if counts.last() is some(last) {
    earlier = counts[..counts.size - 1]
    variance_of_all_draws(earlier, total)
    chance.draws_are_counts(total - last, total)
    covariances_are_bounded(last, earlier, total, total)
  }
}

pub proof fn each_species_adds_under_one(counts: [Count], size: Int, total: Int) {
  require counts.sum() <= total, 0 <= size <= total
  claim exact_variance(counts, size, total) <= counts.size * draws(total, size) * draws(total, size)
  decreases counts.size

  if counts.last() is some(last) {
    earlier = counts[..counts.size - 1]
    each_species_adds_under_one(earlier, size, total)
    covariances_are_bounded(last, earlier, size, total)
  }
}
