part of spread

// What the error in a variance does to its root.

spec fn is_root_of(units: Int, squared: Int) -> Bool {
  (low, high) = (2 * units - 1, 2 * units + 1)
  units >= 0
    and squared < high * high * half_step_squared
    and (units == 0 or low * low * half_step_squared <= squared)
}

proof fn variance_fits(squared: Int, counts: [Count], size: Int, total: Int) {
  require counts.sum() <= total, 0 <= size <= total, counts.size <= max_species
  require is_variance(squared, counts, size, total)
  claim squared <= 2 * max_species * certain * certain

  variance.each_species_adds_under_one(counts, size, total)
  chance.draws_are_counts(total, size)
  prove squared - variance.max_variance_error * counts.size * counts.size * certain
    <= certain * certain * counts.size
}

proof fn root_is_fair(units: Int, squared: Int, counts: [Count], size: Int, total: Int) {
  spec observed = counts.filter(count => count > 0)

  require 0 <= size <= total, is_root_of(units, squared)
  require is_variance(squared, observed, size, total)

  claim is_fair(units, counts, size, total)

  chance.draws_are_counts(total, size)
  bottom = draws(total, size) * draws(total, size)
  (low, high) = (2 * units - 1, 2 * units + 1)
  mul_monotonic(squared + 1, high * high * half_step_squared, bottom)
  if units > 0 {
    mul_monotonic(low * low * half_step_squared, squared, bottom)
  }
}
