// The standard deviation of the number of species, over all samples of one size.
import big { Integer }
import ./chance { Count, certain, draws, max_species }
import ./method
import ./variance { exact_variance, is_variance }

part proofs/roots

pub type Deviation = Decimal(4)

// This is 0.00005 squared, in a variance's units of 10^-36.
const half_step_squared: i128 = 2_500_000_000 * i128(certain)

// What a shown standard deviation promises, in ten-thousandths. The limits are written out, as in
// README.md, so that a change to a constant can't loosen them.
pub spec fn is_fair(units: Int, counts: [Count], size: Int, total: Int) -> Bool {
  observed = counts.filter(count => count > 0)
  top = exact_variance(observed, size, total)
  bottom = draws(total, size) * draws(total, size)

  // It's the rounded root of a number that's from 0 to `excess` / 10^16 above the variance.
  excess = 4 * observed.size * observed.size
  (low, high) = (5_000 * (2 * units - 1), 5_000 * (2 * units + 1))
  is_rounded_root = 10_000_000_000_000_000 * top < high * high * bottom
    and (units == 0 or (low * low - excess) * bottom <= 10_000_000_000_000_000 * top)

  is_within_one = 100_000_000 * top <= (units + 1) * (units + 1) * bottom
    and (units <= 1 or (units - 1) * (units - 1) * bottom <= 100_000_000 * top)

  units >= 0 and bottom > 0 and is_rounded_root and (observed.size > 5000 or is_within_one)
}

pub fn deviation(counts: [Count], size: Count, total: Count) -> Deviation {
  proved require size <= total and counts.sum() == total and counts.size <= max_species
  claim is_fair(result.units, counts, size, total)
  claim if size == 1 or size == total { result.units == 0 }

  observed = counts.filter(count => count > 0)
  proof chance.draws_are_counts(total, size)
  proof variance.variance_vanishes(observed, size, total)

  // All these samples hold the same number of species, and no rounding error should hide that.
  if size == 1 or size == total { return Deviation.units(0) }

  squared = method.variance(observed, size, total)
  proof variance_fits(squared.value(), observed, size, total)
  root = rounded_root(squared)
  proof root_is_fair(root.units, squared.value(), counts, size, total)
  root
}

fn rounded_root(squared: Integer) -> Deviation {
  proved require squared.value() <= 2 * max_species * certain * certain
  claim is_root_of(result.units, squared.value())

  if squared.sign() <= 0 { return Deviation.units(0) }

  scaled = squared.div_rounded(Integer.from_i128(half_step_squared), :floor) else never
  half_steps = (scaled.to_int() else never).isqrt()
  Deviation.units((half_steps + 1) / 2)
}
