// The standard deviation of the number of species, over all samples of one size (Heck, van Belle
// and Simberloff, 1975).
import big { Integer }
import ./chance { Count, certain }
import ./misses

pub type Deviation = Decimal(4)

// A variance is in units of 10^-36, as the product of two Chances is. This is 0.00005 squared.
const half_step_squared: i128 = 2_500_000_000 * i128(certain)

// The most that rounding can take off a variance for each species, in units of 10^-18. It's added
// back, so that a standard deviation that's exactly halfway between two figures is rounded up.
const margin = 180

pub fn deviation(counts: [Count], size: Count, total: Count) -> Deviation {
  // All these samples hold the same number of species, and no rounding error should hide that.
  if size == 1 or size == total { return Deviation.units(0) }

  rounded_root(variance(counts.filter(count => count > 0), size, total))
}

fn variance(counts: [Count], size: Count, total: Count) -> Integer {
  // A species that's sure to turn up adds nothing that a Chance can show.
  rare = counts.filter(count => chance.of_appearing(count, size, total) < certain).sorted()
  rare_variance(rare, size, total).add(Integer.from_int(certain).mul_int(margin * counts.size))
}

// A species with the count a adds q(a)(1 - q(a)), and twice q(a + b) - q(a)q(b) for each b before
// it. The latter add up to twice q(a) times its shift.
fn rare_variance(counts: [Count], size: Count, total: Count) -> Integer {
  var sum = Integer.from_int(0)
  for at, shift in misses.shifts(counts, size, total) {
    appearing = chance.of_appearing(counts[at], size, total)
    sum = sum.add(shift.mul_int(2).add_int(appearing).mul_int(certain - appearing))
  }

  sum
}

fn rounded_root(squared: Integer) -> Deviation {
  if squared.sign() <= 0 { return Deviation.units(0) }

  scaled = squared.div_rounded(Integer.from_i128(half_step_squared), :floor) else never
  half_steps = (scaled.to_int() else never).isqrt()
  Deviation.units((half_steps + 1) / 2)
}
