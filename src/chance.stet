// The chance that a species turns up in a sample that's drawn without replacement.
//
// If `count` of `total` individuals belong to the species, a sample of `size` misses it with the
// hypergeometric chance C(total - count, size) / C(total, size). Those binomials overflow at once,
// their logarithms cancel each other's digits, and their ratio can have billions of factors. But by
// inclusion and exclusion, that chance is exactly t(0) - t(1) + t(2) - …, where
//
//     t(k) = C(count, k) * C(size, k) / C(total, k)
//
// Each term follows from the one before, and they soon vanish, whatever the counts are.

pub type Count = Int where it >= 0

// Chances are whole numbers of 10^-18, so they add up exactly and in any order.
pub const certain = 1_000_000_000_000_000_000
pub type Chance = Int where 0 <= it <= certain

// A sample that holds m of a species on average misses it with a chance below e^-m, which from here
// on is too small for a Chance to show. Below this, t(k) < 48^k / k!, so every term fits in an i128
// and the 170th rounds to 0.
const sure_mean = 48

pub fn of_appearing(count: Count, size: Count, total: Count) -> Chance {
  require count <= total, size <= total
  claim if count == 0 { result == 0 }
  claim if count > 0 and size == total { result == certain }

  if count == 0 { return 0 }
  if size > total - count { return certain }  // The other species are too few to fill the sample.
  if i128(count) * size >= i128(sure_mean) * total { return certain }

  // Rounding can leave the sum just outside the range that the true chance is in.
  missing = series_from(0, certain, count, size, total).clamp(0, certain)
  certain - Int(missing)
}

// Returns t(k) - t(k + 1) + …, where `term` is t(k). The last three arguments are each k less than
// they were for t(0).
fn series_from(k: Int, term: i128, count: Count, size: Count, total: Count) -> i128 {
  if term == 0 or count == 0 or size == 0 { return term }

  next = term.mul_div(i128(count) * size, i128(k + 1) * total, :floor)
    else panic("every term fits when the mean is below sure_mean")
  term - series_from(k + 1, next, count - 1, size - 1, total - 1)
}
