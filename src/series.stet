// The chance that a species turns up in a sample, by a series that suits any counts.
//
// The binomials in chance.stet overflow at once, their logarithms cancel each other's digits, and
// their ratio can have billions of factors. But by inclusion and exclusion, the chance of a miss is
// exactly t(0) - t(1) + t(2) - …, where
//
//     t(k) = C(count, k) * C(size, k) / C(total, k)
//
// Each term follows from the one before, and they soon vanish, whatever the counts are.
import ./chance { Chance, Count, certain, draws, draws_are_counts, is_accurate, max_chance_error }

part proofs/tails, proofs/partial_sums

// A sample that holds m of a species on average misses it with a chance below e^-m, which from here
// on is too small for a Chance to show. Below this, t(k) < 48^k / k!, so every term fits in an i128
// and the 170th rounds to 0.
const sure_mean = 48

pub fn of_appearing(count: Count, size: Count, total: Count) -> Chance {
  require count <= total, size <= total
  claim is_accurate(result, count, size, total, max_chance_error)
  claim never panics except ["deep recursion"]
  claim terminates
  claim if count == 0 { result == 0 }
  claim if count > 0 and size == total { result == certain }

  proof shortcuts_are_accurate(count, size, total)
  if count == 0 { return 0 }
  if size > total - count { return certain }  // The other species are too few to fill the sample.
  if i128(count) * size >= i128(sure_mean) * total { return certain }

  // Rounding can leave the sum just outside the range that the true chance is in.
  missing = series_from(0, certain, count, size, total)
  proof series_is_accurate(missing, count, size, total)
  certain - Int(missing.clamp(0, certain))
}

// Returns t(k) - t(k + 1) + …, where `term` is t(k). The last three arguments are each k less than
// they were for t(0).
fn series_from(k: Int, term: i128, count: Count, size: Count, total: Count) -> i128 {
  proved require 0 <= k <= last_term and 0 <= term <= term_limit(k)
  proved require count <= total and size <= total and count * size <= sure_mean * total
  claim is_tail(result, k, term, count, size, total)
  claim never panics except ["deep recursion"]
  decreases last_term - k

  if term == 0 or count == 0 or size == 0 {
    proof tail_ends(k, term, count, size, total)
    return term
  }

  proof next_term_fits(k, term, count, size, total)

  // The terms that are subtracted are rounded up, and the others down, so a miss is never
  // overstated.
  next = scaled(term, i128(count) * size, i128(k + 1) * total, rounds_up: k % 2 == 0)
  proof next_term_is_limited(k, term, next, count, size, total)
  rest = series_from(k + 1, next, count - 1, size - 1, total - 1)
  proof tail_is_bounded(rest, k + 1, next, count - 1, size - 1, total - 1)
  proof tail_grows(rest, k, term, next, count, size, total)
  term - rest
}

// `mul_div` only promises an answer for a fraction of at most 1, so the whole part is done apart.
fn scaled(term: i128, numerator: i128, denominator: i128, rounds_up: Bool) -> i128 {
  proved require term >= 0 and numerator >= 0 and denominator >= 1
  proved require term * numerator < (1 << 125) * denominator
  claim result >= 0 and is_quotient(result, term * numerator, denominator, rounds_up)
  claim never panics

  rounding: Round = if rounds_up { :ceiling } else { :floor }
  part = term.mul_div(numerator % denominator, denominator, rounding) else never
  term * (numerator / denominator) + part
}

spec fn is_quotient(quotient: Int, dividend: Int, divisor: Int, rounds_up: Bool) -> Bool {
  if rounds_up {
    (quotient - 1) * divisor < dividend <= quotient * divisor
  } else {
    quotient * divisor <= dividend < (quotient + 1) * divisor
  }
}
