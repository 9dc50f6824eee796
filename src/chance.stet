// What is meant by the chance that a species turns up in a sample that's drawn without replacement.
//
// If `count` of `total` individuals belong to the species, a sample of `size` misses it with the
// hypergeometric chance C(total - count, size) / C(total, size).
part proofs/draws

pub type Count = Int where it >= 0

// No Map has room for more species.
pub const max_species = 1 << 32

// Chances are whole numbers of 10^-18, so they add up exactly and in any order.
pub const certain = 1_000_000_000_000_000_000
pub type Chance = Int where 0 <= it <= certain

// How far a Chance is proved to be above the exact one, at most. It's never below it, or a result
// that's exactly halfway between two figures could be rounded either way.
pub const max_chance_error = 170

// The number of ways to draw `size` of `total` individuals, one after another.
pub spec fn draws(total: Int, size: Int) -> Int {
  decreases size

  if size <= 0 { 1 } else { total * draws(total - 1, size - 1) }
}

// Whether `chance` is the share of all draws that include the species, or up to `error` more.
pub spec fn is_accurate(chance: Int, count: Int, size: Int, total: Int, error: Int) -> Bool {
  all = draws(total, size)
  hits = all - draws(total - count, size)
  all > 0 and (chance - error) * all <= certain * hits <= chance * all
}

// Whether `expected` is the sum of the species' exact chances, or up to `max_chance_error` more for
// each that was observed.
pub spec fn is_accurate_sum(expected: Int, counts: [Count], size: Int, total: Int) -> Bool {
  all = draws(total, size)
  hits = counts.sum(count => all - draws(total - count, size))
  error = counts.count(count => count > 0) * max_chance_error
  (expected - error) * all <= certain * hits <= expected * all
}
