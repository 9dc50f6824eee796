// For tests: slow, exact answers to check the figures against. They use none of the program's code.
import big { Integer }

// The number of ways to draw `size` of `total` individuals, one after another.
pub fn ways_to_draw(total: Int, size: Int) -> Integer {
  var ways = Integer.from_int(1)
  for drawn in 0..size { ways = ways.mul_int(total - drawn) }
  ways
}

// The chance that a sample misses `count` individuals, where `scale` stands for certainty. It's an
// exact fraction until it's rounded.
pub fn miss(count: Int, size: Int, total: Int, scale: i128, rounding: Round = :floor) -> i128 {
  missing = ways_to_draw(total - count, size).mul(Integer.from_i128(scale))
  rounded = missing.div_rounded(ways_to_draw(total, size), rounding)
  rounded?.to_i128() else panic("a chance is at most 1")
}

// How many species are in each sample that could be drawn. This uses no formula: it looks at every
// sample, as the set bits of a number.
pub fn species_in_each_sample<Species: Key + Copy>(animals: [Species], size: Int) -> List<Int> {
  var found = List<Int>()
  for bits in 0..(1 << animals.size) {
    var sample = List<Species>()
    for at, animal in animals {
      if ((bits >> at) & 1) == 1 { sample.push(animal) }
    }

    if sample.size == size { found.push(Set.of(sample).size) }
  }

  found
}
