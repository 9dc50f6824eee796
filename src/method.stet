// Chooses how to work out a site's figures. There are two methods, which keep the same promises:
//
//                    Expected species    Variance
//     The promise    chance.stet         variance.stet
//     By a table     miss_table.stet     miss_table.stet
//     By a series    series.stet         series_variance.stet
//
// A table takes a step for each count up to the largest that a sample can miss, and then serves all
// the species. It's much the quicker for most sites. The series take each species by itself,
// however large its count, so they're the fallback.
import big { Integer }
import ./chance { Count, certain, max_species }
import ./miss_table { MissTable }
import ./series
import ./series_variance
import ./variance

// Beyond either of these, or `miss_table.max_steps`, the series are quicker.
const max_steps_per_species = 16
const max_pairs_per_species = 512

// This is in units of 10^-18 species, like a Chance.
pub fn expected_species(counts: [Count], size: Count, total: Count) -> i128 {
  require size <= total
  proved require every count in counts { count <= total }
  claim chance.is_accurate_sum(result, counts, size, total)
  claim 0 <= result <= counts.count(count => count > 0) * certain
  claim if size == total { result == counts.count(count => count > 0) * certain }

  misses = table_if_quick(counts.max() else 0, size, total, species: counts.size)
  var expected: i128 = 0
  for at, count in counts {
    invariant 0 <= expected <= counts[..at].count(each => each > 0) * certain

    expected += misses?.of_appearing(count) else series.of_appearing(count, size, total)
  }

  expected
}

pub fn variance(counts: [Count], size: Count, total: Count) -> Integer {
  proved require size <= total and counts.sum() <= total and counts.size <= max_species
  proved require every count in counts { 1 <= count <= total }
  claim variance.is_variance(result.value(), counts, size, total)

  // A table has to reach the individuals of any two species together.
  largest = counts.max() else 0
  reach = largest + min(largest, total - largest)
  if table_if_quick(reach, size, total, species: counts.size) is some(misses) {
    sorted = counts.sorted()
    proof variance.order_is_ignored(counts, sorted, size, total)
    if is_quick_for_pairs(misses, sorted) { return misses.variance(sorted) }
  }

  series_variance.of(counts, size, total)
}

// Returns none if the table would be too long to be worth it for that many species.
fn table_if_quick(reach: Count, size: Count, total: Count, species: Size) -> MissTable? {
  proved require reach <= total and size <= total
  claim if result is some(misses) {
    misses.reach == reach and misses.size == size and misses.total == total
  }

  most = min(miss_table.max_steps, max_steps_per_species * species)
  if miss_table.steps_to(reach, size, total) <= most { MissTable(reach, size, total) } else { none }
}

// A table's variance takes a step for each pair of different counts that a sample can miss.
fn is_quick_for_pairs(misses: MissTable, counts: [Count]) -> Bool {
  proved require counts.is_sorted()

  groups = counts.chunks_by(count => count).count(alike => misses.can_miss(alike[0]))
  i128(groups) * groups / 2 <= i128(max_pairs_per_species) * counts.size
}
