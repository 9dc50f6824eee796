// The chances that a sample misses 0, 1, 2 … given individuals.
//
// Each follows from the one before in a single step, where the series in chance.stet takes up to
// 170 for each species. So one table serves all of a site's species, unless a sample can miss
// counts so large that it would take longer to reach them.
import ./chance { Chance, Count, certain, draws }

// A table is this much finer than a Chance, since a variance adds up an error for each pair.
pub const fineness = 1 << 32
pub const unit: i128 = i128(certain) * fineness
pub type Miss = i128 where 0 <= it <= unit

// Beyond either of these, the series are quicker.
const max_steps = 1 << 14
const max_steps_per_species = 16

// How far a Miss is below the exact one, at most. Each step rounds down by less than 1.
pub const max_error = max_steps

// A sample that holds this many on average misses them with a chance that's below `max_error`.
const sure_mean = 70

// It answers for every count up to `reach`. The entries stop where the chance is too small to show.
pub type MissTable {
  pub readonly reach: Count,
  pub readonly size: Count,
  pub readonly total: Count,
  entries: List<Miss>,
}
  claim @reach <= @total and @size <= @total
  claim 1 <= @entries.size <= max_steps + 1 and @entries[0] == unit
  claim @entries.size <= @total - @size + 1
  claim every count in 0..=@reach {
    is_close(entry(@entries, count), count, @size, @total, max_error)
  }

spec fn entry(entries: [Miss], count: Int) -> Int {
  claim 0 <= result <= unit

  if 0 <= count < entries.size { entries[count] } else { 0 }
}

// Whether `miss` is the share of all draws that miss `count` individuals, or up to `error` less.
spec fn is_close(miss: Int, count: Int, size: Int, total: Int, error: Int) -> Bool {
  all = draws(total, size)
  all > 0 and miss * all <= unit * draws(total - count, size) <= (miss + error) * all
}

// Returns none if the table would be too long to be worth it for that many species.
pub fn up_to(reach: Count, size: Count, total: Count, species: Size) -> MissTable? {
  proved require reach <= total and size <= total
  claim if result is some(made) {
    made.reach == reach and made.size == size and made.total == total
  }

  var steps = min(reach, total - size)
  if i128(steps) * size > i128(sure_mean) * total { steps = Int(i128(sure_mean) * total / size) }
  if steps > min(max_steps, max_steps_per_species * species) { return none }

  var entries: List<Miss> = [unit]
  for count in 0..steps { entries.push(one_more(entries[count], size, total - count)) }
  MissTable { reach, size, total, entries }
}

// A sample from the pool misses one more individual with the chance (pool - size) / pool. This is
// quicker than `mul_div` for a huge pool.
fn one_more(miss: Miss, size: Count, pool: Count) -> Miss {
  proved require size < pool
  claim result * pool <= miss * (pool - size) < (result + 1) * pool

  miss / pool * (pool - size) + miss % pool * (pool - size) / pool
}

fn MissTable.miss(self, count: Count) -> Miss {
  claim result == entry(@entries, count)

  if count < @entries.size { @entries[count] } else { 0 }
}

// This promises all that `chance.of_appearing` does.
pub fn MissTable.of_appearing(self, count: Count) -> Chance {
  proved require count <= @reach
  claim chance.is_accurate(result, count, @size, @total, chance.max_error)
  claim if count == 0 { result == 0 }
  claim if count > 0 and @size == @total { result == certain }

  certain - Int(@miss(count) / fineness)
}
