// A table of the chances that a sample misses 0, 1, 2 … given individuals.
//
// Each follows from the one before in a single step, where the series takes up to 170 for each
// species. One table gives the chances of all of a site's species, and their variance.
import big { Integer }
import ./chance { Chance, Count, certain, draws, max_species }
import ./variance { exact_variance, misses_of }

part proofs/table_errors, proofs/moments

// A table is this much finer than a Chance, since a variance adds up an error for each pair.
const fineness = 1 << 32
const unit: i128 = i128(certain) * fineness
type Miss = i128 where 0 <= it <= unit

// No table is longer than this, which bounds its error.
pub const max_steps = 1 << 14

// How far a Miss is below the exact one, at most, in its own finer units. Each step rounds down by
// less than 1.
const max_miss_error = max_steps

// A sample that holds this many on average misses them with a chance below `max_miss_error`.
const sure_mean = 70

// It answers for every count up to `reach`. The entries stop where the chance is too small to show.
pub type MissTable {
  pub readonly reach: Count,
  pub readonly size: Count,
  pub readonly total: Count,
  entries: List<Miss>,
}
  claim @reach <= @total and @size <= @total
  claim 1 <= @entries.size <= max_steps + 1 and @entries[0] == unit
  claim @entries.size <= @total - @size + 1
  claim every count in 0..=@reach {
    is_close(entry(@entries, count), count, @size, @total, max_miss_error)
  }

spec fn entry(entries: [Miss], count: Int) -> Int {
  claim 0 <= result <= unit

  if 0 <= count < entries.size { entries[count] } else { 0 }
}

// Whether `miss` is the share of all draws that miss `count` individuals, or up to `error` less.
spec fn is_close(miss: Int, count: Int, size: Int, total: Int, error: Int) -> Bool {
  all = draws(total, size)
  all > 0 and miss * all <= unit * draws(total - count, size) <= (miss + error) * all
}

// How many steps a table takes. It stops short of `reach` where a miss becomes too rare to show.
pub fn steps_to(reach: Count, size: Count, total: Count) -> Count {
  proved require size <= total

  steps = min(reach, total - size)
  is_sure = i128(steps) * size > i128(sure_mean) * total
  if is_sure { Int(i128(sure_mean) * total / size) } else { steps }
}

pub fn MissTable.new(reach: Count, size: Count, total: Count) -> MissTable {
  proved require reach <= total and size <= total and steps_to(reach, size, total) <= max_steps
  claim result.reach == reach and result.size == size and result.total == total

  steps = steps_to(reach, size, total)
  var entries: List<Miss> = [unit]
  proof chance.draws_are_counts(total, size)
  for count in 0..steps {
    invariant entries.size == count + 1 and entries[0] == unit
    invariant every at in 0..=count { is_close(entries[at], at, size, total, at) }

    next = one_more(entries[count], size, total - count)
    proof step_stays_close(entries[count], next, count, size, total)
    entries.push(next)
  }

  prove every count in 0..=reach {
    is_close(entry(entries, count), count, size, total, max_miss_error)
  } by {
    if count > steps { sure_miss_is_close(count, size, total) }
  }

  MissTable { reach, size, total, entries }
}

// A sample from the pool misses one more individual with the chance (pool - size) / pool. This is
// quicker than `mul_div` for a huge pool.
fn one_more(miss: Miss, size: Count, pool: Count) -> Miss {
  proved require size < pool
  claim result * pool <= miss * (pool - size) < (result + 1) * pool

  miss / pool * (pool - size) + miss % pool * (pool - size) / pool
}

fn MissTable.miss(self, count: Count) -> Miss {
  claim result == entry(@entries, count)

  if count < @entries.size { @entries[count] } else { 0 }
}

// Whether the chance of missing that many individuals is large enough to have an entry.
pub fn MissTable.can_miss(self, count: Count) -> Bool { count < @entries.size }

// This promises all that `series.of_appearing` does.
pub fn MissTable.of_appearing(self, count: Count) -> Chance {
  proved require count <= @reach
  claim chance.is_accurate(result, count, @size, @total, chance.max_chance_error)
  claim if count == 0 { result == 0 }
  claim if count > 0 and @size == @total { result == certain }

  certain - Int(@miss(count) / fineness)
}

// This is the mean square of how many species are missed, less the square of their mean.
pub fn MissTable.variance(self, counts: [Count]) -> Integer {
  proved require counts.is_sorted() and counts.size <= max_species and @covers_pairs(counts)
  claim variance.is_variance(result.value(), counts, @size, @total)

  mean = Integer.from_i128(@mean_missed(counts))
  pairs = @mean_pairs_missed(counts)

  // What rounding can take off is added back, so that a root that's exactly halfway is rounded up.
  lost = Integer.from_int(counts.size).mul_int(counts.size).mul_int(max_miss_error)
  fine = pairs.add(mean).add(lost).mul(Integer.from_i128(unit)).sub(mean.mul(mean))
  squared = fine.div_rounded(Integer.from_i128(i128(fineness) * fineness), :ceiling) else never
  proof moments_are_near(squared.value(), mean.value(), pairs.value(), counts, self)
  squared
}

// Whether `mean` is `added_up` divided among all the draws, or less by up to `max_miss_error` for
// each of its terms.
spec fn MissTable.is_mean(self, mean: Int, added_up: Int, terms: Int) -> Bool {
  all = draws(@total, @size)
  mean * all <= unit * added_up <= (mean + max_miss_error * terms) * all
}

// Whether the table reaches the individuals of any two of these species together.
pub spec fn MissTable.covers_pairs(self, counts: [Count]) -> Bool {
  counts.sum() <= @total and every count in counts { min(2 * count, @total) <= @reach }
}

// How many ordered pairs of species are missed, added up over all the draws.
spec fn pairs_missed(counts: [Count], size: Int, total: Int) -> Int {
  last = counts.last() else return 0
  earlier = counts[..counts.size - 1]
  pairs_missed(earlier, size, total) + 2 * misses_of(earlier, size, total - last)
}

// How many species a sample misses, on average.
fn MissTable.mean_missed(self, counts: [Count]) -> i128 {
  proved require counts.size <= max_species and every count in counts { count <= @reach }
  claim result >= 0 and @is_mean(result, misses_of(counts, @size, @total), counts.size)

  proof entry_sum_is_close(self, counts, 0)  // The entries' errors add up, and do no more.
  var mean: i128 = 0
  for at, count in counts {
    invariant mean == entry_sum(@entries, counts[..at], 0) and 0 <= mean <= unit * at

    mean += @miss(count)
  }

  mean
}

// The species that share a count.
data Group { count: Count, species: Species }
type Species = Int where 0 <= it <= max_species

// How many ordered pairs of species a sample misses, on average. The species that share a count are
// taken together, and a rich site has few different counts.
fn MissTable.mean_pairs_missed(self, counts: [Count]) -> Integer {
  proved require counts.is_sorted() and counts.size <= max_species and @covers_pairs(counts)
  claim @is_mean(
    result.value(),
    pairs_missed(counts, @size, @total),
    counts.size * (counts.size - 1),
  )
  claim never panics
  claim terminates

  var pairs = Integer.from_int(0), earlier = List<Group>(), start = 0
  while start < counts.size and @can_miss(counts[start]) {
    invariant 0 <= start <= counts.size and pairs.value() == pair_sum(@entries, counts[..start])
    invariant earlier.sum(group => group.species) == start
    invariant every added: Int {
      group_sum(@entries, earlier, added) == entry_sum(@entries, counts[..start], added)
    }

    decreases counts.size - start

    count = counts[start]
    species = counts[start..].partition_point(other => other == count)
    proof group_adds_up(@entries, counts, start, start + species, count)
    with_earlier = @mean_missed_with(count, earlier)
    with_alike = @miss(2 * count) * (species - 1)
    pairs = pairs.add(Integer.from_i128(2 * with_earlier + with_alike).mul_int(species))
    earlier.push(Group { count, species })
    start += species
  }

  proof sure_pairs_add_nothing(@entries, counts, start)
  proof pair_sum_is_close(self, counts)
  pairs
}

// How many of the groups' species a sample misses along with `count` other individuals, on average.
fn MissTable.mean_missed_with(self, count: Count, groups: [Group]) -> i128 {
  proved require count <= max_steps and every group in groups { group.count <= max_steps }
  proved require groups.sum(group => group.species) <= max_species
  claim result == group_sum(@entries, groups, count) and 0 <= result <= unit * max_species

  var mean: i128 = 0
  for at, group in groups {
    invariant 0 <= mean <= unit * groups[..at].sum(each => each.species)

    mean += @miss(count + group.count) * group.species
  }

  mean
}
