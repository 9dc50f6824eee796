part of miss_table

// Why a table's rounding errors stay small, in its entries and in the sums of them.

proof fn one_fewer_in_pool(pool: Int, size: Int) {
  require size >= 0
  claim draws(pool - 1, size) * pool == draws(pool, size) * (pool - size)
  decreases size

  if size > 0 { one_fewer_in_pool(pool - 1, size - 1) }
}

// A step shrinks the error so far, and adds less than 1.
proof fn step_stays_close(miss: Int, next: Int, count: Int, size: Int, total: Int) {
  spec pool = total - count

  require count >= 0, 0 <= size < pool, is_close(miss, count, size, total, count)
  require next * pool <= miss * (pool - size) < (next + 1) * pool

  claim is_close(next, count + 1, size, total, count + 1)

  one_fewer_in_pool(pool, size)
  (all, missing) = (draws(total, size), draws(pool, size))
  mul_monotonic(next * pool, miss * (pool - size), all)
  mul_monotonic(miss * all, unit * missing, pool - size)
  prove next * all * pool <= unit * draws(pool - 1, size) * pool
  mul_monotonic(unit * missing, (miss + count) * all, pool - size)
  mul_monotonic((miss + count) * (pool - size), (next + count + 1) * pool, all)
  prove unit * draws(pool - 1, size) * pool <= (next + count + 1) * all * pool
}

proof fn sure_miss_is_close(count: Int, size: Int, total: Int) {
  require 1 <= count <= total, 0 <= size <= total
  require size > total - count or count * size >= sure_mean * total
  claim is_close(0, count, size, total, max_miss_error)

  chance.draws_are_counts(total, size)
  if size <= total - count { chance.miss_is_rare(sure_mean, count, size, total) }
}

spec fn entry_sum(entries: [Miss], counts: [Count], added: Int) -> Int {
  counts.sum(count => entry(entries, added + count))
}

spec fn group_sum(entries: [Miss], groups: [Group], added: Int) -> Int {
  groups.sum(group => entry(entries, added + group.count) * group.species)
}

spec fn pair_sum(entries: [Miss], counts: [Count]) -> Int {
  last = counts.last() else return 0
  earlier = counts[..counts.size - 1]
  pair_sum(entries, earlier) + 2 * entry_sum(entries, earlier, last)
}

proof fn entry_sum_is_close(misses: MissTable, counts: [Count], added: Int) {
  spec sum = entry_sum(misses.entries, counts, added)
  spec exact = misses_of(counts, misses.size, misses.total - added)

  require added >= 0, every count in counts { added + count <= misses.reach }

  claim misses.is_mean(sum, exact, counts.size)

  decreases counts.size

  if counts.last() is some(last) {
    entry_sum_is_close(misses, counts[..counts.size - 1], added)
    prove is_close(
      entry(misses.entries, added + last),
      added + last,
      misses.size,
      misses.total,
      max_miss_error,
    )
  }
}

proof fn pair_sum_is_close(misses: MissTable, counts: [Count]) {
  require misses.covers_pairs(counts)
  claim misses.is_mean(
    pair_sum(misses.entries, counts),
    pairs_missed(counts, misses.size, misses.total),
    counts.size * (counts.size - 1),
  )
  decreases counts.size

  if counts.last() is some(last) {
    earlier = counts[..counts.size - 1]
    pair_sum_is_close(misses, earlier)
    entry_sum_is_close(misses, earlier, last)
  }
}

// What the species from `start` to `end` add, if they all have the same count.
proof fn group_adds_up(entries: [Miss], counts: [Count], start: Int, end: Int, count: Int) {
  spec species = end - start

  require 0 <= start <= end <= counts.size, every at in start..end { counts[at] == count }

  claim every added: Int {
    entry_sum(entries, counts[..end], added)
      == entry_sum(entries, counts[..start], added) + entry(entries, added + count) * species
  }

  claim pair_sum(entries, counts[..end])
    == pair_sum(entries, counts[..start])
      + (2 * entry_sum(entries, counts[..start], count) + entry(entries, 2 * count) * (species - 1))
        * species

  decreases end

  if start < end { group_adds_up(entries, counts, start, end - 1, count) }
}

proof fn sure_pairs_add_nothing(entries: [Miss], counts: [Count], start: Int) {
  require 0 <= start <= counts.size, every at in start..counts.size { counts[at] >= entries.size }
  claim pair_sum(entries, counts) == pair_sum(entries, counts[..start])
  decreases counts.size

  if start < counts.size {
    (earlier, last) = (counts[..counts.size - 1], counts[counts.size - 1])
    sure_pairs_add_nothing(entries, earlier, start)
  }
}
