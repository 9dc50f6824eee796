import ./series

fn table_for(reach: Count, size: Count, total: Count) -> MissTable {
  up_to(reach, size, total, species: 2000) else panic("it's short enough")
}

// Works out C(total - count, size) / C(total, size) as an exact fraction, one draw at a time, and
// only then rounds it down.
fn exact_miss(count: Int, size: Int, total: Int) -> i128 {
  var misses = Integer.from_i128(unit), all = Integer.from_int(1)
  for drawn in 0..size {
    misses = misses.mul_int(total - count - drawn)
    all = all.mul_int(total - drawn)
  }

  misses.div_rounded(all, :floor)?.to_i128() else panic("a chance is at most 1")
}

fn MissTable.is_right_at(self, count: Count) -> Bool {
  0 <= exact_miss(count, @size, @total) - @miss(count) <= count
    and (@of_appearing(count) - series.of_appearing(count, @size, @total)).abs() <= 170
}

test "every small case matches the exact fraction" {
  for total in 0..=30 {
    for size in 0..=total {
      misses = table_for(total, size, total)
      for count in 0..=total { expect misses.is_right_at(count) }
    }
  }
}

test "so does the longest table, however large the total" {
  total = each(20_000, 1_000_000, Int.max_value())
  misses = table_for(max_steps, 60, total)
  for count in 0..=max_steps by 128 { expect misses.is_right_at(count) }
}

test "the entries stop where a sample is sure of a species, and the table still answers" {
  misses = table_for(48_000, 300, 48_000)
  expect misses.entries.size == 11_201
  for count in [9_000, 11_200, 11_201, 47_700, 48_000] { expect misses.is_right_at(count) }
}

test "there's no table that would take longer than the series" {
  expect up_to(32, 1, 1000, species: 2) is not none
  expect up_to(33, 1, 1000, species: 2) is none
  expect up_to(max_steps + 1, 1, 1_000_000, species: 1_000_000) is none
  expect up_to(Int.max_value(), 0, Int.max_value(), species: 5) is none
}

test "pairs are quick unless very many of the counts that a sample can miss are different" {
  misses = table_for(10_000, 10, 20_000_000)
  expect misses.is_quick_for_pairs(List.filled_by(1000, at => at + 1))
  expect not misses.is_quick_for_pairs(List.filled_by(5000, at => at + 1))
  expect misses.is_quick_for_pairs(List.filled_by(5000, at => at / 10 + 1))
  expect table_for(10_000, 2_000_000, 20_000_000)
    .is_quick_for_pairs(List.filled_by(5000, at => at + 1))
}
