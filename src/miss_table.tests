import ./series

// Works out C(total - count, size) / C(total, size) as an exact fraction, one draw at a time, and
// only then rounds it down.
fn exact_miss(count: Int, size: Int, total: Int) -> i128 {
  var misses = Integer.from_i128(unit), all = Integer.from_int(1)
  for drawn in 0..size {
    misses = misses.mul_int(total - count - drawn)
    all = all.mul_int(total - drawn)
  }

  misses.div_rounded(all, :floor)?.to_i128() else panic("a chance is at most 1")
}

fn MissTable.is_right_at(self, count: Count) -> Bool {
  0 <= exact_miss(count, @size, @total) - @miss(count) <= count
    and (@of_appearing(count) - series.of_appearing(count, @size, @total)).abs() <= 170
}

test "every small case matches the exact fraction" {
  for total in 0..=30 {
    for size in 0..=total {
      misses = MissTable(total, size, total)
      for count in 0..=total { expect misses.is_right_at(count) }
    }
  }
}

test "so does the longest table, however large the total" {
  total = each(20_000, 1_000_000, Int.max_value())
  misses = MissTable(max_steps, 60, total)
  for count in 0..=max_steps by 128 { expect misses.is_right_at(count) }
}

test "the entries stop where a sample is sure of a species, and the table still answers" {
  misses = MissTable(48_000, 300, 48_000)
  expect misses.entries.size == 11_201
  for count in [9_000, 11_200, 11_201, 47_700, 48_000] { expect misses.is_right_at(count) }
}
