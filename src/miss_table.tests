import ./exact
import ./series

fn MissTable.is_right_at(self, count: Count) -> Bool {
  0 <= exact.miss(count, @size, @total, scale: unit) - @miss(count) <= count
    and (@of_appearing(count) - series.of_appearing(count, @size, @total)).abs() <= 170
}

test "every small table matches the exact fraction" {
  for total in 0..=30 {
    for size in 0..=total {
      misses = MissTable(total, size, total)
      for count in 0..=total { expect misses.is_right_at(count) }
    }
  }
}

test "the longest table matches the exact fraction, however large the total" {
  total = each(20_000, 1_000_000, Int.max_value())
  misses = MissTable(max_steps, 60, total)
  for count in 0..=max_steps by 128 { expect misses.is_right_at(count) }
}

test "the entries stop where a sample is sure of a species, and the table still answers" {
  misses = MissTable(48_000, 300, 48_000)
  expect misses.entries.size == 11_201
  for count in [9_000, 11_200, 11_201, 47_700, 48_000] { expect misses.is_right_at(count) }
}
