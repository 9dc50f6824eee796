fn table_for(reach: Count, size: Count, total: Count) -> MissTable {
  table_if_quick(reach, size, total, species: 2000) else panic("it's short enough")
}

test "a rich site gets a table of any length that's allowed" {
  total = each(20_000, 1_000_000, Int.max_value())
  expect table_if_quick(miss_table.max_steps, 60, total, species: 2000) is not none
  expect table_if_quick(48_000, 300, 48_000, species: 2000) is not none
}

test "there's no table that would take longer than the series" {
  expect table_if_quick(32, 1, 1000, species: 2) is not none
  expect table_if_quick(33, 1, 1000, species: 2) is none
  expect table_if_quick(miss_table.max_steps + 1, 1, 1_000_000, species: 1_000_000) is none
  expect table_if_quick(Int.max_value(), 0, Int.max_value(), species: 5) is none
}

test "pairs are quick unless very many of the counts that a sample can miss are different" {
  misses = table_for(10_000, 10, 20_000_000)
  expect is_quick_for_pairs(misses, List.filled_by(1000, at => at + 1))
  expect not is_quick_for_pairs(misses, List.filled_by(5000, at => at + 1))
  expect is_quick_for_pairs(misses, List.filled_by(5000, at => at / 10 + 1))
  large_sample = table_for(10_000, 2_000_000, 20_000_000)
  expect is_quick_for_pairs(large_sample, List.filled_by(5000, at => at + 1))
}

test "a table and the series agree on a rich site, far beyond the digits that are shown" {
  counts: List<Count> = List.filled_by(300, at => 900 / (at + 1))
  (size, total) = (each(2, 100, 2000, 5000), counts.sum())
  misses = table_if_quick(1800, size, total, counts.size) else panic("it's short enough")
  gap = series_variance.of(counts, size, total).sub(misses.variance(counts.sorted()))
  expect gap.abs()
      .compare(Integer.from_int(certain).mul_int(variance.max_variance_error * 300 * 300))
    <= 0
}
