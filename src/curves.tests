test "the sizes are the multiples, the shared size and the end, and they're counted right" {
  for end in 1..=20 {
    for shared_size in 1..=end {
      for step in 1..=22 {
        every_size = List.filled_by(end, at => at + 1)
        expected = every_size.filter(size => size % step == 0 or size == shared_size or size == end)
        expect sizes(step, shared_size, end) == expected
        expect line_count(step, shared_size, end) == expected.size
      }
    }
  }
}

test "sizes up to the largest total don't overflow" {
  most = Int.max_value()
  expect sizes(most, 1, most) == [1, most]
  expect sizes(most - 1, most, most) == [most - 1, most]
  expect line_count(1, 1, most) == most
}
