import ./exact

fn exact_chance(count: Int, size: Int, total: Int) -> Int {
  certain - Int(exact.miss(count, size, total, scale: certain, rounding: :half_even))
}

// Each of up to 170 terms is rounded by less than 1.
fn is_close(chance: Int, expected: Int) -> Bool { (chance - expected).abs() <= 170 }

expect of_appearing(1, 1, 2) == certain / 2
expect of_appearing(2, 2, 5) == certain / 10 * 7
expect of_appearing(0, 0, 0) == 0
expect of_appearing(3, 0, 5) == 0

test "every small case matches the exact fraction" {
  for total in 0..=40 {
    for count in 0..=total {
      for size in 0..=total {
        expect is_close(of_appearing(count, size, total), exact_chance(count, size, total))
      }
    }
  }
}

type Few = Int where 0 <= it <= 400

test "any counts match the exact fraction" (few: Few, a: Count, b: Count) {
  (many, total) = (min(a, b), max(a, b))
  size = min(few, total)
  expected = exact_chance(many, size, total)
  expect is_close(of_appearing(many, size, total), expected)
  expect is_close(of_appearing(size, many, total), expected)  // The formula is symmetric.
}

test "the chance is right on both sides of sure_mean, where the terms are largest" {
  total = each(1_000_000, Int.max_value())
  for mean in 1..=60 {
    count = total / 1000 * mean - 1
    expect is_close(of_appearing(count, 1000, total), exact_chance(count, 1000, total))
  }
}

test "a singleton's chance is the share that's sampled" {
  expect of_appearing(1, 3_000_000_000_000_000_000, 4_000_000_000_000_000_000) == certain / 4 * 3
}

// These have too many factors for `exact_chance`. The answers are from Stirling's series, worked to
// 80 digits.
test "billions of a species in a sample of billions" {
  total = 9_000_000_000_000_000_000
  expect is_close(of_appearing(3_000_000_000, 3_000_000_000, total), 632_120_558_951_184_159)
  expect is_close(of_appearing(10_000_000_000, 9_000_000_000, total), 999_954_600_070_716_737)
  expect is_close(of_appearing(20_000_000_000, 15_000_000_000, total), 999_999_999_999_996_662)
  expect is_close(of_appearing(20_000_000_000, 21_599_999_999, total), 1_000_000_000_000_000_000)
}
