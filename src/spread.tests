import ./exact { species_in_each_sample, ways_to_draw }
import ./series_variance

fn figure(counts: [Count], size: Count) -> Text { deviation(counts, size, counts.sum()).text() }

expect figure([40, 25, 3, 1, 1], 20) == "0.7834"
expect figure([1, 0, 1], 1) == "0.0000"
expect figure([9], 4) == "0.0000"

// Whether `shown` is the root of top / bottom, rounded to four places with a half going up.
fn is_root(shown: Deviation, top: Integer, bottom: Integer) -> Bool {
  scaled = top.mul_int(400_000_000)
  (low, high) = (max(2 * shown.units - 1, 0), 2 * shown.units + 1)
  bottom.mul_int(low * low).compare(scaled) <= 0 and scaled.compare(bottom.mul_int(high * high)) < 0
}

type Species = wren | robin | owl | jay | coot

test "the result is the spread over every possible sample" (seen: List<Species>) {
  animals = seen.first_items(10)
  counts: List<Count> = Species.all.map(species => animals.count(each => each == species))
  for size in 1..=animals.size {
    found = species_in_each_sample(animals, size)
    top = Integer.from_int(found.size * found.sum(each => each * each) - found.sum() * found.sum())
    bottom = Integer.from_int(found.size * found.size)
    expect is_root(deviation(counts, size, animals.size), top, bottom)
  }
}

// The formula as it's published, pair by pair, in exact fractions.
fn matches_formula(counts: [Count], size: Count) -> Bool {
  total = counts.sum()
  all = ways_to_draw(total, size)
  missing = counts.map(count => ways_to_draw(total - count, size))
  var top = Integer.from_int(0)
  for i, a in counts {
    top = top.add(missing[i].mul(all.sub(missing[i])))
    for j, b in counts[..i] {
      top = top.add(
        ways_to_draw(total - a - b, size).mul(all).sub(missing[i].mul(missing[j])).mul_int(2)
      )
    }
  }

  // Most small counts go by a table, so the series is tried on them too.
  by_series = rounded_root(series_variance.of(counts.filter(count => count > 0), size, total))
  is_root(deviation(counts, size, total), top, all.mul(all))
    and is_root(by_series, top, all.mul(all))
}

type Large = Int where 0 <= it <= 1 << 59
type Few = Int where 1 <= it <= 150

test "any counts match the formula" (drawn: List<(Large, u8)>, size: Few) {
  counts: List<Count> = drawn.first_items(8).map(((count, halvings)) => count >> (halvings % 8))
  if counts.sum() > 0 { expect matches_formula(counts, min(size, counts.sum())) }
}

type Small = Int where 0 <= it <= 8

test "small counts that many species share match the formula" (drawn: List<Small>, size: Few) {
  counts: List<Count> = drawn.first_items(20).map(count => count)
  if counts.sum() > 0 { expect matches_formula(counts, min(size, counts.sum())) }
}

test "a site matches the formula at every size, as its species become sure to turn up" {
  counts: List<Count> = [120, 0, 45, 1, 30, 1, 2, 9, 9]
  for size in 1..=counts.sum() { expect matches_formula(counts, size) }
}

test "a result that's exactly halfway is rounded up" {
  expect rounded_root(Integer.from_i128(9 * half_step_squared)).text() == "0.0002"
  expect rounded_root(Integer.from_i128(9 * half_step_squared - 1)).text() == "0.0001"
}

// The formula has terms in the thousands here, which cancel exactly.
test "a site of singletons has no spread at any size, however rich it is" {
  species = each(5000, 200_000)
  for size in [1, 2, species / 3, species - 1, species] {
    expect figure(List.filled(species, 1), size) == "0.0000"
  }
}

// Two individuals are of one species with a chance of about 1 / 5,000.
test "a small spread isn't lost among 5,000 huge counts" {
  expect figure(List.filled(5000, 1_000_000_000_000_000), 2) == "0.0141"
}
