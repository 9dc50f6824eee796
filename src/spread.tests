import server/scenarios { CommandResult, run_command }
import ./exact { species_in_each_sample, ways_to_draw }
import ./main { run_on, with_tool }
import ./series_variance

fn figure(counts: [Count], size: Count) -> Text { deviation(counts, size, counts.sum()).text() }

expect figure([40, 25, 3, 1, 1], 20) == "0.7834"
expect figure([1, 0, 1], 1) == "0.0000"
expect figure([9], 4) == "0.0000"

// Whether `shown` is the root of top / bottom, rounded to four places with a half going up.
fn is_root(shown: Deviation, top: Integer, bottom: Integer) -> Bool {
  scaled = top.mul_int(400_000_000)
  (low, high) = (max(2 * shown.units - 1, 0), 2 * shown.units + 1)
  bottom.mul_int(low * low).compare(scaled) <= 0 and scaled.compare(bottom.mul_int(high * high)) < 0
}

type Species = wren | robin | owl | jay | coot

test "the result is the spread over every possible sample" (seen: List<Species>) {
  animals = seen.first_items(10)
  counts: List<Count> = Species.all.map(species => animals.count(each => each == species))
  for size in 1..=animals.size {
    found = species_in_each_sample(animals, size)
    top = Integer.from_int(found.size * found.sum(each => each * each) - found.sum() * found.sum())
    bottom = Integer.from_int(found.size * found.size)
    expect is_root(deviation(counts, size, animals.size), top, bottom)
  }
}

// The formula as it's published, pair by pair, in exact fractions.
fn matches_formula(counts: [Count], size: Count) -> Bool {
  total = counts.sum()
  all = ways_to_draw(total, size)
  missing = counts.map(count => ways_to_draw(total - count, size))
  var top = Integer.from_int(0)
  for i, a in counts {
    top = top.add(missing[i].mul(all.sub(missing[i])))
    for j, b in counts[..i] {
      top = top.add(
        ways_to_draw(total - a - b, size).mul(all).sub(missing[i].mul(missing[j])).mul_int(2)
      )
    }
  }

  // Most small counts go by a table, so the series is tried on them too.
  by_series = rounded_root(series_variance.of(counts.filter(count => count > 0), size, total))
  is_root(deviation(counts, size, total), top, all.mul(all))
    and is_root(by_series, top, all.mul(all))
}

type Large = Int where 0 <= it <= 1 << 59
type Few = Int where 1 <= it <= 150

test "any counts match the formula" (drawn: List<(Large, u8)>, size: Few) {
  counts: List<Count> = drawn.first_items(8).map(((count, halvings)) => count >> (halvings % 8))
  if counts.sum() > 0 { expect matches_formula(counts, min(size, counts.sum())) }
}

type Small = Int where 0 <= it <= 8

test "small counts that many species share match the formula" (drawn: List<Small>, size: Few) {
  counts: List<Count> = drawn.first_items(20).map(count => count)
  if counts.sum() > 0 { expect matches_formula(counts, min(size, counts.sum())) }
}

test "a site matches the formula at every size, as its species become sure to turn up" {
  counts: List<Count> = [120, 0, 45, 1, 30, 1, 2, 9, 9]
  for size in 1..=counts.sum() { expect matches_formula(counts, size) }
}

test "a result that's exactly halfway is rounded up" {
  expect rounded_root(Integer.from_i128(9 * half_step_squared)).text() == "0.0002"
  expect rounded_root(Integer.from_i128(9 * half_step_squared - 1)).text() == "0.0001"
}

// The formula has terms in the thousands here, which cancel exactly.
test "a site of singletons has no spread at any size, however rich it is" {
  species = each(5000, 200_000)
  for size in [1, 2, species / 3, species - 1, species] {
    expect figure(List.filled(species, 1), size) == "0.0000"
  }
}

// Two individuals are of one species with a chance of about 1 / 5,000.
test "a small spread isn't lost among 5,000 huge counts" {
  expect figure(List.filled(5000, 1_000_000_000_000_000), 2) == "0.0141"
}

// ## The whole command

test "--sd adds a column to the table" with scenarios {
  with_tool(() => {
    expect run_command("--sd birds.csv") == CommandResult {
      stdout: """
        Compared at a sample of 20 individuals

        Site   Individuals  Observed species  Expected species  Standard deviation
        Marsh           20                 4            4.0000              0.0000
        Wood            70                 5            3.2134              0.7834

        """,
    }
  })
}

const dune_and_heath = """
  site;species;count
  "Dune, ""north""\";sp1;20
  "Dune, ""north""\";sp2;1
  "Dune, ""north""\";sp3;1
  "Dune, ""north""\";sp4;1
  "Dune, ""north""\";sp5;1
  "Dune, ""north""\";sp6;1
  "Dune, ""north""\";sp7;1
  "Dune, ""north""\";sp8;0
  Heath;sp1;5
  Heath;sp2;5
  Heath;sp3;3
  heath;SP3;2
  """

test "--sd adds a column to the curves, whose separator is always a comma" with scenarios {
  with_tool(() => {
    expect run_command("--curve 5 --sd", input: dune_and_heath) == CommandResult {
      stdout: """
        site,size,expected,sd
        "Dune, ""north""\",5,2.1538,0.8631
        "Dune, ""north""\",10,3.3077,1.0659
        "Dune, ""north""\",15,4.4615,1.0824
        "Dune, ""north""\",20,5.6154,0.9231
        "Dune, ""north""\",25,6.7692,0.4213
        "Dune, ""north""\",26,7.0000,0.0000
        Heath,5,2.7483,0.4363
        Heath,10,2.9990,0.0316
        Heath,15,3.0000,0.0000

        """,
    }
  })
}

test "with --size, the curves end there and are ranked there" with scenarios {
  records = dune_and_heath.replace(";", ",")
  with_tool(() => {
    expect run_command("--curve 1 --size 3 --sd", input: records) == CommandResult {
      stdout: """
        site,size,expected,sd
        Heath,1,1.0000,0.0000
        Heath,2,1.7143,0.4518
        Heath,3,2.2088,0.5450
        "Dune, ""north""\",1,1.0000,0.0000
        "Dune, ""north""\",2,1.4154,0.4928
        "Dune, ""north""\",3,1.6846,0.6798

        """,
    }
  })
}

test "curves and their spread are accurate where many species share a count" with scenarios {
  var rows = ""
  for site in 0..2 {
    for rank in 1..=30 { rows.add("S{site},sp{rank},{(60 + site) / rank}\n") }
  }

  with_tool(() => {
    expect run_on(rows, "--curve 50 --sd") == CommandResult {
      stdout: """
        site,size,expected,sd
        S0,50,18.8358,2.0380
        S0,100,25.3798,1.7222
        S0,150,28.5130,1.1159
        S0,200,29.8130,0.4244
        S0,231,30.0000,0.0000
        S1,50,18.7949,2.0394
        S1,100,25.3413,1.7272
        S1,150,28.4861,1.1247
        S1,200,29.8018,0.4365
        S1,231,30.0000,0.0000
        S1,232,30.0000,0.0000

        """,
    }
  })
}

test "curves and their spread are accurate for huge counts" with scenarios {
  rows = """
    Reef,sp1,6000000000000000000
    Reef,sp2,2999999999999999994
    Reef,sp3,3
    Reef,sp4,2
    Reef,sp5,1
    Lagoon,sp1,999999999999999999
    Lagoon,sp2,1
    """

  with_tool(() => {
    expect run_on(rows, "--curve 4000000000000000000 --sd") == CommandResult {
      stdout: """
        site,size,expected,sd
        Reef,1000000000000000000,2.6187,0.6882
        Reef,4000000000000000000,3.9643,0.7761
        Reef,8000000000000000000,4.8752,0.3352
        Reef,9000000000000000000,5.0000,0.0000
        Lagoon,1000000000000000000,2.0000,0.0000

        """,
    }
  })
}
