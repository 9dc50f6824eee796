fn row(site: Str, expected: rarefaction.Expected) -> Row {
  Row { site, individuals: 9, observed: 9, expected }
}

// The claims stop at the library's formatting of a decimal and of a table.
test "large figures get commas, and the columns widen to fit" {
  rows = [
    Row { site: "\u{68ee}", individuals: 1_234_567, observed: 2, expected: chance.certain / 800 },
    Row {
      site: "Cloud forest",
      individuals: Int.max_value(),
      observed: 12_345,
      expected: 1234 * i128(chance.certain),
    },
  ]
  expect comparison_as_table(Comparison { size: 2000, rows }, with_sd: false) == """
    Compared at a sample of 2,000 individuals

    Site                        Individuals  Observed species  Expected species
    Cloud forest  9,223,372,036,854,775,807            12,345        1,234.0000
    \u{68ee}                            1,234,567                 2            0.0013

    """
}

test "digits that aren't shown don't rank the sites" {
  step = chance.certain / 10_000
  rows = [
    row("low", step),
    row("first", 2 * step - 1),
    row("second", 2 * step + 1),
    row("high", 3 * step),
  ]
  expect ranked(rows).map(each => each.site) == ["high", "first", "second", "low"]
}
