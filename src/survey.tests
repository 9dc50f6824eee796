fn summary(survey: Survey) -> List<Text> {
  survey.sites.values().map(site => "{site.name}: {site.counts.values()} of {site.total}")
}

test "counts add up by site and species" {
  var survey = Survey()
  survey.add("Wood", "wren", 2)
  survey.add("Marsh", "wren", 7)
  survey.add("Wood", "robin", 1)
  survey.add("Wood", "wren", 3)
  expect summary(survey) == ["Wood: [5, 1] of 6", "Marsh: [7] of 7"]
}

test "case, spacing and how an accent is typed don't make a new name" {
  var survey = Survey()
  survey.add("Pr\u{e9}", "Parus major", 1)
  survey.add("PRE\u{301}", " parus \u{a0}major", 1)
  survey.add("Pr\u{e9}", "Parus minor", 1)
  expect summary(survey) == ["Pr\u{e9}: [2, 1] of 3"]
}

test "a species with a count of 0 isn't observed" {
  var site = Site { name: "Wood" }
  site.add("wren", 0)
  site.add("robin", 4)
  expect site.observed_species() == 1
}

test "a total that doesn't fit is refused" {
  var survey = Survey()
  survey.add("Wood", "wren", Int.max_value())
  survey.add("Marsh", "wren", 1)
  expect survey.add("Wood", "robin", 1) fails TooMany {}
  expect survey.sites.values().map(site => site.counts.values()) == [[Int.max_value()], [1]]
}

// The claims take `name_key` as it is, so only tests notice if it merges names that differ.
test "other differences do make a new name" {
  (one, other) = each(
    ("Plot 1", "Plot 2"),
    ("Plot 1", "Plot 01"),
    ("Plot 1 2", "Plot 12"),
    ("Plot 1.2", "Plot 1-2"),
    ("Pr\u{e9}", "Pre"),
    ("k\u{131}r", "kir"),
    ("Δάσος", "ΔΑΣΟΣ"),
    ("Parus major", "major Parus"),
    ("Parus major", "Parus major major"),
    ("\u{68ee}", "\u{6797}"),
  )
  expect name_key(one) != name_key(other)
}

test "just these characters match an apostrophe or a hyphen" {
  (apostrophe, hyphen) = (name_key("a'b"), name_key("a-b"))
  var apostrophes = "", hyphens = ""
  for code in 0..0x2_0000 {
    char = Char.of(u32(code)) else continue
    key = name_key("a{char}b")
    if key == apostrophe { apostrophes.push_char(char) }
    if key == hyphen { hyphens.push_char(char) }
  }

  expect apostrophes == "'\u{2018}\u{2019}"
  expect hyphens == "-\u{2010}\u{2011}\u{2013}"
}
