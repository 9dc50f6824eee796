pub fn summary(survey: Survey) -> List<Text> {
  survey.sites.values().map(site => "{site.name}: {site.counts.values()} of {site.total}")
}

test "counts add up by site and species" {
  var survey = Survey()
  survey.add("Wood", "wren", 2)
  survey.add("Marsh", "wren", 7)
  survey.add("Wood", "robin", 1)
  survey.add("Wood", "wren", 3)
  expect summary(survey) == ["Wood: [5, 1] of 6", "Marsh: [7] of 7"]
}

test "a species with a count of 0 isn't observed" {
  var site = Site { name: "Wood" }
  site.add("wren", 0)
  site.add("robin", 4)
  expect site.observed_species() == 1
}

test "a total that doesn't fit is refused" {
  var survey = Survey()
  survey.add("Wood", "wren", Int.max_value())
  survey.add("Marsh", "wren", 1)
  expect survey.add("Wood", "robin", 1) fails TooMany {}
  expect survey.sites.values().map(site => site.counts.values()) == [[Int.max_value()], [1]]
}
