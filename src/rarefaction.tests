import ./exact { species_in_each_sample }
import ./survey { Survey }

fn sites_of(sites: [(Str, List<Count>)]) -> List<Site> {
  var survey = Survey()
  for (name, counts) in sites {
    for species, count in counts { survey.add(name, "species {species}", count) }
  }

  survey.sites.values()
}

fn request(size: Int) -> Positive { Positive.read("{size}") else panic("it's at least 1") }

test "the size defaults to the smallest total, where that site gets its observed count" {
  comparison = compare(sites_of([("Wood", [3, 1]), ("Marsh", [1, 0, 1])]), none)
  expect comparison.size == 2
  expect comparison.rows == [
    Row { site: "Wood", individuals: 4, observed: 2, expected: chance.certain / 2 * 3 },
    Row { site: "Marsh", individuals: 2, observed: 2, expected: chance.certain * 2 },
  ]
}

test "a request may be as large as the smallest total, and no larger" {
  sites = sites_of([("Wood", [9]), ("Marsh", [2, 3]), ("Heath", [5])])
  expect compare(sites, request(1)).size == 1
  expect compare(sites, request(5)).size == 5
  expect compare(sites, request(6)) fails Refusal.too_large(request(6), "Marsh", 5)
  expect compare(sites, request(10)) fails Refusal.too_large(request(10), "Marsh", 5)
}

test "there has to be something to sample" {
  expect compare([], none) fails Refusal.no_sites
  expect compare(sites_of([("Wood", [9]), ("Bare", [0])]), none) fails Refusal.empty_site("Bare")
}

type Species = wren | robin | owl | jay

test "the result is the average over every possible sample" (seen: List<Species>) {
  animals = seen.first_items(10)
  if animals.is_empty() { return }
  sites = sites_of([("Wood", Species.all.map(species => animals.count(each => each == species)))])

  for size in 1..=animals.size {
    found = species_in_each_sample(animals, size)
    average = i128(found.sum()) * chance.certain / found.size
    expect (compare(sites, request(size)).rows[0].expected - average).abs() <= 20
  }
}
