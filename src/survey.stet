// The counts of individuals, by site and species.
import ./chance { Count }
import ./names

// `counts` is keyed by each species' `names.key`.
pub type Site {
  pub readonly name: Text,
  pub readonly counts: Map<Text, Count> = Map(),
  pub readonly total: Count = 0,
}
  claim @total == @counts.values().sum()

// One count that was added to a Survey, with its names as they were spelled.
pub data Entry { site: Text, species: Text, count: Int }

// `sites` is keyed by each site's `names.key`.
pub type Survey {
  pub readonly sites: Map<Text, Site> = Map(),
  pub readonly entries: ProofOnly<List<Entry>> = proof_only([]),
}
  // Every individual counts once, for its own site and species.
  claim every site: Text, species: Text {
    @count_of(site, species) == count_in(@entries, site, species)
  }

  claim every site: Text { @total_of(site) == total_in(@entries, site) }

  // The sites are those that were mentioned, in that order, and as they were first spelled.
  claim @sites.values().map(site => site.name) == first_spellings(@entries)
  claim every key, site in @sites { key == names.key(site.name) }
  claim every site: Text { @sites.has(site) == mentions(@entries, site) }

spec fn Survey.count_of(self, site_key: Str, species_key: Str) -> Int {
  if @sites.get(site_key) is some(site) { site.count_of(species_key) } else { 0 }
}

spec fn Survey.total_of(self, site_key: Str) -> Int { @sites.get(site_key)?.total else 0 }

spec fn count_in(entries: [Entry], site_key: Str, species_key: Str) -> Int {
  entries.sum(entry => {
    is_match = names.key(entry.site) == site_key and names.key(entry.species) == species_key
    if is_match { entry.count } else { 0 }
  })
}

pub spec fn total_in(entries: [Entry], site_key: Str) -> Int {
  entries.sum(entry => if names.key(entry.site) == site_key { entry.count } else { 0 })
}

spec fn mentions(entries: [Entry], site_key: Str) -> Bool {
  entries.any(entry => names.key(entry.site) == site_key)
}

spec fn first_spellings(entries: [Entry]) -> [Text] {
  last = entries.last() else return []
  earlier = entries[..entries.size - 1]
  first_spellings(earlier) + if mentions(earlier, names.key(last.site)) { [] } else { [last.site] }
}

// The failure for a site whose total doesn't fit in a Count.
pub data TooMany {}

pub fn Survey.new() -> Survey { Survey {} }

pub fn Survey.add(edit self, site_name: Str, species: Str, count: Count) {
  claim fails == (total_in(old @entries, names.key(site_name)) + count > Int.max_value())
  claim if succeeds {
    @entries == old @entries + [Entry { site: site_name, species, count }]
  }

  claim if fails { identical(self, old self) }

  edit site = @sites.get_or_insert_by(names.key(site_name), () => Site { name: site_name })
  site.add(names.key(species), count)
  @entries = proof_only(@entries + [Entry { site: site_name, species, count }])
}

fn Site.add(edit self, species_key: Str, count: Count) {
  claim never panics
  claim fails == (old @total + count > Int.max_value())
  claim if succeeds {
    @count_of(species_key) == (old self).count_of(species_key) + count
  }

  claim every other: Text {
    other == species_key or @count_of(other) == (old self).count_of(other)
  }

  @total = @total.checked_add(count) else fail TooMany {}
  @counts.get_or_insert(species_key, 0) += count
}

spec fn Site.count_of(self, species_key: Str) -> Int { @counts.get(species_key) else 0 }

// A species that's listed with a count of 0 wasn't observed.
pub fn Site.observed_species(self) -> Int { @counts.values().count(count => count > 0) }
