// The counts of individuals, by site and species.
import unicode
import ./chance { Count }

// `counts` is keyed by each species' `name_key`.
pub type Site {
  pub readonly name: Text,
  pub readonly counts: Map<Text, Count> = Map(),
  pub readonly total: Count = 0,
}
  claim @total == @counts.values().sum()

// `sites` is keyed by each site's `name_key`, in the order that they were first mentioned.
pub type Survey { pub readonly sites: Map<Text, Site> = Map() }

// The failure for a site whose total doesn't fit in a Count.
pub data TooMany {}

// Names that differ only in case, spacing or how an accent was typed have the same key. Otherwise a
// slip of the keyboard would add a species.
pub fn name_key(name: Str) -> Text { unicode.name_key(unicode.words(name).join(" ")) }

pub fn Survey.new() -> Survey { Survey {} }

pub fn Survey.add(edit self, site_name: Str, species: Str, count: Count) {
  edit site = @sites.get_or_insert_by(name_key(site_name), () => Site { name: site_name })
  site.add(name_key(species), count)
}

fn Site.add(edit self, species_key: Str, count: Count) {
  claim fails == (old @total + count > Int.max_value())
  claim if succeeds {
    @count_of(species_key) == (old self).count_of(species_key) + count
  }

  claim every other: Text {
    other == species_key or @count_of(other) == (old self).count_of(other)
  }

  @total = @total.checked_add(count) else fail TooMany {}
  @counts.get_or_insert(species_key, 0) += count
}

spec fn Site.count_of(self, species_key: Str) -> Int { @counts.get(species_key) else 0 }

// A species that's listed with a count of 0 wasn't observed.
pub fn Site.observed_species(self) -> Int { @counts.values().count(count => count > 0) }
