// The counts of individuals, by site and species.
import unicode
import ./chance { Count }

// `counts` is keyed by each species' `name_key`.
pub type Site {
  pub readonly name: Text,
  pub readonly counts: Map<Text, Count> = Map(),
  pub readonly total: Count = 0,
}
  claim @total == @counts.values().sum()

// One count that was added to a Survey, with its names as they were spelled.
pub data Entry { site: Text, species: Text, count: Int }

// `sites` is keyed by each site's `name_key`.
pub type Survey {
  pub readonly sites: Map<Text, Site> = Map(),
  pub readonly entries: ProofOnly<List<Entry>> = proof_only([]),
}
  // Every individual counts once, for its own site and species.
  claim every site: Text, species: Text {
    @count_of(site, species) == count_in(@entries, site, species)
  }

  claim every site: Text { @total_of(site) == total_in(@entries, site) }

  // The sites are those that were mentioned, in that order, and as they were first spelled.
  claim @sites.values().map(site => site.name) == first_spellings(@entries)
  claim every key, site in @sites { key == name_key(site.name) }
  claim every site: Text { @sites.has(site) == mentions(@entries, site) }

spec fn Survey.count_of(self, site_key: Str, species_key: Str) -> Int {
  if @sites.get(site_key) is some(site) { site.count_of(species_key) } else { 0 }
}

spec fn Survey.total_of(self, site_key: Str) -> Int { @sites.get(site_key)?.total else 0 }

spec fn count_in(entries: [Entry], site_key: Str, species_key: Str) -> Int {
  entries.sum(entry => {
    is_match = name_key(entry.site) == site_key and name_key(entry.species) == species_key
    if is_match { entry.count } else { 0 }
  })
}

pub spec fn total_in(entries: [Entry], site_key: Str) -> Int {
  entries.sum(entry => if name_key(entry.site) == site_key { entry.count } else { 0 })
}

spec fn mentions(entries: [Entry], site_key: Str) -> Bool {
  entries.any(entry => name_key(entry.site) == site_key)
}

spec fn first_spellings(entries: [Entry]) -> [Text] {
  last = entries.last() else return []
  earlier = entries[..entries.size - 1]
  first_spellings(earlier) + if mentions(earlier, name_key(last.site)) { [] } else { [last.site] }
}

// The failure for a site whose total doesn't fit in a Count.
pub data TooMany {}

// Names that differ only in case, spacing, invisible characters or how an accent, an apostrophe or
// a hyphen was typed have the same key. Otherwise a slip of the keyboard, or a pasted name, would
// add a species.
pub fn name_key(name: Str) -> Text {
  var visible = ""
  for char in name.chars {
    if not is_invisible(char) { visible.push_char(as_typed(char)) }
  }

  unicode.name_key(unicode.words(visible).join(" "))
}

// Word processors and typeset checklists put these in place of the keyboard's punctuation.
table as_typed(char: Char) -> Char {
  '\u{2018}' or '\u{2019}'               => '\''
  '\u{2010}' or '\u{2011}' or '\u{2013}' => '-'
  else                                   => char
}

pub fn is_blank(name: Str) -> Bool {
  claim if name.is_empty() { result }

  name.chars.all(is_blank_char)
}

pub fn is_blank_char(char: Char) -> Bool { char.is_space() or is_invisible(char) }

// Some control characters, such as a tab, are spaces, and those still part two words.
fn is_invisible(char: Char) -> Bool {
  is_control = char is '\u{0}'..='\u{1f}' | '\u{7f}'..='\u{9f}'
  if is_control { not char.is_space() } else { unicode.is_default_ignorable(char) }
}

pub fn Survey.new() -> Survey { Survey {} }

pub fn Survey.add(edit self, site_name: Str, species: Str, count: Count) {
  claim fails == (total_in(old @entries, name_key(site_name)) + count > Int.max_value())
  claim if succeeds {
    @entries == old @entries + [Entry { site: site_name, species, count }]
  }

  claim if fails { identical(self, old self) }

  edit site = @sites.get_or_insert_by(name_key(site_name), () => Site { name: site_name })
  site.add(name_key(species), count)
  @entries = proof_only(@entries + [Entry { site: site_name, species, count }])
}

fn Site.add(edit self, species_key: Str, count: Count) {
  claim never panics
  claim fails == (old @total + count > Int.max_value())
  claim if succeeds {
    @count_of(species_key) == (old self).count_of(species_key) + count
  }

  claim every other: Text {
    other == species_key or @count_of(other) == (old self).count_of(other)
  }

  @total = @total.checked_add(count) else fail TooMany {}
  @counts.get_or_insert(species_key, 0) += count
}

spec fn Site.count_of(self, species_key: Str) -> Int { @counts.get(species_key) else 0 }

// A species that's listed with a count of 0 wasn't observed.
pub fn Site.observed_species(self) -> Int { @counts.values().count(count => count > 0) }
