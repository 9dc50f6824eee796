// Compares sites by the number of species to expect in samples of one size.
import ./chance { Count }
import ./method
import ./positive { Positive }
import ./spread { Deviation }
import ./survey { Site }

// Why there's no size to compare the sites at.
pub type Refusal =
  | no_sites
  | empty_site(name: Text)
  | too_large(requested: Positive, name: Text, total: Count)

// This is in units of 10^-18 species, like a Chance. No list has room for more than 2^48 species.
pub type Expected = i128 where 0 <= it <= (1 << 48) * chance.certain

pub data Row {
  site: Text,
  individuals: Count,
  observed: Int,
  expected: Expected,
  deviation: Deviation? = none,  // This is only worked out if it's asked for.
}

pub data Comparison { size: Count, rows: List<Row> }

pub fn compare(sites: [Site], requested: Positive?, with_sd: Bool = false) -> Comparison {
  claim never panics except ["deep recursion"]
  claim if sample_size(sites, requested) fails refusal { fails refusal } else { succeeds }
  claim if succeeds { result.size == sample_size(sites, requested) }
  claim if succeeds { result.rows.size == sites.size }
  claim if succeeds {
    every at, site in sites { result.rows[at] == row_for(site, result.size, with_sd) }
  }

  claim if succeeds {
    every at, site in sites { is_accurate_row(result.rows[at], site, result.size) }
  }

  size = sample_size(sites, requested)
  Comparison { size, rows: sites.map(site => row_for(site, size, with_sd)) }
}

pub fn sample_size(sites: [Site], requested: Positive?) -> Count {
  spec least = if requested is some(request) { request.value() } else { 1 }
  claim fails == (sites.is_empty() or sites.any(site => site.total < least))
  claim if succeeds { result >= 1 and sites.all(site => result <= site.total) }
  claim if succeeds {
    if requested is not none { result == least } else { sites.any(site => result == site.total) }
  }

  claim if requested is not none and sites.all(site => site.total > 0) and not sites.is_empty() {
    succeeds
      or fails Refusal.too_large(asked, name, total)
        and asked.value() == least
        and sites.any(site => site.name == name and site.total == total)
        and sites.all(site => total <= site.total)
  }

  claim (fails Refusal.no_sites) == sites.is_empty()
  claim if sites.any(site => site.total == 0) {
    fails Refusal.empty_site(name) and sites.any(site => site.name == name and site.total == 0)
  }

  smallest = sites.min_by(site => site.total) else fail Refusal.no_sites
  if smallest.total == 0 { fail Refusal.empty_site(smallest.name) }

  request = requested else return smallest.total
  if request.to_int() is some(size) and size <= smallest.total { return size }
  fail Refusal.too_large(request, smallest.name, smallest.total)
}

pub fn row_for(site: Site, size: Count, with_sd: Bool) -> Row {
  require size <= site.total
  claim result.site == site.name and result.individuals == site.total
  claim result.observed == site.counts.values().count(count => count > 0)
  claim chance.is_accurate_sum(result.expected, site.counts.values(), size, site.total)
  claim 0 <= result.expected <= result.observed * chance.certain
  claim if size == site.total { result.expected == result.observed * chance.certain }
  claim (result.deviation is not none) == with_sd
  claim if result.deviation is some(deviation) {
    spread.is_fair(deviation.units, site.counts.values(), size, site.total)
      and if size == 1 or size == site.total { deviation.units == 0 }
  }

  counts = site.counts.values()
  Row {
    site: site.name,
    individuals: site.total,
    observed: site.observed_species(),
    expected: method.expected_species(counts, size, site.total),
    deviation: if with_sd { spread.deviation(counts, size, site.total) } else { none },
  }
}

// What `row_for` promises of the expected species.
pub spec fn is_accurate_row(row: Row, site: Site, size: Int) -> Bool {
  counts = site.counts.values()
  most = counts.count(count => count > 0) * chance.certain
  chance.is_accurate_sum(row.expected, counts, size, site.total)
    and 0 <= row.expected <= most
    and (size != site.total or row.expected == most)
}
