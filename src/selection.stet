// Leaves out the sites that have too few individuals to be worth comparing.
import ./chance { Count }
import ./positive { Positive }
import ./survey { Site }

// Both lists are in the order of the records.
pub data Selection { remaining: List<Site>, left_out: List<Site> }

// The failure for a minimum that no site reaches. It gives the largest site.
pub data AllLeftOut { name: Text, total: Count }

pub fn select(take sites: List<Site>, min_total: Positive?) -> Selection {
  spec least = if min_total is some(minimum) { minimum.value() } else { 0 }

  // The sites that reach the minimum remain, in order and untouched, and the rest are left out.
  claim if succeeds {
    identical(result.remaining, (old sites).filter(site => site.total >= least))
      and identical(result.left_out, (old sites).filter(site => site.total < least))
  }

  claim if min_total is none {
    succeeds and identical(result.remaining, old sites) and result.left_out.is_empty()
  }

  // Whatever the rule, no site goes missing, and none is in both lists.
  claim if succeeds {
    is_permutation(result.remaining + result.left_out, old sites)
  }

  claim fails == (not (old sites).is_empty() and (old sites).all(site => site.total < least))
  claim succeeds
    or fails AllLeftOut { name, total }
      and (old sites).all(site => site.total <= total)
      and (old sites).first_where(site => site.total == total) is some(first)
      and first.name == name

  minimum = min_total else return Selection { remaining: sites, left_out: [] }
  if sites.max_by(site => site.total) is some(largest) and not has_enough(largest, minimum) {
    fail AllLeftOut { name: largest.name, total: largest.total }
  }

  left_out = sites.filter(site => not has_enough(site, minimum))
  sites.retain(site => has_enough(site, minimum))
  Selection { remaining: sites, left_out }
}

fn has_enough(site: Site, minimum: Positive) -> Bool {
  claim result == (site.total >= minimum.value())

  minimum.to_int() is some(least) and site.total >= least
}
