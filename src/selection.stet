// Leaves out the sites that have too few individuals to be worth comparing.
import ./rarefaction { Refusal, Request }
import ./survey { Site }

// Both lists are in the order of the records.
pub data Selection { remaining: List<Site>, left_out: List<Site> }

pub fn select(take sites: List<Site>, min_total: Request?) -> Selection {
  minimum = min_total else return Selection { remaining: sites, left_out: [] }
  if sites.max_by(site => site.total) is some(largest) and not has_enough(largest, minimum) {
    fail Refusal.all_left_out(largest.name, largest.total)
  }

  left_out = sites.filter(site => not has_enough(site, minimum))
  sites.retain(site => has_enough(site, minimum))
  Selection { remaining: sites, left_out }
}

// A minimum that doesn't fit in an Int is above every total.
fn has_enough(site: Site, minimum: Request) -> Bool {
  minimum.size.to_int() is some(least) and site.total >= least
}
