part of report

// What a shown figure promises. The limits are written out, as in README.md, so that a change to
// the constants in chance.stet can't loosen them.
pub proof fn figures_are_accurate(sites: [Site], requested: Positive?, with_sd: Bool) {
  claim if rarefaction.compare(sites, requested, with_sd) returns comparison {
    every at, site in sites {
      is_fair_figure(rounded(comparison.rows[at]).units, site, comparison.size)
    }
  }

  if rarefaction.compare(sites, requested, with_sd) returns comparison {
    prove every at, site in sites {
      is_fair_figure(rounded(comparison.rows[at]).units, site, comparison.size)
    } by {
      rounding_is_fair(comparison.rows[at], site, comparison.size)
    }
  }
}

// A curve's points are such rows too. Asking for the spread changes no figure, and so no ranking.
pub proof fn any_row_is_accurate(site: Site, size: chance.Count, with_sd: Bool) {
  require size <= site.total
  claim is_fair_figure(rounded(rarefaction.row_for(site, size, with_sd)).units, site, size)
  claim rarefaction.row_for(site, size, with_sd).expected
    == rarefaction.row_for(site, size, with_sd: false).expected

  rounding_is_fair(rarefaction.row_for(site, size, with_sd), site, size)
}

proof fn rounding_is_fair(row: Row, site: Site, size: Int) {
  require 0 <= size <= site.total, rarefaction.is_accurate_row(row, site, size)
  claim is_fair_figure(rounded(row).units, site, size)

  chance.draws_are_counts(site.total, size)
  all = chance.draws(site.total, size)
  shown = rounded(row).units * (chance.certain / 10_000)
  mul_monotonic(shown - chance.certain / 20_000, row.expected, all)
}

// `units` is in ten-thousandths of a species, and `half` and `margin` in units of 10^-15. The exact
// result is `hits / all`. It's never as much as `half` above the figure, so a half goes up.
spec fn is_fair_figure(units: Int, site: Site, size: Int) -> Bool {
  counts = site.counts.values()
  observed = counts.count(count => count > 0)
  all = chance.draws(site.total, size)
  hits = counts.sum(count => all - chance.draws(site.total - count, size))
  shown = units * 100_000_000_000
  (half, margin) = (50_000_000_000, 4 * observed)
  all > 0
    and (shown - half - margin) * all <= 1_000_000_000_000_000 * hits < (shown + half) * all
    and 0 <= units <= observed * 10_000
    and (size != site.total or units == observed * 10_000)
}
