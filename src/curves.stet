// Rarefaction curves: each site's result at a rising series of sample sizes.
import ./chance { Count }
import ./rarefaction { Refusal, Request, Row }
import ./survey { Site }

pub const max_lines = 10_000

// `row` is what the table would show for the site at this size.
pub data Point { size: Count, row: Row }

// `compared` is the site's row at the size that all the sites share, which ranks the curves.
pub data Curve { compared: Row, points: List<Point> }

pub fn draw(sites: [Site], requested: Request?, step: Request, with_sd: Bool) -> List<Curve> {
  shared_size = rarefaction.sample_size(sites, requested)

  // No total is above the largest Int, so any longer step gives the same sizes as that one.
  stride = step.size.to_int() else Int.max_value()
  for site in sites {
    if line_count(stride, shared_size, end_of(site, requested, shared_size)) > max_lines {
      fail Refusal.long_curve(site.name)
    }
  }

  sites.map(
    site => curve_for(site, stride, shared_size, end_of(site, requested, shared_size), with_sd)
  )
}

fn end_of(site: Site, requested: Request?, shared_size: Count) -> Count {
  if requested is none { site.total } else { shared_size }
}

fn curve_for(site: Site, step: Count, shared_size: Count, end: Count, with_sd: Bool) -> Curve {
  require step >= 1, 1 <= shared_size <= end <= site.total, end / step <= max_lines

  points = sizes(step, shared_size, end)
    .map(size => Point { size, row: rarefaction.row_for(site, size, with_sd) })
  Curve { compared: rarefaction.row_for(site, shared_size, with_sd: false), points }
}

// How many `sizes` there are, without listing what may be billions of them.
fn line_count(step: Count, shared_size: Count, end: Count) -> Int {
  require step >= 1, 1 <= shared_size <= end

  end.ceil_div(step) + if shared_size < end and shared_size % step != 0 { 1 } else { 0 }
}

fn sizes(step: Count, shared_size: Count, end: Count) -> List<Count> {
  require step >= 1, 1 <= shared_size <= end, end / step <= max_lines

  var found: List<Count> = List.filled_by(end / step, at => (at + 1) * step)
  if shared_size % step != 0 { found.insert(shared_size / step, shared_size) }
  if end % step != 0 and shared_size < end { found.push(end) }
  found
}
