// Rarefaction curves: each site's result at a rising series of sample sizes.
import ./chance { Count }
import ./positive { Positive }
import ./rarefaction { Refusal, Row }
import ./survey { Site }

pub const max_lines = 10_000

// The failure for a site whose curve would have more than `max_lines`.
pub data TooLong { name: Text }

// `row` is what the table would show for the site at this size.
pub data Point { size: Count, row: Row }

// `compared` is the site's row at the size that all the sites share, which ranks the curves.
pub data Curve { compared: Row, points: List<Point> }

pub fn draw(sites: [Site], requested: Positive?, step: Positive, with_sd: Bool) -> List<Curve> {
  // What the table refuses is refused in the same way. Otherwise only a long curve is.
  claim if rarefaction.sample_size(sites, requested) fails refusal { fails Refusal(refusal) }
  claim if rarefaction.sample_size(sites, requested) returns shared_size {
    first_too_long = sites.first_where(site => {
      is_too_long(step.value(), shared_size, end_of(site, requested, shared_size))
    })

    if first_too_long is some(first) {
      fails TooLong { name } and name == first.name
    } else {
      succeeds
    }
  }

  claim if succeeds { result.size == sites.size }
  claim if succeeds and rarefaction.sample_size(sites, requested) returns shared_size {
    every at, site in sites {
      result[at].compared == rarefaction.row_for(site, shared_size, with_sd: false)
        and are_sizes(
          result[at].points.map(point => point.size),
          step.value(),
          shared_size,
          if requested is some(request) { request.value() } else { site.total },
        )
    }
  }

  // No curve goes past its site's total, and each point is the table's row at that size.
  claim if succeeds {
    every at, site in sites {
      every point in result[at].points {
        point.size <= site.total and point.row == rarefaction.row_for(site, point.size, with_sd)
      }
    }
  }

  shared_size = rarefaction.sample_size(sites, requested)

  // No total is above the largest Int, so any longer step gives the same sizes as that one.
  capped_step = step.to_int() else Int.max_value()
  for at, site in sites {
    invariant every earlier in sites[..at] {
      end = end_of(earlier, requested, shared_size)
      end / capped_step <= max_lines and not is_too_long(step.value(), shared_size, end)
    }

    end = end_of(site, requested, shared_size)
    proof lines_are_counted(step.value(), shared_size, end, end)
    if line_count(capped_step, shared_size, end) > max_lines { fail TooLong { name: site.name } }
  }

  sites.map(site => {
    curve_for(site, capped_step, shared_size, end_of(site, requested, shared_size), with_sd)
  })
}

spec fn has_line(size: Int, step: Int, shared_size: Int, end: Int) -> Bool {
  1 <= size <= end and (step > 0 and size % step == 0 or size == shared_size or size == end)
}

// Whether `found` is just the sizes that have a line, rising and with none twice.
spec fn are_sizes(found: [Count], step: Int, shared_size: Int, end: Int) -> Bool {
  every at in 1..found.size { found[at - 1] < found[at] }
    and every size in found { has_line(size, step, shared_size, end) }
    and every size in 1..=end {
      not has_line(size, step, shared_size, end) or found.has(size)
    }
}

spec fn lines_up_to(last: Int, step: Int, shared_size: Int, end: Int) -> Int {
  decreases last

  if last <= 0 { return 0 }
  lines_up_to(last - 1, step, shared_size, end)
    + if has_line(last, step, shared_size, end) { 1 } else { 0 }
}

spec fn is_too_long(step: Int, shared_size: Int, end: Int) -> Bool {
  lines_up_to(end, step, shared_size, end) > 10_000
}

proof fn lines_are_counted(step: Int, shared_size: Int, end: Int, last: Int) {
  require step >= 1, 1 <= shared_size <= end, 0 <= last <= end
  claim lines_up_to(last, step, shared_size, end)
    == last / step
      + (if shared_size <= last and shared_size < end and shared_size % step != 0 { 1 } else { 0 })
      + (if last == end and end % step != 0 { 1 } else { 0 })
  decreases last

  if last > 0 { lines_are_counted(step, shared_size, end, last - 1) }
}

fn end_of(site: Site, requested: Positive?, shared_size: Count) -> Count {
  if requested is none { site.total } else { shared_size }
}

fn curve_for(site: Site, step: Count, shared_size: Count, end: Count, with_sd: Bool) -> Curve {
  require step >= 1, 1 <= shared_size <= end <= site.total, end / step <= max_lines
  claim result.compared == rarefaction.row_for(site, shared_size, with_sd: false)
  claim are_sizes(result.points.map(point => point.size), step, shared_size, end)
  claim every point in result.points {
    point.size <= end and point.row == rarefaction.row_for(site, point.size, with_sd)
  }

  points = sizes(step, shared_size, end)
    .map(size => Point { size, row: rarefaction.row_for(site, size, with_sd) })
  Curve { compared: rarefaction.row_for(site, shared_size, with_sd: false), points }
}

// How many `sizes` there are, without listing what may be billions of them.
fn line_count(step: Count, shared_size: Count, end: Count) -> Int {
  require step >= 1, 1 <= shared_size <= end

  end.ceil_div(step) + if shared_size < end and shared_size % step != 0 { 1 } else { 0 }
}

fn sizes(step: Count, shared_size: Count, end: Count) -> List<Count> {
  require step >= 1, 1 <= shared_size <= end, end / step <= max_lines
  claim are_sizes(result, step, shared_size, end)

  var found: List<Count> = List.filled_by(end / step, at => (at + 1) * step)
  prove every size in 1..=end { size % step != 0 or found.has(size) } by {
    prove if size % step == 0 { found[size / step - 1] == size }
  }

  if shared_size % step != 0 { found.insert(shared_size / step, shared_size) }
  if end % step != 0 and shared_size < end { found.push(end) }
  found
}
