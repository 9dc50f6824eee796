// The whole command against a model, on generated records. The model is written from the spec and
// the notes, and calls none of the program's code.
import server/scenarios { CommandResult, run_command }
import ./main { refusal, with_tool }
import ./selection { all_left_out }

type Place = wood | marsh | heath
type Bird = wren | robin | owl | jay
type Few = Int where 0 <= it <= 6
data Visit { place: Place, bird: Bird, count: Few, in_capitals: Bool }
type Visits = List<Visit> where 1 <= it.size <= 12
type SmallSize = Int where 1 <= it <= 8

data ModelSite { name: Text, counts: List<Int> }

fn spelled(name: Str, visit: Visit) -> Text {
  if visit.in_capitals { name.upper_ascii() } else { name }
}

fn as_csv(visits: [Visit]) -> Text {
  rows = visits.map(visit => {
    "{visit.count},May, {spelled(visit.bird.name, visit)},{spelled(visit.place.name, visit)} \n"
  })

  "count,date,species,site\n{rows.join("")}"
}

data ModelOptions { size: Int? = none, step: Int? = none, min_total: Int? = none, sd: Bool = false }

fn run_visits(visits: [Visit], options: ModelOptions) -> CommandResult {
  var arguments: Text = if options.sd { "--sd" } else { "" }
  if options.size is some(size) { arguments.add(" -n {size}") }
  if options.step is some(step) { arguments.add(" --curve {step}") }
  if options.min_total is some(minimum) { arguments.add(" --min-total {minimum}") }
  run_command(arguments, input: as_csv(visits))
}

fn model_sites(visits: [Visit]) -> List<ModelSite> {
  var sites = List<ModelSite>()
  for at, first in visits {
    if visits[..at].any(visit => visit.place == first.place) { continue }
    here = visits.filter(visit => visit.place == first.place)
    counts =
      Bird.all.map(bird => here.sum(visit => if visit.bird == bird { Int(visit.count) } else { 0 }))
    sites.push(ModelSite { name: spelled(first.place.name, first), counts })
  }

  sites
}

fn choose(total: Int, size: Int) -> i128 {
  var ways: i128 = 1
  for drawn in 0..size { ways = ways * (total - drawn) / (drawn + 1) }
  ways
}

// The site's line, as words, with the exact result rounded to the nearest figure, and a half up.
fn model_line(site: ModelSite, size: Int) -> List<Text> {
  total = site.counts.sum()
  samples = choose(total, size)
  var found: i128 = 0
  for count in site.counts { found += samples - choose(total - count, size) }

  units = Int((found * 20_000 + samples) / (2 * samples))
  figure = "{units / 10_000}.{(units % 10_000).zero_pad(4)}"
  [site.name, "{total}", "{site.counts.count(count => count > 0)}", figure]
}

// The exact standard deviation, rounded in the same way.
fn model_sd(site: ModelSite, size: Int) -> Text {
  total = site.counts.sum()
  samples = choose(total, size)
  var variance: i128 = 0  // This is multiplied by the square of `samples`.
  for at, a in site.counts {
    missing = choose(total - a, size)
    variance += missing * (samples - missing)
    for b in site.counts[..at] {
      variance += 2 * (choose(total - a - b, size) * samples - missing * choose(total - b, size))
    }
  }

  scaled = variance.mul_div(400_000_000, samples * samples, :floor) else never
  units = (Int(scaled).isqrt() + 1) / 2
  "{units / 10_000}.{(units % 10_000).zero_pad(4)}"
}

test "the table agrees with a model" (visits: Visits, requested: SmallSize?, with_sd: Bool)
    with scenarios {
  sites = model_sites(visits)
  least = sites.map(site => site.counts.sum()).min() else never
  smallest = sites.first_where(site => site.counts.sum() == least) else never
  size = requested else least

  with_tool(() => {
    run = run_visits(visits, ModelOptions { size: requested, sd: with_sd })
    if least == 0 {
      expect run == refusal(
        "site \"{smallest.name}\" has no individuals, so there's no sample size that all the sites "
          + "share. Remove it to compare the others"
      )
    } else if size > least {
      expect run == refusal(
        "the records can't support a sample of {size}, since the smallest site, "
          + "\"{smallest.name}\", has only {least.with_noun("individual")}"
      )
    } else {
      expect run.exit_code == 0 and run.stderr == ""
      lines = run.stdout.lines()
      expect lines[0] == "Compared at a sample of {size.with_noun("individual")}"

      shown: List<List<Text>> = lines[3..].map(line => line.words().map(word => "{word}"))
      var expected = sites.map(site => model_line(site, size))
      if with_sd {
        for at, site in sites { expected[at].push(model_sd(site, size)) }
      }

      // Every figure has one digit before the point, so they sort as text.
      expected.sort_with((a, b) => a[3] > b[3])
      expect shown == expected
    }
  })
}

test "the curves agree with a model" (
  visits: Visits,
  requested: SmallSize?,
  step: SmallSize,
  with_sd: Bool,
) with scenarios {
  var sites = model_sites(visits)
  least = sites.map(site => site.counts.sum()).min() else never
  shared_size = requested else least

  with_tool(() => {
    run = run_visits(visits, ModelOptions { size: requested, step, sd: with_sd })
    if least == 0 or shared_size > least {
      expect run == run_visits(visits, ModelOptions { size: requested })
      return
    }

    var expected = "site,size,expected{if with_sd { ",sd" } else { "" }}\n"
    sites.sort_with((a, b) => model_line(a, shared_size)[3] > model_line(b, shared_size)[3])
    for site in sites {
      end = requested else site.counts.sum()
      for size in 1..=end {
        if size % step == 0 or size == shared_size or size == end {
          expected.add("{site.name},{size},{model_line(site, size)[3]}")
          expected.add(if with_sd { ",{model_sd(site, size)}\n" } else { "\n" })
        }
      }
    }

    expect run == CommandResult { stdout: expected }
  })
}

test "a minimum gives what deleting the small sites' rows does, and names those sites" (
  visits: Visits,
  requested: SmallSize?,
  step: SmallSize?,
  with_sd: Bool,
) with scenarios {
  options = ModelOptions { size: requested, step, sd: with_sd }
  sites = model_sites(visits)
  totals = sites.map(site => site.counts.sum())
  most = totals.max() else never
  largest = sites.first_where(site => site.counts.sum() == most) else never

  with_tool(() => {
    // These fall on both sides of each site's total.
    for minimum in totals.filter(total => total > 0) + totals.map(total => total + 1) {
      run = run_visits(visits, ModelOptions { ..options, min_total: minimum })
      if minimum > most {
        expect run == all_left_out(largest.name, most.with_noun("individual"))
        continue
      }

      small = sites.filter(site => site.counts.sum() < minimum)
      kept = visits.filter(visit => small.all(site => site.name.lower_ascii() != visit.place.name))
      by_hand = run_visits(kept, options)
      lines = small.map(site => {
        "rarefy: left out site \"{site.name}\" ({site.counts.sum().with_noun("individual")})\n"
      })

      stderr = if by_hand.exit_code == 0 { lines.join("") } else { by_hand.stderr }
      expect run == CommandResult { ..by_hand, stderr }
    }
  })
}

test "one mark of presence stops the comparison, wherever it is" (earlier: Visits, later: Visits)
    with scenarios {
  records = as_csv(earlier) + "x,May,owl,wood\n" + as_csv(later).lines()[1..].join("\n")
  with_tool(() => {
    run = run_command("", input: records)
    expect run.exit_code == 1 and run.stdout == ""
    expect run.stderr.starts_with(
      "rarefy: line {earlier.size + 2}: \"owl\" at site \"wood\" is marked \"x\" without a count."
    )
  })
}
