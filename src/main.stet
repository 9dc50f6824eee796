// rarefy [-n SIZE] [--min-total N] [--curve STEP] [--sd] [FILE]
must only panic explicitly

import cli
import io
import system
import unix { Stderr }
import ./curves
import ./positive { Positive }
import ./rarefaction
import ./records
import ./report
import ./selection
import ./survey { Site }

// Compares survey sites by the number of species to expect in samples of one size.
// FILE, or else standard input, is CSV with the columns site, species and count.
data Options {
  file: cli.FileOrDash?,
  size: Positive?,       // individuals in each sample (default: the smallest site's total)
  min_total: Positive?,  // leave out every site that has fewer than N individuals
  curve: Positive?,      // print each site's curve as CSV, at every multiple of STEP
  sd: Bool,              // add the standard deviation of the species among samples of each size
}

Options is cli.Cli {
  file as "FILE", size as "-n --size SIZE", min_total as "--min-total N", curve as "--curve STEP"
}

fn read_input(file: cli.FileOrDash?) -> List<u8> {
  claim if succeeds {
    any io.Reader.read_all(_, _) returned contents { result == contents }
  }

  reader = io.reader_or_stdin(if file is some(named) { named.path() } else { none })
  reader.read_all()
}

fn results(sites: [Site], options: Options) -> Text {
  // The output is the table or the curves that were asked for, and it's refused just when they are.
  claim if options.curve is some(step) {
    if curves.draw(sites, options.size, step, options.sd) returns drawn {
      succeeds and result == report.curves_as_csv(drawn, options.sd)
    } else {
      curves.draw(sites, options.size, step, options.sd) fails refusal and fails refusal
    }
  } else if rarefaction.compare(sites, options.size, options.sd) returns comparison {
    succeeds and result == report.comparison_as_table(comparison, options.sd)
  } else {
    rarefaction.compare(sites, options.size, options.sd) fails refusal
      and fails rarefaction.Refusal(refusal)
  }

  if options.curve is some(step) {
    report.curves_as_csv(curves.draw(sites, options.size, step, options.sd), options.sd)
  } else {
    report.comparison_as_table(rarefaction.compare(sites, options.size, options.sd), options.sd)
  }
}

// Any control characters in the message are escaped.
fn error_line(message: Str) -> LogLine { "rarefy: {system.unquoted_line(message)}" }

// Prints the message on standard error, and returns the code.
fn stop(exit_code: u8, message: Str) -> u8 { io.report(exit_code, error_line(message)) }

fn left_out_line(site: Site) -> Text { "{error_line(report.explain_left_out(site))}\n" }

// Returns whether every line was written, which the log wouldn't tell.
fn name_left_out(sites: [Site]) -> Bool {
  claim if sites.is_empty() { result }
  claim result == every Stderr.write(_) returned outcome { outcome is :done }
  claim if result {
    Stderr.write.calls.size == sites.size
      and every at, site in sites { Stderr.write.calls[at].args.bytes == left_out_line(site) }
  }

  for site in sites {
    if Stderr.write(left_out_line(site)) is not :done { return false }
  }

  true
}

fn main() -> u8 {
  // No results are printed unless every record was read and the sites could be compared.
  claim before io.write_stdout(_) { records.read returned _ and results returned _ }

  // Each step is taken once, on what the one before gave, and with the options that were given.
  claim cli.read<Options>.calls.size <= 1 and read_input.calls.size <= 1
  claim records.read.calls.size <= 1 and results.calls.size <= 1
  claim selection.select.calls.size <= 1 and name_left_out.calls.size <= 1
  claim before read_input(file) {
    any cli.read<Options>(_, _, _, _, _) returned options { identical(file, options.file) }
  }

  claim before records.read(text) {
    any read_input(_) returned input { text.bytes == input }
  }

  claim before selection.select(sites, min_total) {
    any records.read(_) returned survey { identical(sites, survey.sites.values()) }
      and any cli.read<Options>(_, _, _, _, _) returned options {
        identical(min_total, options.min_total)
      }
  }

  claim before results(sites, given) {
    any selection.select(_, _) returned selected { identical(sites, selected.remaining) }
      and any cli.read<Options>(_, _, _, _, _) returned options { identical(given, options) }
  }

  // The sites that were left out are named only if there are results, and before any are printed.
  claim before name_left_out(sites) {
    results returned _
      and any selection.select(_, _) returned selected { identical(sites, selected.left_out) }
  }

  claim before io.write_stdout(_) { name_left_out returned true }

  // What's printed is those results, and nothing else but the help.
  claim before io.write_stdout(output) {
    any results(_, _) returned text { output == text }
  }

  claim io.write_stdout.calls.size <= 1
  claim never uses Stdout except [cli.read, cli.report, io.write_stdout]

  // No step is left out, and the exit code says whether the results were written.
  claim cli.read<Options> called
  claim after cli.read<Options>(_, _, _, _, _) returned _ { read_input called }
  claim after read_input(_) returned input { not is_utf8(input) or records.read called }
  claim after records.read(_) returned _ { selection.select called }
  claim after selection.select(_, _) returned _ { results called }
  claim after results(_, _) returned _ { name_left_out called }
  claim after name_left_out(_) returned true { io.write_stdout called }
  claim if cli.read<Options> returned _ { (result == 0) == (io.write_stdout returned _) }

  // A refusal is explained.
  claim if records.read failed _ or selection.select failed _ or results failed _ { result == 1 }
  claim after selection.select(_, _) failed largest {
    any stop(_, message) returned _ { message == report.explain_all_left_out(largest) }
  }

  claim after results(_, _) failed rarefaction.Refusal(refusal) {
    any stop(_, message) returned _ { message == report.explain_refusal(refusal) }
  }

  claim after results(_, _) failed curves.TooLong(curve) {
    any stop(_, message) returned _ { message == report.explain_too_long(curve) }
  }

  claim after records.read(_) failed invalid {
    any stop(_, message) returned _ { message.ends_with(report.explain_problem(invalid.problem)) }
  }

  options = cli.read<Options>("rarefy", reject_repeats: true) catch e { return cli.report(e) }
  input = read_input(options.file) catch e { return stop(2, "{e}") }
  text = input.utf8() else return stop(1, "the records aren't UTF-8. Save them as CSV in UTF-8")
  survey = records.read(text) catch e {
    return stop(1, "line {e.line}: {report.explain_problem(e.problem)}")
  }

  selected = selection.select(survey.sites.values(), options.min_total) catch e {
    return stop(1, report.explain_all_left_out(e))
  }

  output = results(selected.remaining, options) catch e {
    return match e {
      rarefaction.Refusal(refusal) => stop(1, report.explain_refusal(refusal))
      curves.TooLong(curve) => stop(1, report.explain_too_long(curve))
    }
  }

  // This comes first, so that nobody gets even a part of the results without it.
  if not name_left_out(selected.left_out) {
    return stop(3, "the sites that were left out couldn't be named")
  }

  io.write_stdout(output) catch e { return stop(3, "the output is incomplete: {e}") }

  0
}
