// rarefy [-n SIZE] [FILE]
import cli
import io
import system
import ./rarefaction
import ./records
import ./report

// Compares survey sites by the number of species to expect in samples of one size.
// FILE, or else standard input, is CSV with the columns site, species and count.
data Options {
  file: cli.FileOrDash?,
  size: rarefaction.Request?,  // individuals in each sample (default: the smallest site's total)
}

Options is cli.Cli { file as "FILE", size as "-n --size SIZE" }

fn read_input(file: cli.FileOrDash?) -> List<u8> {
  reader = io.reader_or_stdin(if file is some(named) { named.path() } else { none })
  reader.read_all()
}

// Prints the message on standard error, with any control characters escaped, and returns the code.
fn stop(exit_code: u8, message: Str) -> u8 {
  io.report(exit_code, "rarefy: {system.unquoted_line(message)}")
}

fn main() -> u8 {
  // No results are printed unless every record was read and the sites could be compared.
  claim before io.write_stdout(_) { records.read returned _ and rarefaction.compare returned _ }

  options = cli.read<Options>("rarefy", reject_repeats: true) catch e { return cli.report(e) }
  input = read_input(options.file) catch e { return stop(2, "{e}") }
  text = input.utf8() else return stop(1, "the records aren't UTF-8. Save them as CSV in UTF-8")
  survey = records.read(text) catch e {
    return stop(1, "line {e.line}: {report.explain_problem(e.problem)}")
  }

  comparison = rarefaction.compare(survey.sites.values(), options.size) catch e {
    return stop(1, report.explain_refusal(e))
  }

  io.write_stdout(report.results(comparison)) catch e {
    return stop(3, "the output is incomplete: {e}")
  }

  0
}
