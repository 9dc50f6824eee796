// The words that the user sees: the table of results or the curves, the sites that were left out,
// and the reasons for giving no results.
import unicode
import ./chance
import ./curves { Curve, Point, TooLong }
import ./positive { Positive }
import ./rarefaction { Comparison, Refusal, Row }
import ./records { Problem, Record }
import ./selection { AllLeftOut }
import ./survey { Site }

part proofs/figures

type Richness = Decimal(4)

const alignments: List<unicode.Align> = [:left, :right, :right, :right, :right]

pub fn comparison_as_table(comparison: Comparison, with_sd: Bool) -> Text {
  spec title = "Compared at a sample of " + counted(comparison.size)
  claim result
    == title + "\n\n" + unicode.format_table(lines_for(comparison.rows, with_sd), alignments)

  grid = unicode.format_table(lines_for(comparison.rows, with_sd), alignments)
  "Compared at a sample of {individuals(comparison.size)}\n\n{grid}"
}

fn lines_for(rows: [Row], with_sd: Bool) -> List<List<Text>> {
  // Below the headings there's one line for each site, with that site's own figures.
  claim result.size == rows.size + 1
  claim result[0][..4] == ["Site", "Individuals", "Observed species", "Expected species"]
  claim result[0][4..] == if with_sd { ["Standard deviation"] } else { [] }
  claim every at, row in ranked(rows) { shows(result[at + 1], row) }

  var lines: List<List<Text>> = [["Site", "Individuals", "Observed species", "Expected species"]]
  if with_sd { lines[0].push("Standard deviation") }
  for row in ranked(rows) { lines.push(cells_for(row)) }
  lines
}

fn cells_for(row: Row) -> List<Text> {
  claim shows(result, row)

  var cells: List<Text> = [
    row.site,
    row.individuals.with_commas(),
    row.observed.with_commas(),
    rounded(row).text().with_commas(),
  ]

  if row.deviation is some(deviation) { cells.push(deviation.text().with_commas()) }
  cells
}

spec fn shows(line: [Text], row: Row) -> Bool {
  line.size == (if row.deviation is not none { 5 } else { 4 })
    and line[0] == row.site
    and line[1] == decimal_with_commas(row.individuals)
    and line[2] == decimal_with_commas(row.observed)
    and line[3] == rounded(row).text().with_commas()
    and if row.deviation is some(deviation) { line[4] == deviation.text().with_commas() }
}

// A site's row or its curve. Both are ranked by the figure that the table shows for that site.
trait Ranked { richness(self) -> Richness }

Row is Ranked {
  fn richness(self) -> Richness {
    claim result == rounded(self)

    rounded(self)
  }
}

Curve is Ranked {
  fn richness(self) -> Richness {
    claim result == rounded(@compared)

    rounded(@compared)
  }
}

// The richest site comes first. Sites that show the same result keep their order, so that digits
// nobody can see don't rank them.
fn ranked<T: Ranked + Copy>(sites: [T]) -> List<T> {
  claim is_permutation(result, sites)
  claim every at in 1..result.size { result[at - 1].richness() >= result[at].richness() }
  claim keeps_ties(result, sites, (a, b) => a.richness() > b.richness())

  sites.sorted_by(site => -site.richness().units)
}

pub fn curves_as_csv(drawn: [Curve], with_sd: Bool) -> Text {
  var text: Text = if with_sd { "site,size,expected,sd\n" } else { "site,size,expected\n" }
  for curve in ranked(drawn) {
    for point in curve.points { text.add(csv_line(point)) }
  }

  text
}

fn csv_line(point: Point) -> Text {
  line = "{csv_cell(point.row.site)},{point.size},{rounded(point.row)}"
  if point.row.deviation is some(deviation) { "{line},{deviation}\n" } else { "{line}\n" }
}

// The csv library would also quote a name that starts with a byte-order mark.
fn csv_cell(name: Str) -> Text {
  needs_quotes = name.bytes.any(byte => byte is ',' | '"' | '\n' | '\r')
  if needs_quotes { "\"" + name.replace("\"", "\"\"") + "\"" } else { name }
}

fn rounded(row: Row) -> Richness {
  spec half = chance.certain / 20_000
  claim never panics
  claim -half < result.units * (chance.certain / 10_000) - row.expected <= half

  units = row.expected.div_round(chance.certain / 10_000, :half_up) else never
  Richness.units(Int(units))
}

fn individuals(count: Int) -> Text { count.with_noun("individual", "individuals") }

spec fn counted(count: Int) -> [u8] {
  decimal_with_commas(count) + if count == 1 { " individual" } else { " individuals" }
}

pub fn explain_left_out(site: Site) -> Text {
  claim result == "left out site \"" + site.name + "\" (" + counted(site.total) + ")"

  "left out site \"{site.name}\" ({individuals(site.total)})"
}

pub fn explain_all_left_out(largest: AllLeftOut) -> Text {
  claim result.contains(largest.name) and result.ends_with(counted(largest.total))

  "--min-total leaves out every site, since the largest, \"{largest.name}\", has only "
    + individuals(largest.total)
}

pub fn explain_refusal(refusal: Refusal) -> Text {
  claim if refusal is :empty_site(name) | :too_large(_, name, _) { result.contains(name) }

  match refusal {
    :no_sites => "there are no records to compare"
    :empty_site(name) =>
      "site \"{name}\" has no individuals, so there's no sample size that all the sites share. "
        + "Remove it to compare the others"
    :too_large(requested, name, total) =>
      "the records can't support a sample of {requested.text().with_commas()}, since the smallest "
        + "site, \"{name}\", has only {individuals(total)}"
  }
}

pub fn explain_too_long(curve: TooLong) -> Text {
  claim result.contains(curve.name)

  "the curve for site \"{curve.name}\" would have more than {curves.max_lines.with_commas()} "
    + "lines. Choose a larger step"
}

pub fn explain_problem(problem: Problem) -> Text {
  claim if problem is :uncounted(record) {
    result.contains(record.species)
      and result.contains(record.site)
      and result.contains("without a count")
  }

  match problem {
    :bad_csv(kind) => "{kind.message()}"
    :ditto_mark =>
      "a quote stands alone in a cell, as a ditto mark does. CSV would take everything up to the "
        + "next quote for one cell, so write out what it stands for"
    :missing_column(column) =>
      "there's no \"{column.name}\" column. The first row has to name site, species and count"
    :repeated_column(column) => "there's more than one \"{column.name}\" column"
    :wrong_width(cells, expected) =>
      "the row has {cells.with_noun("cell", "cells")}, but the header has {expected}"
    :blank(column) => "the {column.name} is blank"
    :species_is_na =>
      "the species is NA, which is taken for a missing name. Enter the species' name"
    :uncounted(record) => explain_uncounted(record)
    :not_whole(record) =>
      "the count of {subject(record)} is \"{record.count}\". It has to be a whole number, written "
        + "in digits alone"
    :too_many(site) => "site \"{site}\" has more than {individuals(Int.max_value())}"
  }
}

fn explain_uncounted(record: Record) -> Text {
  mark = if record.count.is_empty() { "listed" } else { "marked \"{record.count}\"" }
  "{subject(record)} is {mark} without a count. Rarefaction samples individuals, so knowing that a "
    + "species was present isn't enough. Enter how many were counted, or 0 if it was absent"
}

fn subject(record: Record) -> Text { "\"{record.species}\" at site \"{record.site}\"" }
