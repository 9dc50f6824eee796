// Reads a survey from CSV that has the columns site, species and count.
import csv
import system
import unicode
import ./chance { Count }
import ./names
import ./survey { Entry, Survey }

part records_spec, proofs/rows

pub data Invalid { line: Size, problem: Problem }

pub type Problem =
  | bad_csv(csv.ErrorKind)
  | ditto_mark
  | missing_column(Column)
  | repeated_column(Column)
  | wrong_width(cells: Size, expected: Size)
  | blank(Column)
  | species_is_na
  | uncounted(Record)
  | not_whole(Record)
  | too_many(site: Text)

pub type Column = site | species | count

// A row's cells, without the spaces around them.
pub data Record { site: Text, species: Text, count: Text }

// Where the header puts each column.
type Layout { header: List<Text>, site: Size, species: Size, count: Size }
  claim is_header(@header)
  claim position_of(@header, :site) == @site
  claim position_of(@header, :species) == @species
  claim position_of(@header, :count) == @count

// What's known from the rows so far. There's no layout until the header has been read.
type Sheet { layout: Layout? = none, found: Survey = Survey() }

pub fn read(text: Str) -> Survey {
  spec separator = separator_of(text)

  // Good records are accepted, and one bad row anywhere is enough to refuse them all.
  claim if succeeds { csv.rows(text, separator) succeeds }
  claim if csv.rows(text, separator) returns rows { succeeds == is_valid(rows, separator) }

  // The survey tallies every row once, and nothing else.
  claim if succeeds and csv.rows(text, separator) returns rows {
    result.entries == entries_of(rows)
  }

  // If the first bad row marks a species without a count, that's the reason that's given.
  claim if fails invalid and csv.rows(text, separator) returns rows {
    any at in 0..rows.size {
      is_first_fault(rows, at, separator) and explains_mark(invalid.problem, rows, at, separator)
    }
  }

  chosen = separator_of(text)
  var reader = csv.reader(text, chosen)
  read_rows(edit reader, chosen) catch e {
    fail match e {
      csv.ParseError(error) => Invalid { line: error.line, problem: :bad_csv(error.kind) }
      Problem(problem) => Invalid { line: reader.line, problem }
    }
  }
}

// The guess goes by the shape of the first rows, so a line of spaces or a heading such as "a;b;c;d"
// can mislead it. It only settles a tie between those that give the header the most of its columns.
fn separator_of(text: Str) -> csv.Separator {
  candidates: List<csv.Separator> = [csv.guess_separator(text), ',', ';', '\t', '|']
  candidates.max_by(separator => columns_named(text, separator)) else never
}

fn columns_named(text: Str, separator: csv.Separator) -> Int {
  var reader = csv.reader(text, separator)
  while (reader.next() catch _ { false }) {
    if is_empty_row(reader.row) { continue }
    headings = reader.row.map(name => names.key(name))
    return Column.all.count(column => headings.has(column.name))
  }

  0
}

// A spreadsheet saves an empty row as ",,".
fn is_empty_row(row: [Text]) -> Bool { row.all(cell => unicode.trim(cell).is_empty()) }

fn read_rows(edit reader: csv.Reader, separator: csv.Separator) -> Survey {
  proved require is_plain(reader)
  claim if succeeds { is_csv_ahead(old reader) }
  claim every rows: Rows {
    if are_ahead(rows, old reader) {
      succeeds == is_valid(rows, separator) and if succeeds { result.entries == entries_of(rows) }
    }
  }

  claim every rows: Rows {
    if are_ahead(rows, old reader) {
      succeeds
        or fails Problem(problem) and any at in 0..rows.size {
          is_first_fault(rows, at, separator) and explains_mark(problem, rows, at, separator)
        }
    }
  }

  var sheet = Sheet {}
  spec var done = 0
  while reader.next() {
    invariant is_plain(reader) and done >= 0
    invariant is_csv_ahead(reader) == is_csv_ahead(old reader)
    invariant every rows: Rows {
      if are_ahead(rows, old reader) {
        done <= rows.size
          and are_ahead(rows[done..], reader)
          and sheet.has_read(rows[..done], separator)
      }
    }

    prove every rows: Rows {
      if are_ahead(rows, old reader) { done < rows.size and rows[done] == reader.row }
    }

    sheet.add_row(reader.row, separator)
    spec done += 1
  }

  sheet.found
}

fn Sheet.add_row(edit self, row: [Text], separator: csv.Separator) {
  claim every rows: Rows {
    every at in 0..rows.size {
      if rows[at] == row and (old self).has_read(rows[..at], separator) {
        if fails problem {
          not is_valid(rows, separator)
            and is_first_fault(rows, at, separator)
            and explains_mark(problem, rows, at, separator)
        } else {
          @has_read(rows[..at + 1], separator)
        }
      }
    }
  } by {
    one_more_row(rows, at, separator)
  }

  if has_ditto_marks(row, separator) { fail Problem.ditto_mark }
  if is_empty_row(row) { return }
  if @layout is some(layout) { layout.tally(row, edit @found) } else { @layout = Layout(row) }
}

// To CSV, two ditto marks (") are the quotes around one cell, which hides all that's between them.
// Each stood alone, so that cell has a separator at one end, and one or a line break at the other.
fn has_ditto_marks(row: [Text], separator: csv.Separator) -> Bool {
  row.any(cell => {
    between = unicode.trim_where(cell, char => is_padding(char, separator)).bytes
    first = between.first() else return false
    ends = [first, between[between.size - 1]]
    ends.has(separator) and ends.all(end => end == separator or end is '\r' | '\n')
  })
}

// Whether a character can stand unseen beside a ditto mark, without ending its cell.
fn is_padding(char: Char, separator: csv.Separator) -> Bool {
  names.is_blank_char(char) and char != Char(separator) and char is not '\r' | '\n'
}

fn Layout.new(header: [Text]) -> Layout {
  claim succeeds == is_header(header)
  claim if succeeds { result.header == header }

  headings = header.map(name => names.key(name))
  Layout {
    header,
    site: find_column(headings, :site),
    species: find_column(headings, :species),
    count: find_column(headings, :count),
  }
}

fn find_column(headings: [Text], column: Column) -> Size {
  if headings.count(heading => heading == column.name) > 1 { fail Problem.repeated_column(column) }
  headings.find_where(heading => heading == column.name) else fail Problem.missing_column(column)
}

fn Layout.tally(self, row: [Text], edit found: Survey) {
  claim succeeds == can_add(old found.entries, @header, row)
  claim if succeeds {
    found.entries == old found.entries + [entry_of(@header, row)]
  }

  claim if lists_without_count(@header, row) {
    fails Problem.uncounted(record) and record == record_of(@header, row)
  }

  add_record(edit found, @record(row))
}

fn Layout.record(self, row: [Text]) -> Record {
  claim succeeds == (row.size == @header.size or stops_before_count(@header, row))
  claim if succeeds { result == record_of(@header, row) }
  claim if succeeds { row.size == @header.size or result.count.is_empty() }

  // A row that stops before its count lists a species without one, which `parse_count` explains.
  // Any other width may mean that the cells have shifted, as they do in "Wood,wren,1,200".
  lacks_count = max(@site, @species) < row.size <= @count
  if row.size != @header.size and not lacks_count {
    fail Problem.wrong_width(row.size, @header.size)
  }

  Record {
    site: unicode.trim(row[@site]),
    species: unicode.trim(row[@species]),
    count: if lacks_count { "" } else { unicode.trim(row[@count]) },
  }
}

fn add_record(edit found: Survey, record: Record) {
  spec count = value_of_digits(record.count, 10)
  spec total = survey.total_in(old found.entries, names.key(record.site)) + count
  claim succeeds == (has_names(record) and is_number(record.count) and total <= Int.max_value())
  claim if succeeds {
    found.entries
      == old found.entries + [Entry { site: record.site, species: record.species, count }]
  }

  claim if fails { identical(found, old found) }
  claim if has_names(record) and is_mark(record.count) { fails Problem.uncounted(record) }

  if names.is_blank(record.site) { fail Problem.blank(:site) }
  if names.is_blank(record.species) { fail Problem.blank(:species) }
  if names.is_na(record.species) { fail Problem.species_is_na }
  parsed = parse_count(record)
  found.add(record.site, record.species, parsed) catch _ { fail Problem.too_many(record.site) }
}

spec fn is_number(cell: [u8]) -> Bool {
  cell.size > 0 and every byte in cell { '0' <= byte <= '9' }
}

spec fn is_mark(cell: [u8]) -> Bool {
  not any byte in cell { '0' <= byte <= '9' }
}

// Surveyors mark presence in too many ways to list (x, +, P, a tick, a blank), so a cell with no
// digit at all is taken for one.
fn parse_count(record: Record) -> Count {
  spec written = value_of_digits(record.count, 10)
  claim succeeds == (is_number(record.count) and written <= Int.max_value())
  claim if succeeds { result == written }
  claim if is_mark(record.count) { fails Problem.uncounted(record) }

  cell = record.count.bytes
  if not cell.any(byte => byte.is_digit()) { fail Problem.uncounted(record) }
  if not cell.all(byte => byte.is_digit()) { fail Problem.not_whole(record) }
  cell.parse_digits(10) else fail Problem.too_many(record.site)
}
