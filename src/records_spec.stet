part of records

// What the rows of a CSV file mean. These describe the whole file at once, for the claims on
// `read`.

spec fn is_header(header: [Text]) -> Bool {
  every column: Column { header.count(name => names.key(name) == column.name) == 1 }
}

spec fn position_of(header: [Text], column: Column) -> Int? {
  header.find_where(name => names.key(name) == column.name)
}

spec fn cell_of(header: [Text], row: [Text], column: Column) -> Str {
  at = position_of(header, column) else return ""
  if at < row.size { unicode.trim(row[at]) } else { "" }
}

spec fn record_of(header: [Text], row: [Text]) -> Record {
  Record {
    site: cell_of(header, row, :site),
    species: cell_of(header, row, :species),
    count: cell_of(header, row, :count),
  }
}

spec fn is_filled(row: [Text]) -> Bool {
  any cell in row { not unicode.trim(cell).is_empty() }
}

// The header is the first row that isn't empty.
spec fn header_at(rows: [List<Text>]) -> Int? { rows.find_where(row => is_filled(row)) }

spec fn has_names(record: Record) -> Bool {
  not names.is_blank(record.site) and not names.is_blank(record.species) and record.species != "NA"
}

spec fn is_good_row(header: [Text], row: [Text]) -> Bool {
  record = record_of(header, row)
  row.size == header.size
    and has_names(record)
    and is_number(record.count)
    and value_of_digits(record.count, 10) <= Int.max_value()
}

// The count is only capped so that a bad row has an entry too. A good row's is the number written.
spec fn entry_of(header: [Text], row: [Text]) -> Entry {
  claim result.count >= 0

  record = record_of(header, row)
  count = min(value_of_digits(record.count, 10), Int.max_value())
  Entry { site: record.site, species: record.species, count }
}

spec fn entries_under(header: [Text], rows: [List<Text>]) -> [Entry] {
  claim every entry in result { entry.count >= 0 }

  rows.flat_map(row => if is_filled(row) { [entry_of(header, row)] } else { [] })
}

// One entry for each row below the header that isn't empty.
spec fn entries_of(rows: [List<Text>]) -> [Entry] {
  top = header_at(rows) else return []
  entries_under(rows[top], rows[top + 1..])
}

// Whether the header and every row below it are good, and each site's total fits in a Count.
spec fn is_valid(rows: [List<Text>], separator: csv.Separator) -> Bool {
  if any row in rows { has_ditto_marks(row, separator) } { return false }
  top = header_at(rows) else return true
  is_header(rows[top])
    and every at in top + 1..rows.size {
      not is_filled(rows[at]) or is_good_row(rows[top], rows[at])
    }
    and every site: Text { survey.total_in(entries_of(rows), site) <= Int.max_value() }
}

spec fn is_first_fault(rows: [List<Text>], at: Int, separator: csv.Separator) -> Bool {
  0 <= at < rows.size
    and is_valid(rows[..at], separator)
    and not is_valid(rows[..at + 1], separator)
}

spec fn stops_before_count(header: [Text], row: [Text]) -> Bool {
  every column: Column {
    position_of(header, column) is some(at) and (at < row.size) == (column != :count)
  }
}

// If the row at `at` lists a species without a count, whether `problem` says so and names it.
spec fn explains_mark(
  problem: Problem,
  rows: [List<Text>],
  at: Int,
  separator: csv.Separator,
) -> Bool {
  if not 0 <= at < rows.size { return false }
  if has_ditto_marks(rows[at], separator) { return true }
  top = header_at(rows[..at]) else return true
  not lists_without_count(rows[top], rows[at])
    or problem == :uncounted(record_of(rows[top], rows[at]))
}

spec fn lists_without_count(header: [Text], row: [Text]) -> Bool {
  record = record_of(header, row)
  is_aligned = row.size == header.size or stops_before_count(header, row)
  is_aligned and has_names(record) and is_mark(record.count)
}
