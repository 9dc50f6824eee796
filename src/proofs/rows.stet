part of records

// Why reading one row at a time gives what records_spec.stet says of the whole file.

type Rows = List<List<Text>>

// Whether the reader is as `csv.reader` sets it up, and hasn't failed.
spec fn is_plain(reader: csv.Reader) -> Bool {
  not reader.is_exact()
    and not reader.has_failed()
    and reader.names.is_empty()
    and reader.max_cells == system.no_limit
}

spec fn is_csv_ahead(reader: csv.Reader) -> Bool {
  csv.is_table(reader.remaining(), reader.separator_byte(), system.no_limit)
}

// Whether `rows` are just those that the reader has yet to give.
spec fn are_ahead(rows: [List<Text>], reader: csv.Reader) -> Bool {
  is_csv_ahead(reader)
    and csv.has_same_cells(rows, csv.table_of(reader.remaining(), reader.separator_byte()))
}

spec fn Sheet.has_read(self, rows: [List<Text>], separator: csv.Separator) -> Bool {
  is_valid(rows, separator)
    and @found.entries == entries_of(rows)
    and if header_at(rows) is some(top) {
      @layout is some(layout) and layout.header == rows[top]
    } else {
      @layout is none
    }
}

spec fn can_add(entries: [Entry], header: [Text], row: [Text]) -> Bool {
  entry = entry_of(header, row)
  is_good_row(header, row)
    and survey.total_in(entries, names.key(entry.site)) + entry.count <= Int.max_value()
}

proof fn entries_split(header: [Text], rows: [List<Text>], from: Int, at: Int, to: Int) {
  require 0 <= from <= at <= to <= rows.size
  claim entries_under(header, rows[from..to])
    == entries_under(header, rows[from..at]) + entries_under(header, rows[at..to])
}

// What the row at `at` changes, if it's empty, the header or a record.
proof fn one_more_row(rows: [List<Text>], at: Int, separator: csv.Separator) {
  require 0 <= at < rows.size, is_valid(rows[..at], separator)

  spec row = rows[at]
  spec earlier = rows[..at]
  spec next = rows[..at + 1]
  spec is_whole = not has_ditto_marks(row, separator)
  claim if header_at(earlier) is none {
    header_at(next) == (if is_filled(row) { some(at) } else { none })
      and entries_of(next).is_empty()
      and is_valid(next, separator) == (is_whole and (not is_filled(row) or is_header(row)))
  }

  claim if header_at(earlier) is some(top) { header_at(next) == top }
  claim if header_at(earlier) is some(top) {
    entries_of(next)
      == entries_of(earlier) + if is_filled(row) { [entry_of(rows[top], row)] } else { [] }
  }

  claim if header_at(earlier) is some(top) {
    is_valid(next, separator)
      == (is_whole and (not is_filled(row) or can_add(entries_of(earlier), rows[top], row)))
  }

  claim if is_valid(rows, separator) { is_valid(next, separator) } by {
    first_rows_are_valid(rows, at + 1, separator)
  }

  if header_at(earlier) is some(top) {
    prove header_at(next) == top
    prove next[top + 1..] == rows[top + 1..at + 1] and earlier[top + 1..] == rows[top + 1..at]
    entries_split(rows[top], rows, top + 1, at, at + 1)
    if is_filled(row) {
      entry = entry_of(rows[top], row)
      prove entries_of(next) == entries_of(earlier) + [entry]
      key = names.key(entry.site)
      prove survey.total_in(entries_of(next), key)
        == survey.total_in(entries_of(earlier), key) + entry.count
    }
  }
}

proof fn first_rows_are_valid(rows: [List<Text>], size: Int, separator: csv.Separator) {
  require 0 <= size <= rows.size, is_valid(rows, separator)
  claim is_valid(rows[..size], separator)

  if header_at(rows[..size]) is some(top) {
    entries_split(rows[top], rows, top + 1, size, rows.size)

    // No count is negative, so the later rows can only add to a site's total.
    rest = entries_under(rows[top], rows[size..])
    prove entries_of(rows) == entries_of(rows[..size]) + rest
  }
}
