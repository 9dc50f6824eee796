part of records

// What a table's rows mean, for the claims.

spec fn is_header(header: [Text]) -> Bool {
  every column: Column {
    header.count(name => survey.name_key(name) == column.name) == 1
  }
}

spec fn position_of(header: [Text], column: Column) -> Int? {
  header.find_where(name => survey.name_key(name) == column.name)
}

spec fn cell_of(header: [Text], row: [Text], column: Column) -> Str {
  at = position_of(header, column) else return ""
  if at < row.size { unicode.trim(row[at]) } else { "" }
}

spec fn record_of(header: [Text], row: [Text]) -> Record {
  Record {
    site: cell_of(header, row, :site),
    species: cell_of(header, row, :species),
    count: cell_of(header, row, :count),
  }
}
