import ./characters { char_at, chars_in, invisible_ranges, space_ranges }

pub fn summary(text: Str) -> List<Text> {
  read(text).sites.values().map(site => "{site.name}: {site.counts.values()}")
}

pub fn problem_in(rows: Str) -> Invalid? {
  _ = read("site,species,count\n{rows}") catch invalid { return invalid }
  none
}

fn wren(count: Str) -> Record { Record { site: "Wood", species: "wren", count } }

expect summary("") == []
expect summary("site,species,count\n") == []

expect summary("site,species,count\nWood,wren,2\nMarsh,coot,0\nWood,jay,007")
  == ["Wood: [2, 7]", "Marsh: [0]"]

test "columns are found by name, and others are ignored" {
  expect summary("Count, date, SPECIES, Site\n3, May, wren, Wood\n4, June, Wren, wood\n")
    == ["Wood: [7]"]
}

test "a spreadsheet's export is read" {
  separator = each(",", ";", "\t")
  text = "\u{feff}site|species|count\r\n||\r\n\"Wood, east\"|wren|3\r\n\r\n".replace("|", separator)
  expect summary(text) == ["Wood, east: [3]"]
}

test "a line of spaces or an odd heading doesn't hide the separator" {
  expect summary(" \nsite|species|count\nWood|wren|3\n") == ["Wood: [3]"]
  expect summary("site,species,count,a;b;c;d;e\nWood,wren,3,x;y\n") == ["Wood: [3]"]
}

test "a header needs each column once" {
  expect read("site,taxon,count\n") fails Invalid { line: 1, problem: :missing_column(:species) }
  expect read("site,species,count,Count\n") fails Invalid {
    line: 1,
    problem: :repeated_column(:count),
  }
}

test "a line of spaces or an odd heading doesn't get the wrong column blamed" {
  expect read(" \nsite|taxon|count\nWood|wren|3\n") fails Invalid {
    line: 2,
    problem: :missing_column(:species),
  }

  expect read("site,species,count,count,a;b;c;d;e;f\nWood,wren,3,3,x;y\n") fails Invalid {
    line: 1,
    problem: :repeated_column(:count),
  }
}

test "a species marked present without a count stops the reading" {
  mark = each("", "x", "+", "P", "present", "\u{2713}", "NA", "-")
  expect problem_in("Wood,jay,1\n\nWood,wren, {mark}\nWood,owl,1\n")
    == Invalid { line: 4, problem: :uncounted(wren(mark)) }
}

test "a row that stops before its count lists a species without one" {
  expect problem_in("Wood,wren\n") == Invalid { line: 2, problem: :uncounted(wren("")) }
}

test "a count in another row doesn't excuse a mark" {
  expect problem_in("Wood,wren,4\nWood,wren,x\n")
    == Invalid { line: 3, problem: :uncounted(wren("x")) }
}

test "a count is a whole number" {
  count = each("-3", "2.5", "10+", ">5", "1e5", "1 200")
  expect problem_in("Wood,wren,{count}\n") == Invalid { line: 2, problem: :not_whole(wren(count)) }
}

test "a count or a total that doesn't fit is refused" {
  expect problem_in("Wood,wren,9223372036854775807\n") is none
  expect problem_in("Wood,wren,9223372036854775808\n")
    == Invalid { line: 2, problem: :too_many("Wood") }
  expect problem_in("Wood,wren,9223372036854775807\nWood,jay,1\n")
    == Invalid { line: 3, problem: :too_many("Wood") }
}

test "a malformed row is refused" {
  expect problem_in("Wood,wren,1,200\n") == Invalid { line: 2, problem: :wrong_width(4, 3) }
  expect problem_in("Wood\n") == Invalid { line: 2, problem: :wrong_width(1, 3) }
  expect problem_in(" ,wren,1\n") == Invalid { line: 2, problem: :blank(:site) }
  expect problem_in("Wood,,1\n") == Invalid { line: 2, problem: :blank(:species) }
  expect problem_in("\"Wood,wren,1\n") == Invalid { line: 2, problem: :bad_csv(:unclosed_quote) }
}

// README.md lists these.
test "a slip that leaves good CSV is read as it's written" {
  header = "site,species,count,note\n"
  expect summary("{header}Wood,wren,1,200\n") == ["Wood: [1]"]
  expect summary("{header}Wood,wren,3,\"big\nWood,jay,2,5\"\n") == ["Wood: [3]"]
  expect summary("{header}Wood,wren,3,\nMarsh,wren,1,\nMarsh,\"\"\"\",2,\n")
    == ["Wood: [3]", "Marsh: [1, 2]"]
  expect summary("{header}Wood,wren,5,\nWood,?,1,\nWood,Total,6,\n") == ["Wood: [5, 1, 6]"]
  expect summary("count,site,species,note\n3,Wood, east,wren\n4,Wood, east,jay\n") == ["Wood: [7]"]
}

test "damaged input is read or refused, and never panics" (position: u16, new_byte: Ascii?) {
  var input = copy "site,species,count\r\n\"Wood, east\",wren,30\n,,\nMarsh,coot,2\n".bytes
  index = Int(position) % input.size
  if new_byte is some(byte) { input[index] = byte } else { input.truncate(index) }
  _ = read(input.utf8_lossy()) catch _ { return }
}

table Separator | text: Str {
  comma         | ","
  semicolon     | ";"
  tab           | "\t"
  bar           | "|"
}

type Line = spaces | empty_cells | visit(count: u8, note: List<Separator>)

// The claims on `read` take its choice of separator on trust.
test "the header's separator is used, whatever the other lines hold" (
  separator: Separator,
  above: List<Bool>,
  lines: List<Line>,
) {
  var text = "", total = 0
  for has_cells in above {
    text.add(if has_cells { "###\n" } else { " \n" })
  }

  text.add("site#species#count#note\n")
  for line in [Line.visit(1, [])] + lines {
    match line {
      :spaces => text.add(" \n")
      :empty_cells => text.add("###\n")
      :visit(count, note) => {
        others = note.filter(mark => mark != separator).map(mark => "a{mark.text}")
        text.add("Wood#wren#{count}#{others.join("")}\n")
        total += count
      }
    }
  }

  expect summary(text.replace("#", separator.text)) == ["Wood: [{total}]"]
}

type Heading = named(Column) | other(List<Separator>)

test "a header is only blamed for a fault that it has" (
  separator: Separator,
  above: List<Bool>,
  drawn: List<Heading>,
  has_every_column: Bool,
) {
  headings = drawn
    + if has_every_column { Column.all.map(column => Heading.named(column)) } else { [] }
  cells = headings.map(heading => match heading {
    :named(column) => "{column.name}"
    :other(marks) => marks.filter(mark => mark != separator).map(mark => "a{mark.text}").join("")
  })

  blank_lines = above.map(has_cells => if has_cells { "###\n" } else { " \n" }).join("")
  text = "{blank_lines}note#{cells.join("#")}\n".replace("#", separator.text)
  var faults = List<Problem>()
  for column in Column.all {
    times = cells.count(cell => cell == column.name)
    if times == 0 { faults.push(:missing_column(column)) }
    if times > 1 { faults.push(:repeated_column(column)) }
  }

  if faults.is_empty() {
    expect summary(text) == []
  } else {
    expect read(text) fails Invalid { problem, .. } and faults.has(problem)
  }
}

const unseen_ranges = space_ranges + invisible_ranges

type Padding = List<(u8, u16)>

fn padding_text(padding: Padding, separator: Separator) -> Text {
  chars = padding.map(((range, offset)) => "{char_at(unseen_ranges, range, offset)}")
  chars.filter(char => char != separator.text).join("")
}

type Place = Int where 0 <= it <= 3
type Places = List<Place> where it.size <= 3
type Dittos = List<Places> where 1 <= it.size <= 4

// Each of `dittos` is a row, and lists the cells that hold a ditto mark. The columns are turned by
// `first`, so that each comes first and last.
test "records are read just when they have no ditto mark" (
  separator: Separator,
  first: Place,
  dittos: Dittos,
  opening: Padding,
  closing: Padding,
  has_cr: Bool,
) {
  // Padding has to be inside the quotes, or the CSV is malformed anyway.
  padded = ["\"{padding_text(opening, separator)}", "{padding_text(closing, separator)}\""]
  var rows: List<List<Text>> = [["site", "species", "count", "note"]]
  var marks = 0
  for places in dittos {
    var row: List<Text> = ["Wood", "wren", "1", "rain"]
    for place in Set.of(places) {
      row[place] = padded[marks % 2]
      marks += 1
    }

    rows.push(row)
  }

  lines = rows.map(row => (row[first..] + row[..first]).join(separator.text))
  text = lines.join(if has_cr { "\r\n" } else { "\n" })
  if marks == 0 {
    expect summary(text) == ["Wood: [{dittos.size}]"]
  } else {
    expect read(text) fails Invalid { .. }
  }
}

test "no space or invisible character lets two ditto marks hide a row, on either side of them" {
  separator = each(Separator.all)
  for char in chars_in(unseen_ranges) {
    if "{char}" == separator.text { continue }
    for (first, second) in [("\"{char}", "\""), ("\"", "{char}\""), ("{char}\"", "\"{char}")] {
      text = "site#species#count\nMarsh#{first}#2\nHeath#{second}#30\n"
      expect read(text.replace("#", separator.text)) fails Invalid { line: 2, .. }
    }
  }
}

type Piece = word | space | quote | line_break | mark(Separator)

test "a quoted note may hold anything, unless it has the shape of two ditto marks" (
  separator: Separator,
  pieces: List<Piece>,
  padding: Padding,
) {
  pad = padding_text(padding, separator)
  middle = pieces
    .map(piece => match piece {
      :word => "rain"
      :space => " "
      :quote => "\"\""
      :line_break => "\n"
      :mark(mark) => mark.text
    })
    .join("")

  for note in ["wet{middle}", "{middle}wet", "\n{middle}\n"] {
    text = "site#species#count#note\nWood#wren#3#\"{pad}{note}{pad}\"\nWood#jay#1#\"\"\"\"\n"
    expect summary(text.replace("#", separator.text)) == ["Wood: [3, 1]"]
  }
}
