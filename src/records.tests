import server/scenarios { CommandResult, run_command, write_file }
import ./characters { char_at, chars_in, invisible_ranges, space_ranges }
import ./main { refusal, run_on, with_tool }

pub fn summary(text: Str) -> List<Text> {
  read(text).sites.values().map(site => "{site.name}: {site.counts.values()}")
}

pub fn problem_in(rows: Str) -> Invalid? {
  _ = read("site,species,count\n{rows}") catch invalid { return invalid }
  none
}

fn wren(count: Str) -> Record { Record { site: "Wood", species: "wren", count } }

expect summary("") == []
expect summary("site,species,count\n") == []

expect summary("site,species,count\nWood,wren,2\nMarsh,coot,0\nWood,jay,007")
  == ["Wood: [2, 7]", "Marsh: [0]"]

test "columns are found by name, and others are ignored" {
  expect summary("Count, date, SPECIES, Site\n3, May, wren, Wood\n4, June, Wren, wood\n")
    == ["Wood: [7]"]
}

test "a spreadsheet's export is read" {
  separator = each(",", ";", "\t")
  text = "\u{feff}site|species|count\r\n||\r\n\"Wood, east\"|wren|3\r\n\r\n".replace("|", separator)
  expect summary(text) == ["Wood, east: [3]"]
}

test "a line of spaces or an odd heading doesn't hide the separator" {
  expect summary(" \nsite|species|count\nWood|wren|3\n") == ["Wood: [3]"]
  expect summary("site,species,count,a;b;c;d;e\nWood,wren,3,x;y\n") == ["Wood: [3]"]
}

test "a header needs each column once" {
  expect read("site,taxon,count\n") fails Invalid { line: 1, problem: :missing_column(:species) }
  expect read("site,species,count,Count\n") fails Invalid {
    line: 1,
    problem: :repeated_column(:count),
  }
}

test "a line of spaces or an odd heading doesn't get the wrong column blamed" {
  expect read(" \nsite|taxon|count\nWood|wren|3\n") fails Invalid {
    line: 2,
    problem: :missing_column(:species),
  }

  expect read("site,species,count,count,a;b;c;d;e;f\nWood,wren,3,3,x;y\n") fails Invalid {
    line: 1,
    problem: :repeated_column(:count),
  }
}

test "a species marked present without a count stops the reading" {
  mark = each("", "x", "+", "P", "present", "\u{2713}", "NA", "-")
  expect problem_in("Wood,jay,1\n\nWood,wren, {mark}\nWood,owl,1\n")
    == Invalid { line: 4, problem: :uncounted(wren(mark)) }
}

test "a row that stops before its count lists a species without one" {
  expect problem_in("Wood,wren\n") == Invalid { line: 2, problem: :uncounted(wren("")) }
}

test "a count in another row doesn't excuse a mark" {
  expect problem_in("Wood,wren,4\nWood,wren,x\n")
    == Invalid { line: 3, problem: :uncounted(wren("x")) }
}

test "a count is a whole number" {
  count = each("-3", "2.5", "10+", ">5", "1e5", "1 200")
  expect problem_in("Wood,wren,{count}\n") == Invalid { line: 2, problem: :not_whole(wren(count)) }
}

test "a count or a total that doesn't fit is refused" {
  expect problem_in("Wood,wren,9223372036854775807\n") is none
  expect problem_in("Wood,wren,9223372036854775808\n")
    == Invalid { line: 2, problem: :too_many("Wood") }
  expect problem_in("Wood,wren,9223372036854775807\nWood,jay,1\n")
    == Invalid { line: 3, problem: :too_many("Wood") }
}

test "a malformed row is refused" {
  expect problem_in("Wood,wren,1,200\n") == Invalid { line: 2, problem: :wrong_width(4, 3) }
  expect problem_in("Wood\n") == Invalid { line: 2, problem: :wrong_width(1, 3) }
  expect problem_in(" ,wren,1\n") == Invalid { line: 2, problem: :blank(:site) }
  expect problem_in("Wood,,1\n") == Invalid { line: 2, problem: :blank(:species) }
  expect problem_in("\"Wood,wren,1\n") == Invalid { line: 2, problem: :bad_csv(:unclosed_quote) }
}

// README.md lists these.
test "a slip that leaves good CSV is read as it's written" {
  header = "site,species,count,note\n"
  expect summary("{header}Wood,wren,1,200\n") == ["Wood: [1]"]
  expect summary("{header}Wood,wren,3,\"big\nWood,jay,2,5\"\n") == ["Wood: [3]"]
  expect summary("{header}Wood,wren,3,\nMarsh,wren,1,\nMarsh,\"\"\"\",2,\n")
    == ["Wood: [3]", "Marsh: [1, 2]"]
  expect summary("{header}Wood,wren,5,\nWood,?,1,\nWood,Total,6,\n") == ["Wood: [5, 1, 6]"]
  expect summary("count,site,species,note\n3,Wood, east,wren\n4,Wood, east,jay\n") == ["Wood: [7]"]
}

test "damaged input is read or refused, and never panics" (position: u16, new_byte: Ascii?) {
  var input = copy "site,species,count\r\n\"Wood, east\",wren,30\n,,\nMarsh,coot,2\n".bytes
  index = Int(position) % input.size
  if new_byte is some(byte) { input[index] = byte } else { input.truncate(index) }
  _ = read(input.utf8_lossy()) catch _ { return }
}

table Separator | text: Str {
  comma         | ","
  semicolon     | ";"
  tab           | "\t"
  bar           | "|"
}

type Line = spaces | empty_cells | visit(count: u8, note: List<Separator>)

// The claims on `read` take its choice of separator on trust.
test "the header's separator is used, whatever the other lines hold" (
  separator: Separator,
  above: List<Bool>,
  lines: List<Line>,
) {
  var text = "", total = 0
  for has_cells in above {
    text.add(if has_cells { "###\n" } else { " \n" })
  }

  text.add("site#species#count#note\n")
  for line in [Line.visit(1, [])] + lines {
    match line {
      :spaces => text.add(" \n")
      :empty_cells => text.add("###\n")
      :visit(count, note) => {
        others = note.filter(mark => mark != separator).map(mark => "a{mark.text}")
        text.add("Wood#wren#{count}#{others.join("")}\n")
        total += count
      }
    }
  }

  expect summary(text.replace("#", separator.text)) == ["Wood: [{total}]"]
}

type Heading = named(Column) | other(List<Separator>)

test "a header is only blamed for a fault that it has" (
  separator: Separator,
  above: List<Bool>,
  drawn: List<Heading>,
  has_every_column: Bool,
) {
  headings = drawn
    + if has_every_column { Column.all.map(column => Heading.named(column)) } else { [] }
  cells = headings.map(heading => match heading {
    :named(column) => "{column.name}"
    :other(marks) => marks.filter(mark => mark != separator).map(mark => "a{mark.text}").join("")
  })

  blank_lines = above.map(has_cells => if has_cells { "###\n" } else { " \n" }).join("")
  text = "{blank_lines}note#{cells.join("#")}\n".replace("#", separator.text)
  var faults = List<Problem>()
  for column in Column.all {
    times = cells.count(cell => cell == column.name)
    if times == 0 { faults.push(:missing_column(column)) }
    if times > 1 { faults.push(:repeated_column(column)) }
  }

  if faults.is_empty() {
    expect summary(text) == []
  } else {
    expect read(text) fails Invalid { problem, .. } and faults.has(problem)
  }
}

const unseen_ranges = space_ranges + invisible_ranges

type Padding = List<(u8, u16)>

fn padding_text(padding: Padding, separator: Separator) -> Text {
  chars = padding.map(((range, offset)) => "{char_at(unseen_ranges, range, offset)}")
  chars.filter(char => char != separator.text).join("")
}

type Place = Int where 0 <= it <= 3
type Places = List<Place> where it.size <= 3
type Dittos = List<Places> where 1 <= it.size <= 4

// Each of `dittos` is a row, and lists the cells that hold a ditto mark. The columns are turned by
// `first`, so that each comes first and last.
test "records are read just when they have no ditto mark" (
  separator: Separator,
  first: Place,
  dittos: Dittos,
  opening: Padding,
  closing: Padding,
  has_cr: Bool,
) {
  // Padding has to be inside the quotes, or the CSV is malformed anyway.
  padded = ["\"{padding_text(opening, separator)}", "{padding_text(closing, separator)}\""]
  var rows: List<List<Text>> = [["site", "species", "count", "note"]]
  var marks = 0
  for places in dittos {
    var row: List<Text> = ["Wood", "wren", "1", "rain"]
    for place in Set.of(places) {
      row[place] = padded[marks % 2]
      marks += 1
    }

    rows.push(row)
  }

  lines = rows.map(row => (row[first..] + row[..first]).join(separator.text))
  text = lines.join(if has_cr { "\r\n" } else { "\n" })
  if marks == 0 {
    expect summary(text) == ["Wood: [{dittos.size}]"]
  } else {
    expect read(text) fails Invalid { .. }
  }
}

test "no space or invisible character lets two ditto marks hide a row, on either side of them" {
  separator = each(Separator.all)
  for char in chars_in(unseen_ranges) {
    if "{char}" == separator.text { continue }
    for (first, second) in [("\"{char}", "\""), ("\"", "{char}\""), ("{char}\"", "\"{char}")] {
      text = "site#species#count\nMarsh#{first}#2\nHeath#{second}#30\n"
      expect read(text.replace("#", separator.text)) fails Invalid { line: 2, .. }
    }
  }
}

type Piece = word | space | quote | line_break | mark(Separator)

test "a quoted note may hold anything, unless it has the shape of two ditto marks" (
  separator: Separator,
  pieces: List<Piece>,
  padding: Padding,
) {
  pad = padding_text(padding, separator)
  middle = pieces
    .map(piece => match piece {
      :word => "rain"
      :space => " "
      :quote => "\"\""
      :line_break => "\n"
      :mark(mark) => mark.text
    })
    .join("")

  for note in ["wet{middle}", "{middle}wet", "\n{middle}\n"] {
    text = "site#species#count#note\nWood#wren#3#\"{pad}{note}{pad}\"\nWood#jay#1#\"\"\"\"\n"
    expect summary(text.replace("#", separator.text)) == ["Wood: [3, 1]"]
  }
}

// ## The whole command

test "a spreadsheet's export is compared, with its empty rows and spare column" with scenarios {
  records = "\u{feff}Count\tDate\tSpecies\tSITE\r\n\t\t\t\r\n1200\tMay\twren\tWood\r\n"
    + "700\tMay\tcoot\tMarsh\r\n3\tMay\tJay\twood\r\n301\tMay\tsnipe\tMarsh\r\n"
    + "0\tMay\towl\tWood\r\n001\tMay\tjay\tWood\r\n\r\n"
  with_tool(() => {
    expect run_command("--sd -", input: records) == CommandResult {
      stdout: """
        Compared at a sample of 1,001 individuals

        Site   Individuals  Observed species  Expected species  Standard deviation
        Marsh        1,001                 2            2.0000              0.0000
        Wood         1,204                 2            1.9992              0.0281

        """,
    }
  })
}

test "a species marked present without a count stops the comparison" with scenarios {
  (cell, mark) = each(("x", `marked "x"`), ("", "listed"))
  with_tool(() => {
    expect run_on("Wood,wren,4\nMarsh,coot,{cell}\n") == refusal(
      "line 3: \"coot\" at site \"Marsh\" is {mark} without a count. Rarefaction samples "
        + "individuals, so knowing that a species was present isn't enough. Enter how many were "
        + "counted, or 0 if it was absent"
    )
  })
}

fn ditto_refusal(line: Int) -> CommandResult {
  refusal(
    "line {line}: a quote stands alone in a cell, as a ditto mark does. CSV would take everything "
      + "up to the next quote for one cell, so write out what it stands for"
  )
}

test "a pair of ditto marks can't hide a row" with scenarios {
  rows = each(
    "Wood,wren,10,rain\nWood,jay,2,\"\nWood,owl,x,\"\n",
    "Wood,wren,10,rain\nWood,jay,2,\"\nWood,owl,3,\"\n",
    "Wood,wren,10,\nMarsh,\",2,\nHeath,\",3,\n",
    "Wood,wren,10,\n\",jay,2,\n\",owl,3,\n",
  )
  with_tool(() => {
    expect run_command("", input: "site,species,count,note\n{rows}") == ditto_refusal(line: 3)
  })
}

test "ditto marks beside a no-break space, a tab or a zero-width space can't hide a row"
    with scenarios {
  (options, records) = each(
    ("--min-total 5", "site,species,count\nWood,wren,10\nMarsh,\"\u{a0},2\nHeath,\",30\n"),
    ("", "site,species,count,note\nWood,wren,10,rain\nWood,jay,2,\"\u{200b}\nWood,owl,x,\t\"\n"),
  )
  with_tool(() => {
    expect run_command(options, input: records) == ditto_refusal(line: 3)
  })
}

test "records that are empty, malformed or not UTF-8 are explained" with scenarios {
  with_tool(() => {
    expect run_on("") == refusal("there are no records to compare")
    expect run_on("Wood,wren,4\nBare,wren,0\n") == refusal(
      "site \"Bare\" has no individuals, so there's no sample size that all the sites share. "
        + "Remove it to compare the others"
    )
    expect run_on("Wood,wren,2.5\n") == refusal(
      "line 2: the count of \"wren\" at site \"Wood\" is \"2.5\". It has to be a whole number, "
        + "written in digits alone"
    )
    expect run_on("Wood,wren,1,200\n")
      == refusal("line 2: the row has 4 cells, but the header has 3")
    expect run_on("Wood,,1\n") == refusal("line 2: the species is blank")
    expect run_on("\"Wood,wren,1\n") == refusal("line 2: a quote isn't closed")
    expect run_on("Wood,wren,9223372036854775808\n")
      == refusal("line 2: site \"Wood\" has more than 9,223,372,036,854,775,807 individuals")
    expect run_command("", input: "Wood,wren,1\n") == refusal(
      "line 1: there's no \"site\" column. The first row has to name site, species and count"
    )

    expect run_command("", input: "site,species,count,count\n")
      == refusal("line 1: there's more than one \"count\" column")

    write_file("latin1.csv", [u8('P'), 'r', 0xe9])
    expect run_command("latin1.csv")
      == refusal("the records aren't UTF-8. Save them as CSV in UTF-8")
  })
}

test "a site whose rows add up to more than the largest total is refused" with scenarios {
  with_tool(() => {
    expect run_on("Sea,cod,9223372036854775807\nPond,newt,2\nsea,eel,1\n")
      == refusal("line 4: site \"sea\" has more than 9,223,372,036,854,775,807 individuals")
  })
}
