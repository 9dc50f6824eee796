fn summary(text: Str) -> List<Text> {
  read(text).sites.values().map(site => "{site.name}: {site.counts.values()}")
}

fn problem_in(rows: Str) -> Invalid? {
  _ = read("site,species,count\n{rows}") catch invalid { return invalid }
  none
}

fn wren(count: Str) -> Record { Record { site: "Wood", species: "wren", count } }

expect summary("") == []
expect summary("site,species,count\n") == []

expect summary("site,species,count\nWood,wren,2\nMarsh,coot,0\nWood,jay,007")
  == ["Wood: [2, 7]", "Marsh: [0]"]

test "columns are found by name, and others are ignored" {
  expect summary("Count, date, SPECIES, Site\n3, May, wren, Wood\n4, June, Wren, wood\n")
    == ["Wood: [7]"]
}

test "a spreadsheet's export is read" {
  separator = each(",", ";", "\t")
  text = "\u{feff}site|species|count\r\n||\r\n\"Wood, east\"|wren|3\r\n\r\n".replace("|", separator)
  expect summary(text) == ["Wood, east: [3]"]
}

test "a line of spaces or an odd heading doesn't hide the separator" {
  expect summary(" \nsite|species|count\nWood|wren|3\n") == ["Wood: [3]"]
  expect summary("site,species,count,a;b;c;d;e\nWood,wren,3,x;y\n") == ["Wood: [3]"]
}

test "an invisible character doesn't make another site or species" {
  rows = "Wood,wren,10\nWood\u{200e},jay,1\nWood,wren\u{200b},2\n\u{feff}Wood,j\u{ad}ay,3\n"
  expect summary("site,species,count\n{rows}") == ["Wood: [12, 4]"]
}

test "a name that can't be seen is blank" {
  expect problem_in("\u{200b},wren,1\n") == Invalid { line: 2, problem: :blank(:site) }
  expect problem_in("Wood,\u{200b} \u{200e},1\n") == Invalid { line: 2, problem: :blank(:species) }
}

test "a header needs each column once" {
  expect read("site,taxon,count\n") fails Invalid { line: 1, problem: :missing_column(:species) }
  expect read("site,species,count,Count\n") fails Invalid {
    line: 1,
    problem: :repeated_column(:count),
  }
}

test "a species marked present without a count stops the reading" {
  mark = each("", "x", "+", "P", "present", "\u{2713}", "NA", "-")
  expect problem_in("Wood,jay,1\n\nWood,wren, {mark}\nWood,owl,1\n")
    == Invalid { line: 4, problem: :uncounted(wren(mark)) }
}

test "so does a row that stops before its count" {
  expect problem_in("Wood,wren\n") == Invalid { line: 2, problem: :uncounted(wren("")) }
}

test "a count in another row doesn't excuse a mark" {
  expect problem_in("Wood,wren,4\nWood,wren,x\n")
    == Invalid { line: 3, problem: :uncounted(wren("x")) }
}

test "a count is a whole number" {
  count = each("-3", "2.5", "10+", ">5", "1e5", "1 200")
  expect problem_in("Wood,wren,{count}\n") == Invalid { line: 2, problem: :not_whole(wren(count)) }
}

test "a count or a total that doesn't fit is refused" {
  expect problem_in("Wood,wren,9223372036854775807\n") is none
  expect problem_in("Wood,wren,9223372036854775808\n")
    == Invalid { line: 2, problem: :too_many("Wood") }
  expect problem_in("Wood,wren,9223372036854775807\nWood,jay,1\n")
    == Invalid { line: 3, problem: :too_many("Wood") }
}

test "a malformed row is refused" {
  expect problem_in("Wood,wren,1,200\n") == Invalid { line: 2, problem: :wrong_width(4, 3) }
  expect problem_in("Wood\n") == Invalid { line: 2, problem: :wrong_width(1, 3) }
  expect problem_in(" ,wren,1\n") == Invalid { line: 2, problem: :blank(:site) }
  expect problem_in("Wood,,1\n") == Invalid { line: 2, problem: :blank(:species) }
  expect problem_in("\"Wood,wren,1\n") == Invalid { line: 2, problem: :bad_csv(:unclosed_quote) }
}

test "damaged input is read or refused, and never panics" (position: u16, new_byte: Ascii?) {
  var input = copy "site,species,count\r\n\"Wood, east\",wren,30\n,,\nMarsh,coot,2\n".bytes
  index = Int(position) % input.size
  if new_byte is some(byte) { input[index] = byte } else { input.truncate(index) }
  _ = read(input.utf8_lossy()) catch _ { return }
}

table Separator | text: Str {
  comma         | ","
  semicolon     | ";"
  tab           | "\t"
  bar           | "|"
}

type Line = spaces | empty_cells | visit(count: u8, note: List<Separator>)

// The claims on `read` take its choice of separator on trust.
test "the header's separator is used, whatever the other lines hold" (
  separator: Separator,
  above: List<Bool>,
  lines: List<Line>,
) {
  var text = "", total = 0
  for has_cells in above {
    text.add(if has_cells { "###\n" } else { " \n" })
  }

  text.add("site#species#count#note\n")
  for line in [Line.visit(1, [])] + lines {
    match line {
      :spaces => text.add(" \n")
      :empty_cells => text.add("###\n")
      :visit(count, note) => {
        others = note.filter(mark => mark != separator).map(mark => "a{mark.text}")
        text.add("Wood#wren#{count}#{others.join("")}\n")
        total += count
      }
    }
  }

  expect summary(text.replace("#", separator.text)) == ["Wood: [{total}]"]
}
