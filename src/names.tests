// Most of these go through `records.read`, so that they also check that it applies each rule.
import server/scenarios { CommandResult, run_command }
import ./chance { Count }
import ./characters { char_at, chars_in, invisible_ranges }
import ./main { refusal, run_on, with_tool }
import ./records { Column, Invalid, problem_in, summary }
import ./survey { Survey }

// ## Names that match

test "case, spacing and how an accent is typed don't make a new name" {
  var found = Survey()
  found.add("Pr\u{e9}", "Parus major", 1)
  found.add("PRE\u{301}", " parus \u{a0}major", 1)
  found.add("Pr\u{e9}", "Parus minor", 1)
  expect survey.summary(found) == ["Pr\u{e9}: [2, 1] of 3"]
}

test "an invisible character doesn't make another site or species" {
  rows = "Wood,wren,10\nWood\u{200e},jay,1\nWood,wren\u{200b},2\n\u{feff}Wood,j\u{ad}ay,3\n"
  expect summary("site,species,count\n{rows}") == ["Wood: [12, 4]"]
}

data Speck { range: u8, offset: u16, position: u8 }

fn with_specks(name: Str, specks: [Speck]) -> Text {
  var chars = name.char_list()
  for speck in specks {
    unseen = char_at(invisible_ranges, speck.range, speck.offset)
    chars.insert(Int(speck.position) % (chars.size + 1), unseen)
  }

  chars.map(char => "{char}").join("")
}

test "no invisible character changes what a name means, wherever it is" (specks: List<Speck>) {
  header = Column.all.map(column => with_specks(column.name, specks)).join(",")
  (site, species) = (with_specks("Pre\u{301} bas", specks), with_specks("Parus  major", specks))
  expect summary("{header}\nPr\u{e9} bas,Parus major,1\n{site},{species},2\n")
    == ["Pr\u{e9} bas: [3]"]

  blank = with_specks(" ", specks)
  expect problem_in("{blank},wren,1\n") == Invalid { line: 2, problem: :blank(:site) }
  expect problem_in("Wood,{blank},1\n") == Invalid { line: 2, problem: :blank(:species) }
}

test "each invisible character is ignored in matching, and kept in the name that's shown" {
  for char in chars_in(invisible_ranges) {
    expect summary("site,species,count\nWo{char}od,wren{char},1\nWood,wren,2\n")
      == ["Wo{char}od: [3]"]
    expect problem_in("Wood,{char},1\n") == Invalid { line: 2, problem: :blank(:species) }
  }
}

test "a control character that's a space still parts two words" {
  space = each("\t", "\n", "\u{b}", "\u{c}", "\r", "\u{85}")
  expect summary("site,species,count\nWood,a b,1\nWood,\"a{space}b\",2\nWood,ab,4\n")
    == ["Wood: [3, 4]"]
}

test "just these characters match an apostrophe or a hyphen" {
  (apostrophe, hyphen) = (key("a'b"), key("a-b"))
  var apostrophes = "", hyphens = ""
  for code in 0..0x2_0000 {
    char = Char.of(u32(code)) else continue
    found = key("a{char}b")
    if found == apostrophe { apostrophes.push_char(char) }
    if found == hyphen { hyphens.push_char(char) }
  }

  expect apostrophes == "'\u{2018}\u{2019}"
  expect hyphens == "-\u{2010}\u{2011}\u{2013}"
}

// Each list is the spellings of one part of a name, with the plainest first.
const spellings: List<List<Text>> = [
  ["a", "A"],
  ["'", "\u{2018}", "\u{2019}"],
  ["-", "\u{2010}", "\u{2011}", "\u{2013}"],
  [" ", "  ", "\u{a0}", "\t "],
  ["\u{e9}", "e\u{301}", "\u{c9}", "E\u{301}"],
]

data Part { kind: u8, spelling: u8 }
data Name { parts: List<Part>, specks: List<Speck> }
data Sighting { site: Name, species: Name, count: u8 }

fn written(name: Name, is_plain: Bool) -> Text {
  parts = name.parts.map(part => {
    choices = spellings[Int(part.kind) % spellings.size]
    choices[if is_plain { 0 } else { Int(part.spelling) % choices.size }]
  })

  with_specks("x{parts.join("")}", if is_plain { [] } else { name.specks })
}

// The figures are worked out from these counts alone.
fn counts_in(rows: [Text]) -> List<List<Count>> {
  records.read("site,species,count\n{rows.join("")}").sites
    .values()
    .map(site => site.counts.values())
}

test "respelling a name in any of the ways that match changes no count" (seen: List<Sighting>) {
  plain = seen.map(row => "{written(row.site, true)},{written(row.species, true)},{row.count}\n")
  mixed = seen.map(row => "{written(row.site, false)},{written(row.species, false)},{row.count}\n")
  expect counts_in(plain + mixed) == counts_in(plain + plain)
  expect counts_in(mixed + plain) == counts_in(plain + plain)
}

// ## Names that differ

// The claims take `key` as it is, so only tests notice if it merges names that differ.
test "a different digit, accent, mark or word makes a new name" {
  (one, other) = each(
    ("Plot 1", "Plot 2"),
    ("Plot 1", "Plot 01"),
    ("Plot 1 2", "Plot 12"),
    ("Plot 1.2", "Plot 1-2"),
    ("Pr\u{e9}", "Pre"),
    ("k\u{131}r", "kir"),
    ("Δάσος", "ΔΑΣΟΣ"),
    ("Parus major", "major Parus"),
    ("Parus major", "Parus major major"),
    ("\u{68ee}", "\u{6797}"),
  )
  expect key(one) != key(other)
}

test "any visible character is part of a name" (char: Char) {
  is_invisible = invisible_ranges.any(((first, last)) => first <= Int(char) <= last)
  if is_invisible or char.is_space() or char is '"' | ',' { return }
  expect summary("site,species,count\nWood,ab,1\nWood,a{char}b,2\nWood,{char},3\n")
    == ["Wood: [1, 2, 3]"]
}

// ## Names that are missing

test "a name that can't be seen is blank" {
  expect problem_in("\u{200b},wren,1\n") == Invalid { line: 2, problem: :blank(:site) }
  expect problem_in("Wood,\u{200b} \u{200e},1\n") == Invalid { line: 2, problem: :blank(:species) }
}

test "a species of NA is a missing name, whatever its spaces, its quotes and its count" {
  species = each("NA", " NA\t", "\u{a0}NA", "\"NA\"", "\" NA\n\"")
  count = each(",1", ",0", ",x", ",NA", ",2.5", ",", "")
  expect problem_in("Wood,na,5\nWood,{species}{count}\n")
    == Invalid { line: 3, problem: :species_is_na }
}

test "a species that's only like NA is a name" {
  species = each("Na", "nA", "na", "N A", "N/A", "NA 1", "NaN", "NA\u{200b}")
  expect summary("site,species,count\nWood,wren,5\nWood,{species},1\n") == ["Wood: [5, 1]"]
}

// ## The whole command

test "a control character doesn't make another site or species" with scenarios {
  rows = "Wood,wren,5\nWood,wren\u{7f},1\nWo\u{2}od,wr\u{0}en,1\nWood,\u{9d}jay,1\nWood,jay,2\n"
  with_tool(() => {
    expect run_on("{rows}Marsh,coot,4\nMarsh,heron,1\n", "--sd") == CommandResult {
      stdout: """
        Compared at a sample of 5 individuals

        Site   Individuals  Observed species  Expected species  Standard deviation
        Marsh            5                 2            2.0000              0.0000
        Wood            10                 2            1.9167              0.2764

        """,
    }

    expect run_on("Wood,wren,5\nWood,\u{7f},1\n") == refusal("line 3: the species is blank")
  })
}

test "a curly apostrophe or a typeset hyphen doesn't make another site or species" with scenarios {
  rows = """
    St Mary\u{2019}s,Cetti's warbler,5
    St Mary's,Cetti\u{2019}s warbler,1
    St Mary's,long-tailed tit,2
    st mary\u{2018}s,long\u{2013}tailed tit,1
    St Mary's,long\u{2011}tailed tit,1
    Wood,Cetti's warbler,1
    Wood,Cettis warbler,1
    Wood,long\u{2010}tailed tit,1
    Wood,long tailed tit,1
    """

  with_tool(() => {
    expect run_on(rows) == CommandResult {
      stdout: """
        Compared at a sample of 4 individuals

        Site       Individuals  Observed species  Expected species
        Wood                 4                 4            4.0000
        St Mary\u{2019}s           10                 2            1.9238

        """,
    }
  })
}

test "a species of NA is refused as a missing name, even at a small site" with scenarios {
  text = "\"site\",\"species\",\"count\"\n\"Wood\",\"wren\",5\n\"Wood\",\"jay\",2\n\"Ditch\",NA,1\n"
  with_tool(() => {
    expect run_command("--min-total 5", input: text) == refusal(
      "line 4: the species is NA, which is taken for a missing name. Enter the species' name"
    )
  })
}

test "NA is a good site or note, and Na is a good species" with scenarios {
  rows = "NA,Na,3,\"\train, wind,\nthen sun, and fog\t\"\nNA,wren,1,NA\nWood,wren,2,\n"
  with_tool(() => {
    expect run_command("", input: "site,species,count,note\n{rows}") == CommandResult {
      stdout: """
        Compared at a sample of 2 individuals

        Site  Individuals  Observed species  Expected species
        NA              4                 2            1.5000
        Wood            2                 1            1.0000

        """,
    }
  })
}

test "NA with an invisible character beside it is a species" with scenarios {
  text = "site|species|count\nWood|wren|5\nWood|NA\u{200b}|1\nMarsh|coot|3\n"
  with_tool(() => {
    expect run_command("", input: text) == CommandResult {
      stdout: """
        Compared at a sample of 3 individuals

        Site   Individuals  Observed species  Expected species
        Wood             6                 2            1.5000
        Marsh            3                 1            1.0000

        """,
    }
  })
}
