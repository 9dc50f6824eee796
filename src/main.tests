// These tests run the real main on a simulated machine.
import server/scenarios { CommandResult, run_command, start_command, write_file }

pub const birds = """
  site,species,count
  Wood,wren,40
  Wood,robin,25
  Wood,jay,3
  Wood,owl,1
  Wood,treecreeper,1
  Marsh,coot,8
  Marsh,heron,5
  Marsh,wren,4
  Marsh,snipe,3
  """

pub fn with_tool(scene: fn()) {
  scenarios.run(main, autostart: false, files: [("birds.csv", birds)], scene)
}

// Runs the command on these rows, under the usual header.
pub fn run_on(rows: Str, options: Str = "") -> CommandResult {
  run_command(options, input: "site,species,count\n{rows}")
}

pub fn refusal(message: Str) -> CommandResult {
  CommandResult { exit_code: 1, stderr: "rarefy: {message}\n" }
}

test "sites are compared at the smallest total, richest first" with scenarios {
  expected = CommandResult {
    stdout: """
      Compared at a sample of 20 individuals

      Site   Individuals  Observed species  Expected species
      Marsh           20                 4            4.0000
      Wood            70                 5            3.2134

      """,
  }

  with_tool(() => {
    expect run_command("birds.csv") == expected
    expect run_command("--size 20 birds.csv") == expected
    expect run_command("", input: birds) == expected
    expect run_command("-", input: birds) == expected
  })
}

test "a smaller size can be chosen, and a tie keeps the records' order" with scenarios {
  with_tool(() => {
    expect run_command("-n 1 birds.csv").stdout == """
      Compared at a sample of 1 individual

      Site   Individuals  Observed species  Expected species
      Wood            70                 5            1.0000
      Marsh           20                 4            1.0000

      """
  })
}

// These are exactly 2.34375 and 1.09375.
test "a result that's exactly halfway is rounded up" with scenarios {
  rows = "Fen,a,31\nFen,b,1\nWood,a,2\nWood,b,9\nWood,c,8\nWood,d,12\nWood,e,3"
  with_tool(() => {
    expect run_on(rows, "-n 3").stdout == """
      Compared at a sample of 3 individuals

      Site  Individuals  Observed species  Expected species
      Wood           34                 5            2.3438
      Fen            32                 2            1.0938

      """
  })
}

// Both are exactly 1.84375.
test "sites that are equally rich get the same figure" with scenarios {
  rows = "Wood,a,3\nWood,b,27\nWood,c,36\nMarsh,a,1\nMarsh,b,15\nMarsh,c,16"
  with_tool(() => {
    expect run_on(rows, "-n 3").stdout == """
      Compared at a sample of 3 individuals

      Site   Individuals  Observed species  Expected species
      Wood            66                 3            1.8438
      Marsh           32                 3            1.8438

      """
  })
}

test "a tie at exactly halfway keeps the records' order, above a poorer site" with scenarios {
  rows = "Fen,a,31\nFen,b,1\nWood,a,3\nWood,b,27\nWood,c,36\nMarsh,a,1\nMarsh,b,15\nMarsh,c,16\n"
  with_tool(() => {
    expect run_on(rows, "-n 3") == CommandResult {
      stdout: """
        Compared at a sample of 3 individuals

        Site   Individuals  Observed species  Expected species
        Wood            66                 3            1.8438
        Marsh           32                 3            1.8438
        Fen             32                 2            1.0938

        """,
    }
  })
}

test "a size above the smallest total is refused, with the smallest site named" with scenarios {
  (size, shown) =
    each(("21", "21"), ("71", "71"), ("10000000000000000000", "10,000,000,000,000,000,000"))
  with_tool(() => {
    expect run_command("-n {size} birds.csv") == refusal(
      "the records can't support a sample of {shown}, since the smallest site, \"Marsh\", has "
        + "only 20 individuals"
    )
  })
}

test "a size that doesn't fit in 128 bits is refused, with the smallest site named" with scenarios {
  with_tool(() => {
    expect run_command("-n 170141183460469231731687303715884105728 birds.csv") == refusal(
      "the records can't support a sample of 170,141,183,460,469,231,731,687,303,715,884,105,728, "
        + "since the smallest site, \"Marsh\", has only 20 individuals"
    )
  })
}

type Zeros = Int where 2 <= it <= 10_000

test "a size of any length is refused, with the smallest site named" (leading: u64, zeros: Zeros)
    with scenarios {
  size = "{max(leading, 1)}{"0".repeat(zeros)}"
  with_tool(() => {
    expect run_command("-n {size} birds.csv") == refusal(
      "the records can't support a sample of {size.with_commas()}, since the smallest site, "
        + "\"Marsh\", has only 20 individuals"
    )
  })
}

test "a species marked present without a count stops the comparison" with scenarios {
  (cell, mark) = each(("x", `marked "x"`), ("", "listed"))
  with_tool(() => {
    expect run_on("Wood,wren,4\nMarsh,coot,{cell}\n") == refusal(
      "line 3: \"coot\" at site \"Marsh\" is {mark} without a count. Rarefaction samples "
        + "individuals, so knowing that a species was present isn't enough. Enter how many were "
        + "counted, or 0 if it was absent"
    )
  })
}

fn ditto_refusal(line: Int) -> CommandResult {
  refusal(
    "line {line}: a quote stands alone in a cell, as a ditto mark does. CSV would take everything "
      + "up to the next quote for one cell, so write out what it stands for"
  )
}

test "a pair of ditto marks can't hide a row" with scenarios {
  rows = each(
    "Wood,wren,10,rain\nWood,jay,2,\"\nWood,owl,x,\"\n",
    "Wood,wren,10,rain\nWood,jay,2,\"\nWood,owl,3,\"\n",
    "Wood,wren,10,\nMarsh,\",2,\nHeath,\",3,\n",
    "Wood,wren,10,\n\",jay,2,\n\",owl,3,\n",
  )
  with_tool(() => {
    expect run_command("", input: "site,species,count,note\n{rows}") == ditto_refusal(line: 3)
  })
}

test "ditto marks beside a no-break space, a tab or a zero-width space can't hide a row"
    with scenarios {
  (options, records) = each(
    ("--min-total 5", "site,species,count\nWood,wren,10\nMarsh,\"\u{a0},2\nHeath,\",30\n"),
    ("", "site,species,count,note\nWood,wren,10,rain\nWood,jay,2,\"\u{200b}\nWood,owl,x,\t\"\n"),
  )
  with_tool(() => {
    expect run_command(options, input: records) == ditto_refusal(line: 3)
  })
}

test "a species of NA is refused as a missing name, even at a small site" with scenarios {
  records =
    "\"site\",\"species\",\"count\"\n\"Wood\",\"wren\",5\n\"Wood\",\"jay\",2\n\"Ditch\",NA,1\n"
  with_tool(() => {
    expect run_command("--min-total 5", input: records) == refusal(
      "line 4: the species is NA, which is taken for a missing name. Enter the species' name"
    )
  })
}

test "NA is a good site or note, and Na is a good species" with scenarios {
  rows = "NA,Na,3,\"\train, wind,\nthen sun, and fog\t\"\nNA,wren,1,NA\nWood,wren,2,\n"
  with_tool(() => {
    expect run_command("", input: "site,species,count,note\n{rows}") == CommandResult {
      stdout: """
        Compared at a sample of 2 individuals

        Site  Individuals  Observed species  Expected species
        NA              4                 2            1.5000
        Wood            2                 1            1.0000

        """,
    }
  })
}

test "NA with an invisible character beside it is a species" with scenarios {
  records = "site|species|count\nWood|wren|5\nWood|NA\u{200b}|1\nMarsh|coot|3\n"
  with_tool(() => {
    expect run_command("", input: records) == CommandResult {
      stdout: """
        Compared at a sample of 3 individuals

        Site   Individuals  Observed species  Expected species
        Wood             6                 2            1.5000
        Marsh            3                 1            1.0000

        """,
    }
  })
}

test "a spreadsheet's export is compared, with its empty rows and spare column" with scenarios {
  records = "\u{feff}Count\tDate\tSpecies\tSITE\r\n\t\t\t\r\n1200\tMay\twren\tWood\r\n"
    + "700\tMay\tcoot\tMarsh\r\n3\tMay\tJay\twood\r\n301\tMay\tsnipe\tMarsh\r\n"
    + "0\tMay\towl\tWood\r\n001\tMay\tjay\tWood\r\n\r\n"
  with_tool(() => {
    expect run_command("--sd -", input: records) == CommandResult {
      stdout: """
        Compared at a sample of 1,001 individuals

        Site   Individuals  Observed species  Expected species  Standard deviation
        Marsh        1,001                 2            2.0000              0.0000
        Wood         1,204                 2            1.9992              0.0281

        """,
    }
  })
}

test "a site whose rows add up to more than the largest total is refused" with scenarios {
  with_tool(() => {
    expect run_on("Sea,cod,9223372036854775807\nPond,newt,2\nsea,eel,1\n")
      == refusal("line 4: site \"sea\" has more than 9,223,372,036,854,775,807 individuals")
  })
}

test "records that are empty, malformed or not UTF-8 are explained" with scenarios {
  with_tool(() => {
    expect run_on("") == refusal("there are no records to compare")
    expect run_on("Wood,wren,4\nBare,wren,0\n") == refusal(
      "site \"Bare\" has no individuals, so there's no sample size that all the sites share. "
        + "Remove it to compare the others"
    )
    expect run_on("Wood,wren,2.5\n") == refusal(
      "line 2: the count of \"wren\" at site \"Wood\" is \"2.5\". It has to be a whole number, "
        + "written in digits alone"
    )
    expect run_on("Wood,wren,1,200\n")
      == refusal("line 2: the row has 4 cells, but the header has 3")
    expect run_on("Wood,,1\n") == refusal("line 2: the species is blank")
    expect run_on("\"Wood,wren,1\n") == refusal("line 2: a quote isn't closed")
    expect run_on("Wood,wren,9223372036854775808\n")
      == refusal("line 2: site \"Wood\" has more than 9,223,372,036,854,775,807 individuals")
    expect run_command("", input: "Wood,wren,1\n") == refusal(
      "line 1: there's no \"site\" column. The first row has to name site, species and count"
    )

    expect run_command("", input: "site,species,count,count\n")
      == refusal("line 1: there's more than one \"count\" column")

    write_file("latin1.csv", [u8('P'), 'r', 0xe9])
    expect run_command("latin1.csv")
      == refusal("the records aren't UTF-8. Save them as CSV in UTF-8")
  })
}

test "a control character doesn't make another site or species" with scenarios {
  rows = "Wood,wren,5\nWood,wren\u{7f},1\nWo\u{2}od,wr\u{0}en,1\nWood,\u{9d}jay,1\nWood,jay,2\n"
  with_tool(() => {
    expect run_on("{rows}Marsh,coot,4\nMarsh,heron,1\n", "--sd") == CommandResult {
      stdout: """
        Compared at a sample of 5 individuals

        Site   Individuals  Observed species  Expected species  Standard deviation
        Marsh            5                 2            2.0000              0.0000
        Wood            10                 2            1.9167              0.2764

        """,
    }

    expect run_on("Wood,wren,5\nWood,\u{7f},1\n") == refusal("line 3: the species is blank")
  })
}

test "a curly apostrophe or a typeset hyphen doesn't make another site or species" with scenarios {
  rows = """
    St Mary\u{2019}s,Cetti's warbler,5
    St Mary's,Cetti\u{2019}s warbler,1
    St Mary's,long-tailed tit,2
    st mary\u{2018}s,long\u{2013}tailed tit,1
    St Mary's,long\u{2011}tailed tit,1
    Wood,Cetti's warbler,1
    Wood,Cettis warbler,1
    Wood,long\u{2010}tailed tit,1
    Wood,long tailed tit,1
    """

  with_tool(() => {
    expect run_on(rows) == CommandResult {
      stdout: """
        Compared at a sample of 4 individuals

        Site       Individuals  Observed species  Expected species
        Wood                 4                 4            4.0000
        St Mary\u{2019}s           10                 2            1.9238

        """,
    }
  })
}

test "a name can't send commands to the terminal" with scenarios {
  with_tool(() => {
    expect run_on("W\u{1b}[2J,wren,4\n").stdout.contains("W\u{fffd}[2J")
    expect run_on("W\u{1b}[2J,wren,x\n").stderr.contains(`W\x1b[2J`)
  })
}

test "a wrong command line or a missing file exits with 2" with scenarios {
  with_tool(() => {
    for size in ["0", "-3", "2.5", "ten", "5 -n 6"] {
      expect run_command("-n {size} birds.csv").exit_code == 2
    }

    expect run_command("x")
      == CommandResult { exit_code: 2, stderr: "rarefy: \"x\": no such file or folder\n" }
    expect run_command("missing.csv")
      == CommandResult { exit_code: 2, stderr: "rarefy: \"missing.csv\": no such file or folder\n" }
  })
}

test "the help gives the usage and every option" with scenarios {
  with_tool(() => {
    help = run_command("--help").stdout
    for words in ["usage", "--size SIZE", "--min-total N", "--curve STEP", "--sd"] {
      expect help.contains(words)
    }
  })
}

test "output that's lost exits with 3" with scenarios {
  with_tool(() => {
    process = start_command("birds.csv")
    process.close_output()
    expect process.wait_for_exit(1m) == 3
  })
}
