// These tests run the real main on a simulated machine.
import server/scenarios { CommandResult, run_command, start_command, write_file }

pub const birds = """
  site,species,count
  Wood,wren,40
  Wood,robin,25
  Wood,jay,3
  Wood,owl,1
  Wood,treecreeper,1
  Marsh,coot,8
  Marsh,heron,5
  Marsh,wren,4
  Marsh,snipe,3
  """

pub fn with_tool(scene: fn()) {
  scenarios.run(main, autostart: false, files: [("birds.csv", birds)], scene)
}

// Runs the command on these rows, under the usual header.
pub fn run_on(rows: Str, options: Str = "") -> CommandResult {
  run_command(options, input: "site,species,count\n{rows}")
}

pub fn refusal(message: Str) -> CommandResult {
  CommandResult { exit_code: 1, stderr: "rarefy: {message}\n" }
}

test "sites are compared at the smallest total, richest first" with scenarios {
  expected = CommandResult {
    stdout: """
      Compared at a sample of 20 individuals

      Site   Individuals  Observed species  Expected species
      Marsh           20                 4            4.0000
      Wood            70                 5            3.2134

      """,
  }

  with_tool(() => {
    expect run_command("birds.csv") == expected
    expect run_command("--size 20 birds.csv") == expected
    expect run_command("", input: birds) == expected
    expect run_command("-", input: birds) == expected
  })
}

test "a smaller size can be chosen, and a tie keeps the records' order" with scenarios {
  with_tool(() => {
    expect run_command("-n 1 birds.csv").stdout == """
      Compared at a sample of 1 individual

      Site   Individuals  Observed species  Expected species
      Wood            70                 5            1.0000
      Marsh           20                 4            1.0000

      """
  })
}

// These are exactly 2.34375 and 1.09375.
test "a result that's exactly halfway is rounded up" with scenarios {
  rows = "Fen,a,31\nFen,b,1\nWood,a,2\nWood,b,9\nWood,c,8\nWood,d,12\nWood,e,3"
  with_tool(() => {
    expect run_on(rows, "-n 3").stdout == """
      Compared at a sample of 3 individuals

      Site  Individuals  Observed species  Expected species
      Wood           34                 5            2.3438
      Fen            32                 2            1.0938

      """
  })
}

// Both are exactly 1.84375.
test "sites that are equally rich get the same figure" with scenarios {
  rows = "Wood,a,3\nWood,b,27\nWood,c,36\nMarsh,a,1\nMarsh,b,15\nMarsh,c,16"
  with_tool(() => {
    expect run_on(rows, "-n 3").stdout == """
      Compared at a sample of 3 individuals

      Site   Individuals  Observed species  Expected species
      Wood            66                 3            1.8438
      Marsh           32                 3            1.8438

      """
  })
}

test "a tie at exactly halfway keeps the records' order, above a poorer site" with scenarios {
  rows = "Fen,a,31\nFen,b,1\nWood,a,3\nWood,b,27\nWood,c,36\nMarsh,a,1\nMarsh,b,15\nMarsh,c,16\n"
  with_tool(() => {
    expect run_on(rows, "-n 3") == CommandResult {
      stdout: """
        Compared at a sample of 3 individuals

        Site   Individuals  Observed species  Expected species
        Wood            66                 3            1.8438
        Marsh           32                 3            1.8438
        Fen             32                 2            1.0938

        """,
    }
  })
}

test "a size above the smallest total is refused, with the smallest site named" with scenarios {
  (size, shown) =
    each(("21", "21"), ("71", "71"), ("10000000000000000000", "10,000,000,000,000,000,000"))
  with_tool(() => {
    expect run_command("-n {size} birds.csv") == refusal(
      "the records can't support a sample of {shown}, since the smallest site, \"Marsh\", has "
        + "only 20 individuals"
    )
  })
}

test "a size that doesn't fit in 128 bits is refused, with the smallest site named" with scenarios {
  with_tool(() => {
    expect run_command("-n 170141183460469231731687303715884105728 birds.csv") == refusal(
      "the records can't support a sample of 170,141,183,460,469,231,731,687,303,715,884,105,728, "
        + "since the smallest site, \"Marsh\", has only 20 individuals"
    )
  })
}

type Zeros = Int where 2 <= it <= 10_000

test "a size of any length is refused, with the smallest site named" (leading: u64, zeros: Zeros)
    with scenarios {
  size = "{max(leading, 1)}{"0".repeat(zeros)}"
  with_tool(() => {
    expect run_command("-n {size} birds.csv") == refusal(
      "the records can't support a sample of {size.with_commas()}, since the smallest site, "
        + "\"Marsh\", has only 20 individuals"
    )
  })
}

test "a species marked present without a count stops the comparison" with scenarios {
  (cell, mark) = each(("x", `marked "x"`), ("", "listed"))
  with_tool(() => {
    expect run_on("Wood,wren,4\nMarsh,coot,{cell}\n") == refusal(
      "line 3: \"coot\" at site \"Marsh\" is {mark} without a count. Rarefaction samples "
        + "individuals, so knowing that a species was present isn't enough. Enter how many were "
        + "counted, or 0 if it was absent"
    )
  })
}

fn ditto_refusal(line: Int) -> CommandResult {
  refusal(
    "line {line}: a quote stands alone in a cell, as a ditto mark does. CSV would take everything "
      + "up to the next quote for one cell, so write out what it stands for"
  )
}

test "a pair of ditto marks can't hide a row" with scenarios {
  rows = each(
    "Wood,wren,10,rain\nWood,jay,2,\"\nWood,owl,x,\"\n",
    "Wood,wren,10,rain\nWood,jay,2,\"\nWood,owl,3,\"\n",
    "Wood,wren,10,\nMarsh,\",2,\nHeath,\",3,\n",
    "Wood,wren,10,\n\",jay,2,\n\",owl,3,\n",
  )
  with_tool(() => {
    expect run_command("", input: "site,species,count,note\n{rows}") == ditto_refusal(line: 3)
  })
}

test "ditto marks beside a no-break space, a tab or a zero-width space can't hide a row"
    with scenarios {
  (options, records) = each(
    ("--min-total 5", "site,species,count\nWood,wren,10\nMarsh,\"\u{a0},2\nHeath,\",30\n"),
    ("", "site,species,count,note\nWood,wren,10,rain\nWood,jay,2,\"\u{200b}\nWood,owl,x,\t\"\n"),
  )
  with_tool(() => {
    expect run_command(options, input: records) == ditto_refusal(line: 3)
  })
}

test "a species of NA is refused as a missing name, even at a small site" with scenarios {
  records =
    "\"site\",\"species\",\"count\"\n\"Wood\",\"wren\",5\n\"Wood\",\"jay\",2\n\"Ditch\",NA,1\n"
  with_tool(() => {
    expect run_command("--min-total 5", input: records) == refusal(
      "line 4: the species is NA, which is taken for a missing name. Enter the species' name"
    )
  })
}

test "NA is a good site or note, and Na is a good species" with scenarios {
  rows = "NA,Na,3,\"\train, wind,\nthen sun, and fog\t\"\nNA,wren,1,NA\nWood,wren,2,\n"
  with_tool(() => {
    expect run_command("", input: "site,species,count,note\n{rows}") == CommandResult {
      stdout: """
        Compared at a sample of 2 individuals

        Site  Individuals  Observed species  Expected species
        NA              4                 2            1.5000
        Wood            2                 1            1.0000

        """,
    }
  })
}

test "NA with an invisible character beside it is a species" with scenarios {
  records = "site|species|count\nWood|wren|5\nWood|NA\u{200b}|1\nMarsh|coot|3\n"
  with_tool(() => {
    expect run_command("", input: records) == CommandResult {
      stdout: """
        Compared at a sample of 3 individuals

        Site   Individuals  Observed species  Expected species
        Wood             6                 2            1.5000
        Marsh            3                 1            1.0000

        """,
    }
  })
}

test "a spreadsheet's export is compared, with its empty rows and spare column" with scenarios {
  records = "\u{feff}Count\tDate\tSpecies\tSITE\r\n\t\t\t\r\n1200\tMay\twren\tWood\r\n"
    + "700\tMay\tcoot\tMarsh\r\n3\tMay\tJay\twood\r\n301\tMay\tsnipe\tMarsh\r\n"
    + "0\tMay\towl\tWood\r\n001\tMay\tjay\tWood\r\n\r\n"
  with_tool(() => {
    expect run_command("--sd -", input: records) == CommandResult {
      stdout: """
        Compared at a sample of 1,001 individuals

        Site   Individuals  Observed species  Expected species  Standard deviation
        Marsh        1,001                 2            2.0000              0.0000
        Wood         1,204                 2            1.9992              0.0281

        """,
    }
  })
}

test "a site whose rows add up to more than the largest total is refused" with scenarios {
  with_tool(() => {
    expect run_on("Sea,cod,9223372036854775807\nPond,newt,2\nsea,eel,1\n")
      == refusal("line 4: site \"sea\" has more than 9,223,372,036,854,775,807 individuals")
  })
}

test "records that are empty, malformed or not UTF-8 are explained" with scenarios {
  with_tool(() => {
    expect run_on("") == refusal("there are no records to compare")
    expect run_on("Wood,wren,4\nBare,wren,0\n") == refusal(
      "site \"Bare\" has no individuals, so there's no sample size that all the sites share. "
        + "Remove it to compare the others"
    )
    expect run_on("Wood,wren,2.5\n") == refusal(
      "line 2: the count of \"wren\" at site \"Wood\" is \"2.5\". It has to be a whole number, "
        + "written in digits alone"
    )
    expect run_on("Wood,wren,1,200\n")
      == refusal("line 2: the row has 4 cells, but the header has 3")
    expect run_on("Wood,,1\n") == refusal("line 2: the species is blank")
    expect run_on("\"Wood,wren,1\n") == refusal("line 2: a quote isn't closed")
    expect run_on("Wood,wren,9223372036854775808\n")
      == refusal("line 2: site \"Wood\" has more than 9,223,372,036,854,775,807 individuals")
    expect run_command("", input: "Wood,wren,1\n") == refusal(
      "line 1: there's no \"site\" column. The first row has to name site, species and count"
    )

    expect run_command("", input: "site,species,count,count\n")
      == refusal("line 1: there's more than one \"count\" column")

    write_file("latin1.csv", [u8('P'), 'r', 0xe9])
    expect run_command("latin1.csv")
      == refusal("the records aren't UTF-8. Save them as CSV in UTF-8")
  })
}

test "a control character doesn't make another site or species" with scenarios {
  rows = "Wood,wren,5\nWood,wren\u{7f},1\nWo\u{2}od,wr\u{0}en,1\nWood,\u{9d}jay,1\nWood,jay,2\n"
  with_tool(() => {
    expect run_on("{rows}Marsh,coot,4\nMarsh,heron,1\n", "--sd") == CommandResult {
      stdout: """
        Compared at a sample of 5 individuals

        Site   Individuals  Observed species  Expected species  Standard deviation
        Marsh            5                 2            2.0000              0.0000
        Wood            10                 2            1.9167              0.2764

        """,
    }

    expect run_on("Wood,wren,5\nWood,\u{7f},1\n") == refusal("line 3: the species is blank")
  })
}

test "a curly apostrophe or a typeset hyphen doesn't make another site or species" with scenarios {
  rows = """
    St Mary\u{2019}s,Cetti's warbler,5
    St Mary's,Cetti\u{2019}s warbler,1
    St Mary's,long-tailed tit,2
    st mary\u{2018}s,long\u{2013}tailed tit,1
    St Mary's,long\u{2011}tailed tit,1
    Wood,Cetti's warbler,1
    Wood,Cettis warbler,1
    Wood,long\u{2010}tailed tit,1
    Wood,long tailed tit,1
    """

  with_tool(() => {
    expect run_on(rows) == CommandResult {
      stdout: """
        Compared at a sample of 4 individuals

        Site       Individuals  Observed species  Expected species
        Wood                 4                 4            4.0000
        St Mary\u{2019}s           10                 2            1.9238

        """,
    }
  })
}

test "a name can't send commands to the terminal" with scenarios {
  with_tool(() => {
    expect run_on("W\u{1b}[2J,wren,4\n").stdout.contains("W\u{fffd}[2J")
    expect run_on("W\u{1b}[2J,wren,x\n").stderr.contains(`W\x1b[2J`)
  })
}

test "a wrong command line or a missing file exits with 2" with scenarios {
  with_tool(() => {
    for size in ["0", "-3", "2.5", "ten", "5 -n 6"] {
      expect run_command("-n {size} birds.csv").exit_code == 2
    }

    expect run_command("x")
      == CommandResult { exit_code: 2, stderr: "rarefy: \"x\": no such file or folder\n" }
    expect run_command("missing.csv")
      == CommandResult { exit_code: 2, stderr: "rarefy: \"missing.csv\": no such file or folder\n" }
  })
}

test "the help gives the usage and every option" with scenarios {
  with_tool(() => {
    help = run_command("--help").stdout
    for words in ["usage", "--size SIZE", "--min-total N", "--curve STEP", "--sd"] {
      expect help.contains(words)
    }
  })
}

test "output that's lost exits with 3" with scenarios {
  with_tool(() => {
    process = start_command("birds.csv")
    process.close_output()
    expect process.wait_for_exit(1m) == 3
  })
}

// ## Curves

test "a curve has the multiples of the step, the shared size and its end" with scenarios {
  with_tool(() => {
    expect run_command("--curve 25 birds.csv") == CommandResult {
      stdout: """
        site,size,expected
        Marsh,20,4.0000
        Wood,20,3.2134
        Wood,25,3.4551
        Wood,50,4.4077
        Wood,70,5.0000

        """,
    }
  })
}

test "a step may be of any length" with scenarios {
  step = each("71", "9223372036854775807", "9223372036854775808", "9".repeat(6000))
  with_tool(() => {
    expect run_command("--curve {step} birds.csv").stdout
      == "site,size,expected\nMarsh,20,4.0000\nWood,20,3.2134\nWood,70,5.0000\n"
  })
}

test "a step that isn't a whole number of at least 1 is a wrong command line" with scenarios {
  with_tool(() => {
    for step in ["0", "-3", "2.5", "ten", "1e3", "5 --curve 6", ""] {
      run = run_command("birds.csv --curve {step}")
      expect run.exit_code == 2 and run.stdout == "" and run.stderr.contains("curve")
    }
  })
}

test "a site is quoted only if it holds a comma, a quote or a line break" with scenarios {
  (cell, written) = each(
    ("a,b", `"a,b"`),
    (`"5"" pond"`, `"5"" pond"`),
    ("\"a\nb\"", "\"a\nb\""),
    ("\"a\rb\"", "\"a\rb\""),
    (`"a;b c"`, "a;b c"),
    ("\u{feff}a", "\u{feff}a"),
    ("=a\tb", "=a\tb"),
  )
  with_tool(() => {
    expect run_command("--curve 5000", input: "site;species;count\r\n{cell};wren;1234\r\n").stdout
      == "site,size,expected\n{written},1234,1.0000\n"
  })
}

pub fn long_curve(site: Str) -> CommandResult {
  refusal("the curve for site \"{site}\" would have more than 10,000 lines. Choose a larger step")
}

test "the first site whose curve is too long is named" with scenarios {
  rows = "Pond,a,2\nPond,b,1\nLake,a,19999\nLake,b,1\nSea,a,50000\nSea,b,1\n"
  with_tool(() => {
    expect run_on(rows, "--curve 2") == long_curve("Lake")
    expect run_on(rows, "--curve 3") == long_curve("Sea")
    expect run_on(rows, "--curve 1 --size 3").stdout.lines().size == 10
  })
}

test "a curve may have 10,000 lines, counting its end and the shared size" with scenarios {
  (pond, lake, fits) =
    each((4, 20_000, true), (4, 20_001, false), (3, 19_998, true), (3, 19_999, false))
  with_tool(() => {
    run = run_on("Pond,a,{pond}\nLake,a,{lake}\n", "--curve 2")
    expect if fits { run.stdout.count("Lake") == 10_000 } else { run == long_curve("Lake") }
  })
}

test "what the table refuses is refused in the same way with an option" with scenarios {
  option = each("--curve 5", "--curve 1", "--sd", "--curve 5 --sd")
  with_tool(() => {
    expect run_command("{option} --size 25 birds.csv") == run_command("--size 25 birds.csv")
    for rows in ["", "Sea,cod,900000\nBare,wren,0\n", "Sea,cod,900000\nWood,owl,x\n"] {
      expect run_on(rows, option) == run_on(rows)
    }
  })
}

test "an empty site stops the curves, and is named" with scenarios {
  with_tool(() => {
    run = run_on("Wood,wren,4\nBare,wren,0\n", "--curve 2")
    expect run.exit_code == 1 and run.stdout == ""
    expect run.stderr.contains(`site "Bare" has no individuals`)
  })
}

// ## Standard deviations

test "--sd adds a column to the table" with scenarios {
  with_tool(() => {
    expect run_command("--sd birds.csv") == CommandResult {
      stdout: """
        Compared at a sample of 20 individuals

        Site   Individuals  Observed species  Expected species  Standard deviation
        Marsh           20                 4            4.0000              0.0000
        Wood            70                 5            3.2134              0.7834

        """,
    }
  })
}

const dune_and_heath = """
  site;species;count
  "Dune, ""north""\";sp1;20
  "Dune, ""north""\";sp2;1
  "Dune, ""north""\";sp3;1
  "Dune, ""north""\";sp4;1
  "Dune, ""north""\";sp5;1
  "Dune, ""north""\";sp6;1
  "Dune, ""north""\";sp7;1
  "Dune, ""north""\";sp8;0
  Heath;sp1;5
  Heath;sp2;5
  Heath;sp3;3
  heath;SP3;2
  """

test "--sd adds a column to the curves, whose separator is always a comma" with scenarios {
  with_tool(() => {
    expect run_command("--curve 5 --sd", input: dune_and_heath) == CommandResult {
      stdout: """
        site,size,expected,sd
        "Dune, ""north""\",5,2.1538,0.8631
        "Dune, ""north""\",10,3.3077,1.0659
        "Dune, ""north""\",15,4.4615,1.0824
        "Dune, ""north""\",20,5.6154,0.9231
        "Dune, ""north""\",25,6.7692,0.4213
        "Dune, ""north""\",26,7.0000,0.0000
        Heath,5,2.7483,0.4363
        Heath,10,2.9990,0.0316
        Heath,15,3.0000,0.0000

        """,
    }
  })
}

test "with --size, the curves end there and are ranked there" with scenarios {
  records = dune_and_heath.replace(";", ",")
  with_tool(() => {
    expect run_command("--curve 1 --size 3 --sd", input: records) == CommandResult {
      stdout: """
        site,size,expected,sd
        Heath,1,1.0000,0.0000
        Heath,2,1.7143,0.4518
        Heath,3,2.2088,0.5450
        "Dune, ""north""\",1,1.0000,0.0000
        "Dune, ""north""\",2,1.4154,0.4928
        "Dune, ""north""\",3,1.6846,0.6798

        """,
    }
  })
}

test "the order of a site's species changes neither its curve nor its rank" with scenarios {
  rows = "Pond,a,10\nMere,a,900\nMere,b,60\nMere,c,30\nMere,d,7\nMere,e,2\nMere,f,1\n"
    + "Lake,a,1\nLake,b,2\nLake,c,7\nLake,d,30\nLake,e,60\nLake,f,900\n"
  with_tool(() => {
    expect run_on(rows, "--curve 240 --sd") == CommandResult {
      stdout: """
        site,size,expected,sd
        Mere,10,1.8246,0.7132
        Mere,240,4.5169,0.7410
        Mere,480,5.1998,0.6753
        Mere,720,5.6417,0.5231
        Mere,960,5.9584,0.1999
        Mere,1000,6.0000,0.0000
        Lake,10,1.8246,0.7132
        Lake,240,4.5169,0.7410
        Lake,480,5.1998,0.6753
        Lake,720,5.6417,0.5231
        Lake,960,5.9584,0.1999
        Lake,1000,6.0000,0.0000
        Pond,10,1.0000,0.0000

        """,
    }
  })
}

test "curves and their spread are accurate where many species share a count" with scenarios {
  var rows = ""
  for site in 0..2 {
    for rank in 1..=30 { rows.add("S{site},sp{rank},{(60 + site) / rank}\n") }
  }

  with_tool(() => {
    expect run_on(rows, "--curve 50 --sd") == CommandResult {
      stdout: """
        site,size,expected,sd
        S0,50,18.8358,2.0380
        S0,100,25.3798,1.7222
        S0,150,28.5130,1.1159
        S0,200,29.8130,0.4244
        S0,231,30.0000,0.0000
        S1,50,18.7949,2.0394
        S1,100,25.3413,1.7272
        S1,150,28.4861,1.1247
        S1,200,29.8018,0.4365
        S1,231,30.0000,0.0000
        S1,232,30.0000,0.0000

        """,
    }
  })
}

test "curves and their spread are accurate for huge counts" with scenarios {
  rows = """
    Reef,sp1,6000000000000000000
    Reef,sp2,2999999999999999994
    Reef,sp3,3
    Reef,sp4,2
    Reef,sp5,1
    Lagoon,sp1,999999999999999999
    Lagoon,sp2,1
    """

  with_tool(() => {
    expect run_on(rows, "--curve 4000000000000000000 --sd") == CommandResult {
      stdout: """
        site,size,expected,sd
        Reef,1000000000000000000,2.6187,0.6882
        Reef,4000000000000000000,3.9643,0.7761
        Reef,8000000000000000000,4.8752,0.3352
        Reef,9000000000000000000,5.0000,0.0000
        Lagoon,1000000000000000000,2.0000,0.0000

        """,
    }
  })
}
