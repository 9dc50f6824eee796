// These tests run the real main on a simulated machine, for the table and the command line. Other
// modules' tests import the helpers here, to try their own part of the whole command.
import server/scenarios { CommandResult, run_command, start_command }

pub const birds = """
  site,species,count
  Wood,wren,40
  Wood,robin,25
  Wood,jay,3
  Wood,owl,1
  Wood,treecreeper,1
  Marsh,coot,8
  Marsh,heron,5
  Marsh,wren,4
  Marsh,snipe,3
  """

pub fn with_tool(scene: fn()) {
  scenarios.run(main, autostart: false, files: [("birds.csv", birds)], scene)
}

// Runs the command on these rows, under the usual header.
pub fn run_on(rows: Str, options: Str = "") -> CommandResult {
  run_command(options, input: "site,species,count\n{rows}")
}

pub fn refusal(message: Str) -> CommandResult {
  CommandResult { exit_code: 1, stderr: "rarefy: {message}\n" }
}

test "sites are compared at the smallest total, richest first" with scenarios {
  expected = CommandResult {
    stdout: """
      Compared at a sample of 20 individuals

      Site   Individuals  Observed species  Expected species
      Marsh           20                 4            4.0000
      Wood            70                 5            3.2134

      """,
  }

  with_tool(() => {
    expect run_command("birds.csv") == expected
    expect run_command("--size 20 birds.csv") == expected
    expect run_command("", input: birds) == expected
    expect run_command("-", input: birds) == expected
  })
}

test "a smaller size can be chosen, and a tie keeps the records' order" with scenarios {
  with_tool(() => {
    expect run_command("-n 1 birds.csv").stdout == """
      Compared at a sample of 1 individual

      Site   Individuals  Observed species  Expected species
      Wood            70                 5            1.0000
      Marsh           20                 4            1.0000

      """
  })
}

// These are exactly 2.34375 and 1.09375.
test "a result that's exactly halfway is rounded up" with scenarios {
  rows = "Fen,a,31\nFen,b,1\nWood,a,2\nWood,b,9\nWood,c,8\nWood,d,12\nWood,e,3"
  with_tool(() => {
    expect run_on(rows, "-n 3").stdout == """
      Compared at a sample of 3 individuals

      Site  Individuals  Observed species  Expected species
      Wood           34                 5            2.3438
      Fen            32                 2            1.0938

      """
  })
}

// Both are exactly 1.84375.
test "sites that are equally rich get the same figure" with scenarios {
  rows = "Wood,a,3\nWood,b,27\nWood,c,36\nMarsh,a,1\nMarsh,b,15\nMarsh,c,16"
  with_tool(() => {
    expect run_on(rows, "-n 3").stdout == """
      Compared at a sample of 3 individuals

      Site   Individuals  Observed species  Expected species
      Wood            66                 3            1.8438
      Marsh           32                 3            1.8438

      """
  })
}

test "a tie at exactly halfway keeps the records' order, above a poorer site" with scenarios {
  rows = "Fen,a,31\nFen,b,1\nWood,a,3\nWood,b,27\nWood,c,36\nMarsh,a,1\nMarsh,b,15\nMarsh,c,16\n"
  with_tool(() => {
    expect run_on(rows, "-n 3") == CommandResult {
      stdout: """
        Compared at a sample of 3 individuals

        Site   Individuals  Observed species  Expected species
        Wood            66                 3            1.8438
        Marsh           32                 3            1.8438
        Fen             32                 2            1.0938

        """,
    }
  })
}

test "a size above the smallest total is refused, with the smallest site named" with scenarios {
  (size, shown) =
    each(("21", "21"), ("71", "71"), ("10000000000000000000", "10,000,000,000,000,000,000"))
  with_tool(() => {
    expect run_command("-n {size} birds.csv") == refusal(
      "the records can't support a sample of {shown}, since the smallest site, \"Marsh\", has "
        + "only 20 individuals"
    )
  })
}

test "a size that doesn't fit in 128 bits is refused, with the smallest site named" with scenarios {
  with_tool(() => {
    expect run_command("-n 170141183460469231731687303715884105728 birds.csv") == refusal(
      "the records can't support a sample of 170,141,183,460,469,231,731,687,303,715,884,105,728, "
        + "since the smallest site, \"Marsh\", has only 20 individuals"
    )
  })
}

type Zeros = Int where 2 <= it <= 10_000

test "a size of any length is refused, with the smallest site named" (leading: u64, zeros: Zeros)
    with scenarios {
  size = "{max(leading, 1)}{"0".repeat(zeros)}"
  with_tool(() => {
    expect run_command("-n {size} birds.csv") == refusal(
      "the records can't support a sample of {size.with_commas()}, since the smallest site, "
        + "\"Marsh\", has only 20 individuals"
    )
  })
}

test "a name can't send commands to the terminal" with scenarios {
  with_tool(() => {
    expect run_on("W\u{1b}[2J,wren,4\n").stdout.contains("W\u{fffd}[2J")
    expect run_on("W\u{1b}[2J,wren,x\n").stderr.contains(`W\x1b[2J`)
  })
}

test "a wrong command line or a missing file exits with 2" with scenarios {
  with_tool(() => {
    for size in ["0", "-3", "2.5", "ten", "5 -n 6"] {
      expect run_command("-n {size} birds.csv").exit_code == 2
    }

    expect run_command("x")
      == CommandResult { exit_code: 2, stderr: "rarefy: \"x\": no such file or folder\n" }
    expect run_command("missing.csv")
      == CommandResult { exit_code: 2, stderr: "rarefy: \"missing.csv\": no such file or folder\n" }
  })
}

test "the help gives the usage and every option" with scenarios {
  with_tool(() => {
    help = run_command("--help").stdout
    for words in ["usage", "--size SIZE", "--min-total N", "--curve STEP", "--sd"] {
      expect help.contains(words)
    }
  })
}

test "output that's lost exits with 3" with scenarios {
  with_tool(() => {
    process = start_command("birds.csv")
    process.close_output()
    expect process.wait_for_exit(1m) == 3
  })
}
