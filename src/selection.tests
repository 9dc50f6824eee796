// These try --min-total on the whole command. model.tests tries it on generated records.
import server/scenarios { CommandResult, run_command, write_file }
import ./curves { long_curve }
import ./main { birds, refusal, run_on, with_tool }

const birds_with_ditch = birds.replace("Marsh,coot", "Ditch,wren,2\nDitch,coot,1\nMarsh,coot")
const ditch_left_out = "rarefy: left out site \"Ditch\" (3 individuals)\n"

const flooded = """
  Heath,sp1,4
  Flooded meadow,sp1,0
  Dune,sp1,20
  Dune,sp2,6
  Dune,sp3,1
  Dune,sp4,1
  heath,sp2,3
  Bank,sp1,5
  Bank,sp2,4
  HEATH,SP1,2
  Heath,sp3,1
  flooded meadow,sp2,0
  """

pub fn all_left_out(largest: Str, total: Str) -> CommandResult {
  refusal("--min-total leaves out every site, since the largest, \"{largest}\", has only {total}")
}

test "a small site is left out and named, and the next smallest sets the size" with scenarios {
  with_tool(() => {
    write_file("ditch.csv", birds_with_ditch)
    expect run_command("--min-total 10 ditch.csv")
      == CommandResult { stdout: run_command("birds.csv").stdout, stderr: ditch_left_out }
  })
}

test "a site with exactly the minimum stays, and an empty one is left out" with scenarios {
  with_tool(() => {
    expect run_on(flooded, "--min-total 10 --sd") == CommandResult {
      stdout: """
        Compared at a sample of 10 individuals

        Site   Individuals  Observed species  Expected species  Standard deviation
        Heath           10                 3            3.0000              0.0000
        Dune            28                 4            2.6650              0.6854

        """,
      stderr: """
        rarefy: left out site "Flooded meadow" (0 individuals)
        rarefy: left out site "Bank" (9 individuals)

        """,
    }
  })
}

test "a site that's left out has no curve" with scenarios {
  with_tool(() => {
    expect run_command("--min-total 4 --curve 25 --sd", input: birds_with_ditch) == CommandResult {
      stdout: """
        site,size,expected,sd
        Marsh,20,4.0000,0.0000
        Wood,20,3.2134,0.7834
        Wood,25,3.4551,0.7924
        Wood,50,4.4077,0.6481
        Wood,70,5.0000,0.0000

        """,
      stderr: ditch_left_out,
    }
  })
}

test "the size may be above the total of a site that's left out" with scenarios {
  rows = "Pond,sp1,1000\nLake,sp1,1990\nLake,sp2,9\nLake,sp3,1\nPOND,sp2,200\n"
  with_tool(() => {
    expect run_on(rows, "--min-total 1201 --size 1500") == CommandResult {
      stdout: """
        Compared at a sample of 1,500 individuals

        Site  Individuals  Observed species  Expected species
        Lake        2,000                 3            2.7500

        """,
      stderr: "rarefy: left out site \"Pond\" (1,200 individuals)\n",
    }
  })
}

test "a refusal is about the sites that remain, and prints only its own message" with scenarios {
  with_tool(() => {
    expect run_command("--min-total 10 --size 25", input: birds_with_ditch) == refusal(
      "the records can't support a sample of 25, since the smallest site, \"Marsh\", has only 20 "
        + "individuals"
    )
    expect run_command("--min-total 10 --curve 1", input: "{birds_with_ditch}\nSea,cod,10001")
      == long_curve("Sea")
  })
}

test "if every site is left out, the first of the largest is named" with scenarios {
  minimum = each("29", "99999999999999999999999", "9".repeat(6000))
  with_tool(() => {
    for tie in ["", "\nCliff,sp1,28"] {
      expect run_on(flooded + tie, "--min-total {minimum}")
        == all_left_out("Dune", "28 individuals")
    }
  })
}

test "the largest total that's allowed is below a minimum of one more" with scenarios {
  rows = "Sea,cod,9223372036854775807\n"
  with_tool(() => {
    expect run_on(rows, "--min-total 9223372036854775807") == run_on(rows)
    expect run_on(rows, "--min-total 9223372036854775808")
      == all_left_out("Sea", "9,223,372,036,854,775,807 individuals")
  })
}

test "a minimum hides no fault in the records" with scenarios {
  rows = each("", "Wood,wren,40\nDitch,wren,1\nDitch,coot,x\n", "Wood,wren,40\nDitch,wren,2.5\n")
  with_tool(() => {
    run = run_on(rows, "--min-total 10")
    expect run.exit_code == 1 and run == run_on(rows)
  })
}

test "a mark of presence at a small site is explained" with scenarios {
  rows = "Wood,wren,40\nDitch,wren,1\nDitch,coot,x\n"
  with_tool(() => {
    run = run_on(rows, "--min-total 10")
    expect run.exit_code == 1 and run.stdout == ""
    expect run.stderr.contains(`line 4: "coot" at site "Ditch" is marked "x" without a count`)
  })
}

test "a site that's left out gets one whole line, whatever its name" with scenarios {
  long = "a".repeat(5000)
  records = "{birds}\n\"{long}\n\u{1b}[2J\",wren,1\n"
  with_tool(() => {
    expect run_command("--min-total 2", input: records).stderr
      == "rarefy: left out site \"{long}\\x0a\\x1b[2J\" (1 individual)\n"
  })
}

test "a minimum that isn't a whole number of at least 1 is a wrong command line" with scenarios {
  with_tool(() => {
    for minimum in ["0", "-3", "2.5", "ten", "1,200", "5 --min-total 6", ""] {
      run = run_command("birds.csv --min-total {minimum}")
      expect run.exit_code == 2 and run.stdout == "" and run.stderr.contains("min-total")
    }
  })
}
