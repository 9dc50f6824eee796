import server/scenarios { CommandResult, run_command }
import ./main { refusal, run_on, with_tool }

test "the sizes are the multiples, the shared size and the end, and they're counted right" {
  for end in 1..=20 {
    for shared_size in 1..=end {
      for step in 1..=22 {
        every_size = List.filled_by(end, at => at + 1)
        expected = every_size.filter(size => size % step == 0 or size == shared_size or size == end)
        expect sizes(step, shared_size, end) == expected
        expect line_count(step, shared_size, end) == expected.size
      }
    }
  }
}

test "sizes up to the largest total don't overflow" {
  most = Int.max_value()
  expect sizes(most, 1, most) == [1, most]
  expect sizes(most - 1, most, most) == [most - 1, most]
  expect line_count(1, 1, most) == most
}

// ## The whole command

test "a curve has the multiples of the step, the shared size and its end" with scenarios {
  with_tool(() => {
    expect run_command("--curve 25 birds.csv") == CommandResult {
      stdout: """
        site,size,expected
        Marsh,20,4.0000
        Wood,20,3.2134
        Wood,25,3.4551
        Wood,50,4.4077
        Wood,70,5.0000

        """,
    }
  })
}

test "a step may be of any length" with scenarios {
  step = each("71", "9223372036854775807", "9223372036854775808", "9".repeat(6000))
  with_tool(() => {
    expect run_command("--curve {step} birds.csv").stdout
      == "site,size,expected\nMarsh,20,4.0000\nWood,20,3.2134\nWood,70,5.0000\n"
  })
}

test "a step that isn't a whole number of at least 1 is a wrong command line" with scenarios {
  with_tool(() => {
    for step in ["0", "-3", "2.5", "ten", "1e3", "5 --curve 6", ""] {
      run = run_command("birds.csv --curve {step}")
      expect run.exit_code == 2 and run.stdout == "" and run.stderr.contains("curve")
    }
  })
}

test "a site is quoted only if it holds a comma, a quote or a line break" with scenarios {
  (cell, written) = each(
    ("a,b", `"a,b"`),
    (`"5"" pond"`, `"5"" pond"`),
    ("\"a\nb\"", "\"a\nb\""),
    ("\"a\rb\"", "\"a\rb\""),
    (`"a;b c"`, "a;b c"),
    ("\u{feff}a", "\u{feff}a"),
    ("=a\tb", "=a\tb"),
  )
  with_tool(() => {
    expect run_command("--curve 5000", input: "site;species;count\r\n{cell};wren;1234\r\n").stdout
      == "site,size,expected\n{written},1234,1.0000\n"
  })
}

pub fn long_curve(site: Str) -> CommandResult {
  refusal("the curve for site \"{site}\" would have more than 10,000 lines. Choose a larger step")
}

test "the first site whose curve is too long is named" with scenarios {
  rows = "Pond,a,2\nPond,b,1\nLake,a,19999\nLake,b,1\nSea,a,50000\nSea,b,1\n"
  with_tool(() => {
    expect run_on(rows, "--curve 2") == long_curve("Lake")
    expect run_on(rows, "--curve 3") == long_curve("Sea")
    expect run_on(rows, "--curve 1 --size 3").stdout.lines().size == 10
  })
}

test "a curve may have 10,000 lines, counting its end and the shared size" with scenarios {
  (pond, lake, fits) =
    each((4, 20_000, true), (4, 20_001, false), (3, 19_998, true), (3, 19_999, false))
  with_tool(() => {
    run = run_on("Pond,a,{pond}\nLake,a,{lake}\n", "--curve 2")
    expect if fits { run.stdout.count("Lake") == 10_000 } else { run == long_curve("Lake") }
  })
}

test "what the table refuses is refused in the same way with an option" with scenarios {
  option = each("--curve 5", "--curve 1", "--sd", "--curve 5 --sd")
  with_tool(() => {
    expect run_command("{option} --size 25 birds.csv") == run_command("--size 25 birds.csv")
    for rows in ["", "Sea,cod,900000\nBare,wren,0\n", "Sea,cod,900000\nWood,owl,x\n"] {
      expect run_on(rows, option) == run_on(rows)
    }
  })
}

test "an empty site stops the curves, and is named" with scenarios {
  with_tool(() => {
    run = run_on("Wood,wren,4\nBare,wren,0\n", "--curve 2")
    expect run.exit_code == 1 and run.stdout == ""
    expect run.stderr.contains(`site "Bare" has no individuals`)
  })
}

test "the order of a site's species changes neither its curve nor its rank" with scenarios {
  rows = "Pond,a,10\nMere,a,900\nMere,b,60\nMere,c,30\nMere,d,7\nMere,e,2\nMere,f,1\n"
    + "Lake,a,1\nLake,b,2\nLake,c,7\nLake,d,30\nLake,e,60\nLake,f,900\n"
  with_tool(() => {
    expect run_on(rows, "--curve 240 --sd") == CommandResult {
      stdout: """
        site,size,expected,sd
        Mere,10,1.8246,0.7132
        Mere,240,4.5169,0.7410
        Mere,480,5.1998,0.6753
        Mere,720,5.6417,0.5231
        Mere,960,5.9584,0.1999
        Mere,1000,6.0000,0.0000
        Lake,10,1.8246,0.7132
        Lake,240,4.5169,0.7410
        Lake,480,5.1998,0.6753
        Lake,720,5.6417,0.5231
        Lake,960,5.9584,0.1999
        Lake,1000,6.0000,0.0000
        Pond,10,1.0000,0.0000

        """,
    }
  })
}
