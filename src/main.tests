// The command's plainest reports, and the files and options that it refuses.
import server/scenarios { CommandResult, run_command, write_file }
import ./command { Files, example_sample, example_sizes, refused }
import ./packhouse { contracts_file, contracts_heading, sample_file, sizes_file, sizes_heading }

const example_report: Str = embed "../example/report.txt"

test "the example gives its report" with scenarios {
  expect Files.example().run("--scale-error 1.5") == CommandResult { stdout: example_report }
}

// 7,200 fruit of 100 g fill 200 trays of 3,600 g, and each of those gives away 50 g.
test "a uniform crop gives the figures worked out by hand" with scenarios {
  files = Files {
    sample: sample_file("100 100 100"),
    sizes: sizes_file("L,20,3550,170,200,9\nM,36,3550,90,110,10\nS,40,3550,90,110,5\n"),
  }

  stdout = """
    GRADER SETTINGS
    Scale reading      Goes to
    under 96 g         rejects
    96 to under 110 g  size M
    110 g and over     rejects

    EXPECTED FROM 7,200 FRUIT
    Size      Fruit  Trays    Value  Surplus kg  g/tray  Light  Sampled
    M        100.0%  200.0  2000.00        10.0      50  0.00%        3
    Packed   100.0%  200.0  2000.00        10.0
    Rejects    0.0%

    NOT RECOMMENDED
    size S  it would add no earnings in its place in the order
    size L  no fruit is expected in its range                   uncertain

    Light is the estimated share of light trays. The limit is 2.50%.
    An uncertain size has fewer than 3 sampled fruit. Weigh more before relying on it.
    From light to heavy, the sizes are kept in this order: S, M, L.

    """
  expect files.run("--scale-error 0 --fruit 7200 --max-risk 2.5 --min-sampled 3")
    == CommandResult { stdout }
}

test "if no size is safe, the report says why and the exit code is 1" with scenarios {
  files = Files { sample: example_sample, sizes: sizes_file("36,36,4000,90,105,10\n") }
  outcome = files.run("--scale-error 1")
  expect outcome.exit_code == 1 and outcome.stderr == "kiwisize: no size can be recommended\n"
  expect outcome.stdout.contains("any weight     rejects\n")
  expect outcome.stdout.contains("size 36  at best, 100.00% of its trays would be light\n")
}

test "a name or a heading may have a line break, and a file needs no last line end" with scenarios {
  rows = "\"gold\n36\",36,3550,88,108,9.6,flat\n33,33,3550,97,118,10.4,flat"
  files = Files {
    sample: example_sample,
    sizes: "{sizes_heading},\"packed\nin\"\n{rows}",
    contracts: contracts_file("gold\u{a0} 36\u{200b},600,,"),
  }

  stdout = """
    GRADER SETTINGS
    Scale reading       Goes to
    under 93 g          rejects
    93 to under 108 g   size gold 36
    108 to under 118 g  size 33
    118 g and over      rejects

    EXPECTED FROM 100,000 FRUIT
    Size     Fruit   Trays     Value  Surplus kg  g/tray  Light  Sampled
    gold 36  34.1%   948.5   9105.56        68.6      72  0.57%      104
    33       18.6%   562.3   5848.42        93.6     166  0.00%       56
    Packed   52.7%  1510.8  14953.97       162.2
    Rejects  47.3%

    CONTRACTS
    Size     Min  Max  Whole trays  Short  Extra  Possible
    gold 36  600    -          948      0      0       948
    The minimums cost 0.00 in value.

    Light is the estimated share of light trays. The limit is 1.00%.

    """
  expect files.run("--scale-error 1.5") == CommandResult { stdout }
}

test "two names that differ only in their spaces are refused" with scenarios {
  sizes = sizes_file("gold 36,36,3550,88,108,9.6\ngold  36,33,3550,97,118,10.4\n")
  expect Files { sample: example_sample, sizes }.run("--scale-error 1.5")
    == refused("sizes: size gold 36 is listed twice")
}

test "a file that can't be used is named" with scenarios {
  Files.example().on_disk(() => {
    expect run_command("--sample sample --sizes gone --scale-error 1")
      == refused("gone: no such file or folder")
  })

  sizes = example_sizes.replace("39,39", "39,0")
  expect Files { sample: example_sample, sizes }.run("--scale-error 1")
    == refused("sizes: count: must be 1 to 10000, on line 3")
  expect Files { sample: sample_file("100 1050"), sizes }.run("--scale-error 1")
    == refused("sample: weight_g: must be above 0 and at most 1000, on line 3")
}

test "ditto marks in a spare column are refused, in each of the three files" with scenarios {
  (file, text) = each(
    ("contracts", "{contracts_heading},market\n36,10,,,Japan\n33,10,,,\"\n27,300,,,\"\n"),
    ("sample", "weight_g,bin\n100,A\n101,\"\n102,\"\n"),
    ("sample", "weight_g,bin\n100,A\n101,\"\n102,\"\n103,B\n"),
    (
      "sizes",
      "{sizes_heading},box\n36,36,3550,88,108,9.6,flat\n33,33,3550,97,118,10.4,\"\n27,27,3550,119,142,11.3,\"\n",
    ),
  )

  Files { ..Files.example(), contracts: contracts_file("36,10,,\n") }.on_disk(() => {
    write_file(file, text)
    expect run_command("--sample sample --sizes sizes --scale-error 1.5 --contracts contracts")
      == refused("{file}: an unused cell has a line break, perhaps from a ditto mark, on line 3")
  })
}

test "an option that's missing or out of range is refused" with scenarios {
  files = Files.example()
  expect files.run("") == refused("--scale-error is needed (see --help)")
  expect files.run("--scale-error -1") == refused("--scale-error: must be 0 to 1000 (see --help)")
  expect files.run("--scale-error 1 --max-risk 100")
    == refused("--max-risk must be more than 0 and less than 100 (see --help)")
}

test "an option that's given twice is refused, even with the same value" with scenarios {
  Files { ..Files.example(), contracts: contracts_file("27,300,,\n") }.on_disk(() => {
    write_file("more", contracts_file("36,100,,\n"))
    line = "--sample sample --sizes sizes --scale-error 1.5 --contracts contracts --contracts more"
    expect run_command(line) == refused("--contracts was given twice (see --help)")

    options = [
      ("--sample", "sample"),
      ("--sizes", "sizes"),
      ("--scale-error", "1.5"),
      ("--max-risk", "1"),
      ("--min-sampled", "30"),
      ("--fruit", "100000"),
      ("--contracts", "contracts"),
      ("--step", "1"),
    ]
    once = options.map(((name, value)) => "{name} {value}").join(" ")
    for (name, value) in options {
      for again in ["{name} {value}", "{name}={value}"] {
        expect run_command("{once} {again}") == refused("{name} was given twice (see --help)")
      }
    }
  })
}
