// These tests run the real main, and the real Python, on a simulated machine.
import server/scenarios { CommandResult, run_command, write_file }
import ./weighings

const example_sample: Str = embed "../example/sample.csv"
const example_sizes: Str = embed "../example/sizes.csv"
const example_report: Str = embed "../example/report.txt"

const files = "--sample sample --sizes sizes"
const header = "size,count,promised_g,from_g,below_g,price\n"

fn with_tool(scene: fn()) {
  scenarios.run(
    main,
    autostart: false,
    files: [("sample", example_sample), ("sizes", example_sizes)],
    scene,
  )
}

fn refused(message: Str) -> CommandResult {
  CommandResult { exit_code: 2, stderr: "kiwisize: {message}\n" }
}

test "the example gives its report" with scenarios {
  with_tool(() => {
    expect run_command("{files} --scale-error 1.5") == CommandResult { stdout: example_report }
  })
}

// 7,200 fruit of 100 g fill 200 trays of 3,600 g, and each of those gives away 50 g.
test "a uniform crop gives the figures worked out by hand" with scenarios {
  with_tool(() => {
    write_file("sample", "weight_g\n100\n100\n100\n")
    write_file("sizes", "{header}L,20,3550,170,200,9\nM,36,3550,90,110,10\nS,40,3550,90,110,5\n")
    outcome = run_command("{files} --scale-error 0 --fruit 7200 --max-risk 2.5 --min-sampled 3")
    expected = """
      GRADER SETTINGS
      Scale reading      Goes to
      under 96 g         rejects
      96 to under 110 g  size M
      110 g and over     rejects

      EXPECTED FROM 7,200 FRUIT
      Size      Fruit  Trays    Value  Surplus kg  g/tray  Light  Sampled
      M        100.0%  200.0  2000.00        10.0      50  0.00%        3
      Packed   100.0%  200.0  2000.00        10.0
      Rejects    0.0%

      NOT RECOMMENDED
      size S  it would add no earnings in its place in the order
      size L  no fruit is expected in its range                   uncertain

      Light is the estimated share of light trays. The limit is 2.50%.
      An uncertain size has fewer than 3 sampled fruit. Weigh more before relying on it.
      From light to heavy, the sizes are kept in this order: S, M, L.

      """
    expect outcome == CommandResult { stdout: expected }
  })
}

test "if no size is safe, the report says why and the exit code is 1" with scenarios {
  with_tool(() => {
    write_file("sizes", "{header}36,36,4000,90,105,10\n")
    outcome = run_command("{files} --scale-error 1")
    expect outcome.exit_code == 1 and outcome.stderr == "kiwisize: no size can be recommended\n"
    expect outcome.stdout.contains("any weight     rejects\n")
    expect outcome.stdout.contains("size 36  at best, 100.00% of its trays would be light\n")
  })
}

// A bulk bin needs lighter fruit than size 36, so it has to lie below it. The crop would earn more
// with the bin above it, as it does once the bin's range starts higher.
test "a size that only the sizes' order keeps out isn't called worthless" with scenarios {
  with_tool(() => {
    write_file("sizes", "{header}36,36,3550,88,108,9.6\nbulk,100,9500,90,180,20\n")
    without = run_command("{files} --scale-error 1.5").stdout
    write_file("sizes", "{header}36,36,3550,88,108,9.6\nbulk,100,9500,108,180,20\n")
    both = run_command("{files} --scale-error 1.5").stdout

    expect without.contains("16979.53") and both.contains("18170.86")
    expect without.contains("size 36  it would add no earnings in its place in the order\n")
    expect without.contains("From light to heavy, the sizes are kept in this order: bulk, 36.\n")
  })
}

// From 85 g, 4.5% of these trays are light when they're packed.
test "a blended crop's band starts above the fruit that would make its trays light" with scenarios {
  with_tool(() => {
    write_file("sample", weighings.as_csv(weighings.blended))
    write_file("sizes", "{header}39,39,3450,85,95,8.2\n")
    expected = """
      GRADER SETTINGS
      Scale reading     Goes to
      under 86 g        rejects
      86 to under 95 g  size 39
      95 g and over     rejects

      EXPECTED FROM 100,000 FRUIT
      Size     Fruit  Trays    Value  Surplus kg  g/tray  Light  Sampled
      39       11.0%  281.8  2311.15        18.9      67  0.14%       35
      Packed   11.0%  281.8  2311.15        18.9
      Rejects  89.0%

      Light is the estimated share of light trays. The limit is 1.00%.

      """
    expect run_command("{files} --scale-error 1.5") == CommandResult { stdout: expected }
  })
}

test "a file that can't be used is named" with scenarios {
  with_tool(() => {
    expect run_command("--sample sample --sizes gone --scale-error 1")
      == refused("gone: no such file or folder")
    write_file("sizes", example_sizes.replace("39,39", "39,0"))
    expect run_command("{files} --scale-error 1")
      == refused("sizes: count: must be 1 to 10000, on line 3")
    write_file("sample", "weight_g\n100\n1050\n")
    expect run_command("{files} --scale-error 1")
      == refused("sample: weight_g: must be above 0 and at most 1000, on line 3")
  })
}

test "an option that's missing or out of range is refused" with scenarios {
  with_tool(() => {
    expect run_command(files) == refused("--scale-error is needed (see --help)")
    expect run_command("{files} --scale-error -1")
      == refused("--scale-error: must be 0 to 1000 (see --help)")
    expect run_command("{files} --scale-error 1 --max-risk 100")
      == refused("--max-risk must be more than 0 and less than 100 (see --help)")
  })
}
