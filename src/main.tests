// These tests run the real main, and the real Python, on a simulated machine.
import server/scenarios { CommandResult, run_command, write_file }
import ./packhouse { contracts_file, contracts_heading, sample_file, sizes_file, sizes_heading }
import ./weighings

const example_sample: Str = embed "../example/sample.csv"
const example_sizes: Str = embed "../example/sizes.csv"
const example_report: Str = embed "../example/report.txt"

const files = "--sample sample --sizes sizes"

fn with_tool(scene: fn()) {
  scenarios.run(
    main,
    autostart: false,
    files: [("sample", example_sample), ("sizes", example_sizes)],
    scene,
  )
}

fn refused(message: Str) -> CommandResult {
  CommandResult { exit_code: 2, stderr: "kiwisize: {message}\n" }
}

test "the example gives its report" with scenarios {
  with_tool(() => {
    expect run_command("{files} --scale-error 1.5") == CommandResult { stdout: example_report }
  })
}

// 7,200 fruit of 100 g fill 200 trays of 3,600 g, and each of those gives away 50 g.
test "a uniform crop gives the figures worked out by hand" with scenarios {
  with_tool(() => {
    write_file("sample", "weight_g\n100\n100\n100\n")
    write_file(
      "sizes",
      sizes_file("L,20,3550,170,200,9\nM,36,3550,90,110,10\nS,40,3550,90,110,5\n"),
    )
    outcome = run_command("{files} --scale-error 0 --fruit 7200 --max-risk 2.5 --min-sampled 3")
    expected = """
      GRADER SETTINGS
      Scale reading      Goes to
      under 96 g         rejects
      96 to under 110 g  size M
      110 g and over     rejects

      EXPECTED FROM 7,200 FRUIT
      Size      Fruit  Trays    Value  Surplus kg  g/tray  Light  Sampled
      M        100.0%  200.0  2000.00        10.0      50  0.00%        3
      Packed   100.0%  200.0  2000.00        10.0
      Rejects    0.0%

      NOT RECOMMENDED
      size S  it would add no earnings in its place in the order
      size L  no fruit is expected in its range                   uncertain

      Light is the estimated share of light trays. The limit is 2.50%.
      An uncertain size has fewer than 3 sampled fruit. Weigh more before relying on it.
      From light to heavy, the sizes are kept in this order: S, M, L.

      """
    expect outcome == CommandResult { stdout: expected }
  })
}

test "if no size is safe, the report says why and the exit code is 1" with scenarios {
  with_tool(() => {
    write_file("sizes", sizes_file("36,36,4000,90,105,10\n"))
    outcome = run_command("{files} --scale-error 1")
    expect outcome.exit_code == 1 and outcome.stderr == "kiwisize: no size can be recommended\n"
    expect outcome.stdout.contains("any weight     rejects\n")
    expect outcome.stdout.contains("size 36  at best, 100.00% of its trays would be light\n")
  })
}

// A bulk bin needs lighter fruit than size 36, so it has to lie below it. The crop would earn more
// with the bin above it, as it does once the bin's range starts higher.
test "a size that only the sizes' order keeps out isn't called worthless" with scenarios {
  with_tool(() => {
    write_file("sizes", sizes_file("36,36,3550,88,108,9.6\nbulk,100,9500,90,180,20\n"))
    without = run_command("{files} --scale-error 1.5").stdout
    write_file("sizes", sizes_file("36,36,3550,88,108,9.6\nbulk,100,9500,108,180,20\n"))
    both = run_command("{files} --scale-error 1.5").stdout

    expect without.contains("16979.53") and both.contains("18170.86")
    expect without.contains("size 36  it would add no earnings in its place in the order\n")
    expect without.contains("From light to heavy, the sizes are kept in this order: bulk, 36.\n")
  })
}

// When they're packed, 1.2% of these punnets are light.
test "a small pack's report warns that its risk is rough" with scenarios {
  with_tool(() => {
    write_file("sample", sample_file(weighings.runty_300))
    write_file("sizes", sizes_file("punnet,4,433,50,140,2\n"))
    expected = """
      GRADER SETTINGS
      Scale reading      Goes to
      under 72 g         rejects
      72 to under 140 g  size punnet
      140 g and over     rejects

      EXPECTED FROM 100,000 FRUIT
      Size     Fruit    Trays     Value  Surplus kg  g/tray  Light  Sampled
      punnet   98.8%  24703.4  49406.89      1123.0      45  0.74%      296
      Packed   98.8%  24703.4  49406.89      1123.0
      Rejects   1.2%

      Light is the estimated share of light trays. The limit is 1.00%.
      The risk is only rough for packs of fewer than 10 fruit, so check-weigh these: punnet.

      """
    expect run_command("{files} --scale-error 1.5") == CommandResult { stdout: expected }
  })
}

test "the last note names each small pack in line order, packed or not" with scenarios {
  with_tool(() => {
    rows =
      "jumbo,1,300,300,320,1\nten,10,1100,108,130,4\nnine,9,850,90,110,3\npair,2,180,98,104,0.1\n"
    write_file("sample", sample_file(weighings.broad_100))
    write_file("sizes", sizes_file(rows))
    expected = """
      GRADER SETTINGS
      Scale reading       Goes to
      under 90 g          rejects
      90 to under 108 g   size nine
      108 to under 130 g  size ten
      130 g and over      rejects

      EXPECTED FROM 100,000 FRUIT
      Size     Fruit   Trays     Value  Surplus kg  g/tray  Light  Sampled
      nine     32.2%  3576.1  10728.24       177.1      50  0.11%       32
      ten      41.0%  4099.9  16399.65       323.6      79  0.01%       42
      Packed   73.2%  7676.0  27127.89       500.7
      Rejects  26.8%

      NOT RECOMMENDED
      size pair   it would add no earnings in its place in the order  uncertain
      size jumbo  no fruit is expected in its range                   uncertain

      Light is the estimated share of light trays. The limit is 1.00%.
      An uncertain size has fewer than 30 sampled fruit. Weigh more before relying on it.
      From light to heavy, the sizes are kept in this order: nine, pair, ten, jumbo.
      The risk is only rough for packs of fewer than 10 fruit, so check-weigh these: nine, pair, jumbo.

      """
    expect run_command("{files} --scale-error 1.5") == CommandResult { stdout: expected }
  })
}

test "a file that can't be used is named" with scenarios {
  with_tool(() => {
    expect run_command("--sample sample --sizes gone --scale-error 1")
      == refused("gone: no such file or folder")
    write_file("sizes", example_sizes.replace("39,39", "39,0"))
    expect run_command("{files} --scale-error 1")
      == refused("sizes: count: must be 1 to 10000, on line 3")
    write_file("sample", "weight_g\n100\n1050\n")
    expect run_command("{files} --scale-error 1")
      == refused("sample: weight_g: must be above 0 and at most 1000, on line 3")
  })
}

test "an option that's missing or out of range is refused" with scenarios {
  with_tool(() => {
    expect run_command(files) == refused("--scale-error is needed (see --help)")
    expect run_command("{files} --scale-error -1")
      == refused("--scale-error: must be 0 to 1000 (see --help)")
    expect run_command("{files} --scale-error 1 --max-risk 100")
      == refused("--max-risk must be more than 0 and less than 100 (see --help)")
  })
}

test "an option that's given twice is refused, even with the same value" with scenarios {
  with_tool(() => {
    write_file("contracts", contracts_file("27,300,,\n"))
    write_file("more", contracts_file("36,100,,\n"))
    expect run_command("{files} --scale-error 1.5 --contracts contracts --contracts more")
      == refused("--contracts was given twice (see --help)")

    options = [
      ("--sample", "sample"),
      ("--sizes", "sizes"),
      ("--scale-error", "1.5"),
      ("--max-risk", "1"),
      ("--min-sampled", "30"),
      ("--fruit", "100000"),
      ("--contracts", "contracts"),
      ("--step", "1"),
    ]
    once = options.map(((name, value)) => "{name} {value}").join(" ")
    for (name, value) in options {
      for again in ["{name} {value}", "{name}={value}"] {
        expect run_command("{once} {again}") == refused("{name} was given twice (see --help)")
      }
    }
  })
}

test "ditto marks in a spare column are refused, in each of the three files" with scenarios {
  (file, text) = each(
    ("contracts", "{contracts_heading},market\n36,10,,,Japan\n33,10,,,\"\n27,300,,,\"\n"),
    ("sample", "weight_g,bin\n100,A\n101,\"\n102,\"\n"),
    (
      "sizes",
      "{sizes_heading},box\n36,36,3550,88,108,9.6,flat\n33,33,3550,97,118,10.4,\"\n27,27,3550,119,142,11.3,\"\n",
    ),
  )

  with_tool(() => {
    write_file("contracts", contracts_file("36,10,,\n"))
    write_file(file, text)
    expect run_command("{files} --scale-error 1.5 --contracts contracts")
      == refused("{file}: an unused cell has a line break, perhaps from a ditto mark, on line 3")
  })
}

fn run_two_buyers(name: Str, price: Str) -> CommandResult {
  rows = "36-Japan,36,3550,88,108,9.6\n{name},36,3550,88,108,{price}\n"
  others = example_sizes.lines().filter(line => not line.starts_with("36,"))
  write_file("sizes", "{others.join("\n")}\n{rows}")
  write_file("contracts", contracts_file("36-Japan,600,,\n{name},100,,\n"))
  run_command("{files} --scale-error 1.5 --contracts contracts")
}

test "two buyers of one size are both served, whatever the second is called or pays"
    with scenarios {
  with_tool(() => {
    stdout = """
      GRADER SETTINGS
      Scale reading       Goes to
      under 72 g          rejects
      72 to under 84 g    size 42         uncertain
      84 to under 95 g    size 39
      95 to under 105 g   size 36-Japan
      105 to under 107 g  size 36-Europe  uncertain
      107 to under 113 g  size 33
      113 to under 130 g  size 30
      130 to under 137 g  size 27         uncertain
      137 to under 156 g  size 25         uncertain
      156 to under 158 g  rejects
      158 to under 185 g  size 22         uncertain
      185 g and over      rejects

      EXPECTED FROM 100,000 FRUIT
      Size       Fruit   Trays     Value  Surplus kg  g/tray  Light  Sampled
      42          6.1%   144.7    882.77         8.2      57  0.72%       15  uncertain
      39         17.5%   447.8   3672.23        32.4      72  0.19%       55
      36-Japan   23.3%   646.7   6207.85        34.1      53  1.00%       71
      36-Europe   4.6%   126.5   1214.52        33.4     264  0.00%       13  uncertain
      33         12.3%   373.8   3887.64        27.9      75  0.01%       38
      30         23.4%   779.1   8570.52        51.3      66  0.89%       70
      27          4.9%   182.1   2057.85         7.0      38  0.14%       16  uncertain
      25          5.5%   221.9   2507.15        18.6      84  0.17%       16  uncertain
      22          1.1%    48.5    523.35         4.0      82  0.15%        3  uncertain
      Packed     98.6%  2971.1  29523.88       217.1
      Rejects     1.4%

      CONTRACTS
      Size       Min  Max  Whole trays  Short  Extra  Possible
      36-Japan   600    -          646      0      0       948
      36-Europe  100    -          126      0      0       948  uncertain
      The minimums cost 220.82 in value.

      Light is the estimated share of light trays. The limit is 1.00%.
      An uncertain size has fewer than 30 sampled fruit. Weigh more before relying on it.

      """
    expect run_two_buyers("36-Europe", "9.6") == CommandResult { stdout }
    expect run_two_buyers("36-Sweden", "9.6")
      == CommandResult { stdout: stdout.replace("Europe", "Sweden") }

    cheaper = stdout
      .replace("1214.52", "1201.87")
      .replace("29523.88", "29511.23")
      .replace("220.82", "233.47")
    expect run_two_buyers("36-Europe", "9.5") == CommandResult { stdout: cheaper }
  })
}

fn run_blend(min_trays: Int) -> CommandResult {
  write_file("sample", sample_file(weighings.blended_1000))
  write_file("contracts", "{contracts_heading},market\n36,{min_trays},,,\"Japan, by sea\"\n")
  run_command("{files} --scale-error 1.5 --contracts contracts")
}

// This crop gives 165 trays of size 36.
test "a minimum that's shown as filled is warned of if the sample wouldn't fill it" with scenarios {
  with_tool(() => {
    stdout = """
      GRADER SETTINGS
      Scale reading       Goes to
      under 72 g          rejects
      72 to under 86 g    size 42
      86 to under 95 g    size 39
      95 to under 107 g   size 36
      107 to under 111 g  size 33
      111 to under 128 g  size 30
      128 to under 142 g  size 27
      142 to under 156 g  size 25  uncertain
      156 to under 162 g  rejects
      162 to under 180 g  size 22  uncertain
      180 g and over      rejects

      EXPECTED FROM 100,000 FRUIT
      Size     Fruit   Trays     Value  Surplus kg  g/tray  Light  Sampled
      42       14.8%   352.6   2150.78        25.7      73  0.27%      165
      39       11.2%   286.9   2352.34        18.0      63  0.14%      117
      36        8.2%   228.5   2193.52        17.0      74  0.46%       57
      33        3.8%   114.2   1187.26         6.8      59  0.01%       30
      30       34.4%  1145.5  12600.41        74.7      65  0.74%      358
      27       21.6%   798.6   9024.13        44.1      55  0.70%      226
      25        3.6%   145.3   1642.12        13.8      95  0.01%       29  uncertain
      22        0.0%     0.7      7.64         0.0      40  0.02%        0  uncertain
      Packed   97.6%  3072.2  31158.21       200.0
      Rejects   2.4%

      CONTRACTS
      Size  Min  Max  Whole trays  Short  Extra  Possible
      36    200    -          228      0      0       250
      The minimums cost 0.00 in value.
      Size 36 may fall short: its sampled fruit suggest 158 of the 200 trays owed.

      Light is the estimated share of light trays. The limit is 1.00%.
      An uncertain size has fewer than 30 sampled fruit. Weigh more before relying on it.

      """
    expect run_blend(200) == CommandResult { stdout }

    warning = "Size 36 may fall short: its sampled fruit suggest 158 of the 200 trays owed.\n"
    expect run_blend(158)
      == CommandResult { stdout: stdout.replace(warning, "").replace("36    200", "36    158") }
    expect run_blend(159).stdout.contains(warning.replace("200", "159"))
  })
}
