// What the command recommends for a grader that's set in steps.
import server/scenarios { CommandResult, run_command }
import ../command { Files }
import ../packhouse { contracts_file, sample_file, sizes_file }
import ../weighings

const broad_sample = sample_file(weighings.broad_300)

const heavy_sizes = sizes_file("""
  30,30,3550,107,130,11.0
  27,27,3550,119,142,11.3
  25,25,3550,130,156,11.3
  22,22,3550,146,185,10.8

  """)

test "a step of 1 changes nothing" with scenarios {
  files = Files { sample: broad_sample, sizes: heavy_sizes }
  stdout = """
    GRADER SETTINGS
    Scale reading       Goes to
    under 113 g         rejects
    113 to under 130 g  size 30
    130 to under 139 g  size 27  uncertain
    139 to under 156 g  size 25  uncertain
    156 to under 160 g  rejects
    160 to under 185 g  size 22  uncertain
    185 g and over      rejects

    EXPECTED FROM 100,000 FRUIT
    Size     Fruit   Trays     Value  Surplus kg  g/tray  Light  Sampled
    30       30.0%   999.9  10999.30        68.2      68  0.64%       90
    27        8.0%   295.8   3342.72        18.8      64  0.01%       24  uncertain
    25        4.9%   195.1   2204.88        13.3      68  0.18%       14  uncertain
    22        0.3%    11.9    128.83         0.5      46  0.19%        1  uncertain
    Packed   43.1%  1502.8  16675.73       100.9
    Rejects  56.9%

    Light is the estimated share of light trays. The limit is 1.00%.
    An uncertain size has fewer than 30 sampled fruit. Weigh more before relying on it.

    """
  expect files.run("--scale-error 1.5 --step 1") == CommandResult { stdout }
  expect files.run("--scale-error 1.5") == CommandResult { stdout }
}

test "a step of 5 moves the boundaries, and the figures with them" with scenarios {
  files = Files { sample: broad_sample, sizes: heavy_sizes }
  stdout = """
    GRADER SETTINGS
    Scale reading       Goes to
    under 115 g         rejects
    115 to under 130 g  size 30
    130 to under 140 g  size 27  uncertain
    140 to under 155 g  size 25  uncertain
    155 to under 160 g  rejects
    160 to under 185 g  size 22  uncertain
    185 g and over      rejects

    EXPECTED FROM 100,000 FRUIT
    Size     Fruit   Trays     Value  Surplus kg  g/tray  Light  Sampled
    30       25.7%   856.3   9419.23        87.0     102  0.01%       77
    27        8.6%   317.4   3586.18        23.3      74  0.01%       26  uncertain
    25        4.2%   168.1   1899.10        13.7      81  0.01%       12  uncertain
    22        0.3%    11.9    128.83         0.5      46  0.19%        1  uncertain
    Packed   38.7%  1353.6  15033.34       124.5
    Rejects  61.3%

    Light is the estimated share of light trays. The limit is 1.00%.
    An uncertain size has fewer than 30 sampled fruit. Weigh more before relying on it.

    """
  expect files.run("--scale-error 1.5 --step 5") == CommandResult { stdout }
}

test "a step of 5 moves the example's boundaries as README.md says" with scenarios {
  stdout = """
    GRADER SETTINGS
    Scale reading       Goes to
    under 75 g          rejects
    75 to under 85 g    size 42  uncertain
    85 to under 95 g    size 39
    95 to under 105 g   size 36
    105 to under 115 g  size 33
    115 to under 130 g  size 30
    130 to under 140 g  size 27  uncertain
    140 to under 155 g  size 25  uncertain
    155 to under 160 g  rejects
    160 to under 185 g  size 22  uncertain
    185 g and over      rejects

    EXPECTED FROM 100,000 FRUIT
    Size     Fruit   Trays     Value  Surplus kg  g/tray  Light  Sampled
    42        6.4%   153.2    934.51        17.9     117  0.01%       20  uncertain
    39       16.4%   420.9   3451.32        36.4      86  0.01%       50
    36       23.3%   646.7   6207.85        34.1      53  1.00%       71
    33       20.5%   620.0   6448.14        43.1      70  0.01%       62
    30       19.8%   660.1   7261.45        67.1     102  0.01%       59
    27        6.1%   227.1   2566.42        15.1      66  0.02%       18  uncertain
    25        4.1%   165.8   1873.21        20.8     125  0.01%       12  uncertain
    22        0.8%    38.2    412.73         4.6     121  0.01%        2  uncertain
    Packed   97.5%  2932.0  29155.61       239.1
    Rejects   2.5%

    Light is the estimated share of light trays. The limit is 1.00%.
    An uncertain size has fewer than 30 sampled fruit. Weigh more before relying on it.

    """
  expect Files.example().run("--scale-error 1.5 --step 5") == CommandResult { stdout }
}

test "a wide step may reject most of the fruit, and the run still succeeds" with scenarios {
  stdout = """
    GRADER SETTINGS
    Scale reading       Goes to
    under 120 g         rejects
    120 to under 130 g  size 30
    130 to under 140 g  size 27  uncertain
    140 to under 150 g  size 25  uncertain
    150 to under 160 g  rejects
    160 to under 180 g  size 22  uncertain
    180 g and over      rejects

    EXPECTED FROM 100,000 FRUIT
    Size     Fruit  Trays    Value  Surplus kg  g/tray  Light  Sampled
    30       12.0%  399.7  4396.32        74.9     187  0.00%       39
    27        6.1%  227.1  2566.42        15.1      66  0.02%       18  uncertain
    25        2.9%  116.6  1317.68         8.2      71  0.01%        6  uncertain
    22        0.8%   37.7   406.87         4.4     116  0.01%        2  uncertain
    Packed   21.9%  781.1  8687.28       102.6
    Rejects  78.1%

    NOT RECOMMENDED
    size 42  the grader's steps leave it no band with fruit
    size 39  at best, 100.00% of its trays would be light
    size 36  at best, 100.00% of its trays would be light
    size 33  at best, 100.00% of its trays would be light

    Light is the estimated share of light trays. The limit is 1.00%.
    An uncertain size has fewer than 30 sampled fruit. Weigh more before relying on it.

    """
  expect Files.example().run("--scale-error 1.5 --step 10") == CommandResult { stdout }
}

test "a step of 2 gives even boundaries" with scenarios {
  rows = """
    33,33,3550,97,118,10.4
    30,30,3550,107,130,11.0
    27,27,3550,119,142,11.3
    25,25,3550,130,156,11.3

    """
  files = Files { sample: broad_sample, sizes: sizes_file(rows) }
  stdout = """
    GRADER SETTINGS
    Scale reading       Goes to
    under 102 g         rejects
    102 to under 118 g  size 33
    118 to under 128 g  size 30
    128 to under 142 g  size 27
    142 to under 156 g  size 25  uncertain
    156 g and over      rejects

    EXPECTED FROM 100,000 FRUIT
    Size     Fruit   Trays     Value  Surplus kg  g/tray  Light  Sampled
    33       34.2%  1037.1  10786.00        83.0      80  0.18%      103
    30       16.9%   564.8   6212.46        72.0     128  0.01%       51
    27       12.1%   449.0   5073.21        26.1      58  0.36%       37
    25        3.3%   131.3   1484.01        16.2     123  0.01%        9  uncertain
    Packed   66.6%  2182.2  23555.69       197.2
    Rejects  33.4%

    Light is the estimated share of light trays. The limit is 1.00%.
    An uncertain size has fewer than 30 sampled fruit. Weigh more before relying on it.

    """
  expect files.run("--scale-error 1.5 --step 2") == CommandResult { stdout }
}

test "a size is uncertain by the fruit between the boundaries that are shown" with scenarios {
  files = Files { sample: broad_sample, sizes: sizes_file("27,27,3550,119,142,11.3\n") }
  stdout = """
    GRADER SETTINGS
    Scale reading       Goes to
    under 130 g         rejects
    130 to under 140 g  size 27  uncertain
    140 g and over      rejects

    EXPECTED FROM 100,000 FRUIT
    Size     Fruit  Trays    Value  Surplus kg  g/tray  Light  Sampled
    27        8.6%  317.4  3586.18        23.3      74  0.01%       26  uncertain
    Packed    8.6%  317.4  3586.18        23.3
    Rejects  91.4%

    Light is the estimated share of light trays. The limit is 1.00%.
    An uncertain size has fewer than 35 sampled fruit. Weigh more before relying on it.

    """
  expect files.run("--scale-error 1.5 --min-sampled 35 --step 10") == CommandResult { stdout }
}

test "the shortfall and Possible are for the grader's steps" with scenarios {
  files = Files {
    sample: broad_sample,
    sizes: sizes_file("30,30,3550,107,130,11.0\n27,27,3550,119,142,11.3\n"),
    contracts: contracts_file("27,400,,\n"),
  }

  stdout = """
    GRADER SETTINGS
    Scale reading       Goes to
    under 115 g         rejects
    115 to under 130 g  size 30
    130 to under 140 g  size 27  uncertain
    140 g and over      rejects

    EXPECTED FROM 100,000 FRUIT
    Size     Fruit   Trays     Value  Surplus kg  g/tray  Light  Sampled
    30       25.7%   856.3   9419.23        87.0     102  0.01%       77
    27        8.6%   317.4   3586.18        23.3      74  0.01%       26  uncertain
    Packed   34.3%  1173.7  13005.41       110.3
    Rejects  65.7%

    CONTRACTS
    Size  Min  Max  Whole trays  Short  Extra  Possible
    27    400    -          317     83      0       317  uncertain
    The minimums cost 0.00 in value.

    Light is the estimated share of light trays. The limit is 1.00%.
    An uncertain size has fewer than 30 sampled fruit. Weigh more before relying on it.

    """
  stderr = "kiwisize: trays short of the contracts: 83\n"
  expect files.run("--scale-error 1.5 --step 5") == CommandResult { exit_code: 4, stdout, stderr }
}

test "a size's risk at best is that of a band on the step" with scenarios {
  files = Files {
    sample: broad_sample,
    sizes: sizes_file("30,30,3550,107,130,11.0\nheavy,27,3800,120,142,12\n"),
  }

  stdout = """
    GRADER SETTINGS
    Scale reading       Goes to
    under 114 g         rejects
    114 to under 130 g  size 30
    130 g and over      rejects

    EXPECTED FROM 100,000 FRUIT
    Size     Fruit  Trays     Value  Surplus kg  g/tray  Light  Sampled
    30       27.8%  927.7  10204.42        78.7      85  0.06%       84
    Packed   27.8%  927.7  10204.42        78.7
    Rejects  72.2%

    NOT RECOMMENDED
    size heavy  at best, 48.19% of its trays would be light

    Light is the estimated share of light trays. The limit is 1.00%.

    """
  expect files.run("--scale-error 1.5 --step 2") == CommandResult { stdout }
}

test "if the step leaves no band, the report says so and the exit code is 1" with scenarios {
  files = Files { sample: broad_sample, sizes: sizes_file("30,30,3550,107,130,11.0\n") }
  outcome = files.run("--scale-error 1.5 --step 100")
  expect outcome.exit_code == 1 and outcome.stderr == "kiwisize: no size can be recommended\n"
  expect outcome.stdout.contains("any weight     rejects\n")
  expect outcome.stdout.contains("size 30  the grader's steps leave it no band with fruit\n")
}

test "a step that isn't a whole number from 1 to 100 is refused" with scenarios {
  for step in ["0", "101", "-5", "2.5", "five", "5g", "99999999999999999999"] {
    outcome = Files.example().run("--scale-error 1.5 --step {step}")
    expect outcome.exit_code == 2 and outcome.stdout == ""
    expect outcome.stderr.starts_with("kiwisize: --step ")
  }
}

test "--help lists the step" with scenarios {
  Files.example().on_disk(() => { expect run_command("--help").stdout.contains("--step GRAMS") })
}
