// The command's warnings: of small packs, and of minimums that may fall short.
import server/scenarios { CommandResult }
import ../command { Files, example_sizes }
import ../packhouse { contracts_file, contracts_heading, sample_file, sizes_file }
import ../weighings

// When they're packed, 1.2% of these punnets are light.
test "a small pack's report warns that its risk is rough" with scenarios {
  files = Files {
    sample: sample_file(weighings.runty_300),
    sizes: sizes_file("punnet,4,433,50,140,2\n"),
  }

  stdout = """
    GRADER SETTINGS
    Scale reading      Goes to
    under 72 g         rejects
    72 to under 140 g  size punnet
    140 g and over     rejects

    EXPECTED FROM 100,000 FRUIT
    Size     Fruit    Trays     Value  Surplus kg  g/tray  Light  Sampled
    punnet   98.8%  24703.4  49406.89      1123.0      45  0.74%      296
    Packed   98.8%  24703.4  49406.89      1123.0
    Rejects   1.2%

    Light is the estimated share of light trays. The limit is 1.00%.
    The risk is only rough for packs of fewer than 10 fruit, so check-weigh these: punnet.

    """
  expect files.run("--scale-error 1.5") == CommandResult { stdout }
}

test "the last note names each small pack in line order, packed or not" with scenarios {
  rows =
    "jumbo,1,300,300,320,1\nten,10,1100,108,130,4\nnine,9,850,90,110,3\npair,2,180,98,104,0.1\n"
  files = Files { sample: sample_file(weighings.broad_100), sizes: sizes_file(rows) }
  stdout = """
    GRADER SETTINGS
    Scale reading       Goes to
    under 90 g          rejects
    90 to under 108 g   size nine
    108 to under 130 g  size ten
    130 g and over      rejects

    EXPECTED FROM 100,000 FRUIT
    Size     Fruit   Trays     Value  Surplus kg  g/tray  Light  Sampled
    nine     32.2%  3576.1  10728.24       177.1      50  0.11%       32
    ten      41.0%  4099.9  16399.65       323.6      79  0.01%       42
    Packed   73.2%  7676.0  27127.89       500.7
    Rejects  26.8%

    NOT RECOMMENDED
    size pair   it would add no earnings in its place in the order  uncertain
    size jumbo  no fruit is expected in its range                   uncertain

    Light is the estimated share of light trays. The limit is 1.00%.
    An uncertain size has fewer than 30 sampled fruit. Weigh more before relying on it.
    From light to heavy, the sizes are kept in this order: nine, pair, ten, jumbo.
    The risk is only rough for packs of fewer than 10 fruit, so check-weigh these: nine, pair, jumbo.

    """
  expect files.run("--scale-error 1.5") == CommandResult { stdout }
}

fn blend_owing(trays_of_36: Int) -> Files {
  Files {
    sample: sample_file(weighings.blended_1000),
    sizes: example_sizes,
    contracts: "{contracts_heading},market\n36,{trays_of_36},,,\"Japan, by sea\"\n",
  }
}

// This crop gives 165 trays of size 36.
test "a minimum that's shown as filled is warned of if the sample wouldn't fill it" with scenarios {
  stdout = """
    GRADER SETTINGS
    Scale reading       Goes to
    under 72 g          rejects
    72 to under 86 g    size 42
    86 to under 95 g    size 39
    95 to under 107 g   size 36
    107 to under 111 g  size 33
    111 to under 128 g  size 30
    128 to under 142 g  size 27
    142 to under 156 g  size 25  uncertain
    156 to under 162 g  rejects
    162 to under 180 g  size 22  uncertain
    180 g and over      rejects

    EXPECTED FROM 100,000 FRUIT
    Size     Fruit   Trays     Value  Surplus kg  g/tray  Light  Sampled
    42       14.8%   352.6   2150.78        25.7      73  0.27%      165
    39       11.2%   286.9   2352.34        18.0      63  0.14%      117
    36        8.2%   228.5   2193.52        17.0      74  0.46%       57
    33        3.8%   114.2   1187.26         6.8      59  0.01%       30
    30       34.4%  1145.5  12600.41        74.7      65  0.74%      358
    27       21.6%   798.6   9024.13        44.1      55  0.70%      226
    25        3.6%   145.3   1642.12        13.8      95  0.01%       29  uncertain
    22        0.0%     0.7      7.64         0.0      40  0.02%        0  uncertain
    Packed   97.6%  3072.2  31158.21       200.0
    Rejects   2.4%

    CONTRACTS
    Size  Min  Max  Whole trays  Short  Extra  Possible
    36    200    -          228      0      0       250
    The minimums cost 0.00 in value.
    Size 36 may fall short: its sampled fruit suggest 158 of the 200 trays owed.

    Light is the estimated share of light trays. The limit is 1.00%.
    An uncertain size has fewer than 30 sampled fruit. Weigh more before relying on it.

    """
  expect blend_owing(200).run("--scale-error 1.5") == CommandResult { stdout }

  warning = "Size 36 may fall short: its sampled fruit suggest 158 of the 200 trays owed.\n"
  expect blend_owing(158).run("--scale-error 1.5")
    == CommandResult { stdout: stdout.replace(warning, "").replace("36    200", "36    158") }
  expect blend_owing(159).run("--scale-error 1.5").stdout.contains(warning.replace("200", "159"))
}

test "the warnings are in the sizes' order, and leave out a size that's shown short"
    with scenarios {
  files = Files {
    sample: sample_file(weighings.blended_1000),
    sizes: example_sizes,
    contracts: contracts_file("33,150,,\n36,170,,\n22,20,,\n"),
  }

  stdout = """
    GRADER SETTINGS
    Scale reading       Goes to
    under 72 g          rejects
    72 to under 86 g    size 42
    86 to under 95 g    size 39
    95 to under 107 g   size 36
    107 to under 112 g  size 33
    112 to under 128 g  size 30
    128 to under 142 g  size 27
    142 to under 156 g  size 25  uncertain
    156 to under 162 g  rejects
    162 to under 180 g  size 22  uncertain
    180 g and over      rejects

    EXPECTED FROM 100,000 FRUIT
    Size     Fruit   Trays     Value  Surplus kg  g/tray  Light  Sampled
    42       14.8%   352.6   2150.78        25.7      73  0.27%      165
    39       11.2%   286.9   2352.34        18.0      63  0.14%      117
    36        8.2%   228.5   2193.52        17.0      74  0.46%       57
    33        5.0%   150.8   1568.58        11.8      78  0.01%       41
    30       33.2%  1105.2  12156.76        82.6      75  0.17%      347
    27       21.6%   798.6   9024.13        44.1      55  0.70%      226
    25        3.6%   145.3   1642.12        13.8      95  0.01%       29  uncertain
    22        0.0%     0.7      7.64         0.0      40  0.02%        0  uncertain
    Packed   97.6%  3068.6  31095.88       213.0
    Rejects   2.4%

    CONTRACTS
    Size  Min  Max  Whole trays  Short  Extra  Possible
    36    170    -          228      0      0       250
    33    150    -          150      0      0       626
    22     20    -            0     20      0         0  uncertain
    The minimums cost 62.33 in value.
    Size 36 may fall short: its sampled fruit suggest 158 of the 170 trays owed.
    Size 33 may fall short: its sampled fruit suggest 124 of the 150 trays owed.

    Light is the estimated share of light trays. The limit is 1.00%.
    An uncertain size has fewer than 30 sampled fruit. Weigh more before relying on it.

    """
  stderr = "kiwisize: trays short of the contracts: 20\n"
  expect files.run("--scale-error 1.5") == CommandResult { exit_code: 4, stdout, stderr }
}
