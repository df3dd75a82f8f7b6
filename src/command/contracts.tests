// What the command recommends when trays are owed, or when buyers take only so many.
import server/scenarios { CommandResult }
import ../command { Files, example_sizes, refused }
import ../packhouse { contracts_file, sample_file, sizes_file }
import ../weighings

const example_contracts: Str = embed "../../example/contracts.csv"
const broad_sample = sample_file(weighings.broad_300)

const middle_sizes =
  sizes_file("36,36,3550,88,108,9.6\n33,33,3550,97,118,10.4\n30,30,3550,107,130,11.0\n")

test "the example's contracts give the section in README.md" with scenarios {
  outcome = Files { ..Files.example(), contracts: example_contracts }.run("--scale-error 1.5")
  section = """
    CONTRACTS
    Size  Min  Max  Whole trays  Short  Extra  Possible
    36      0  500          521      0     21       948
    27    300    -          286     14      0       286  uncertain
    The minimums cost 21.45 in value.
    """
  expect outcome.stdout.contains("\n\n{section}\n\n") and outcome.exit_code == 4
  expect outcome.stderr == "kiwisize: trays short of the contracts: 14\n"
}

test "contracts that can be met are, and their cost is shown" with scenarios {
  files = Files {
    sample: broad_sample,
    sizes: example_sizes,
    contracts: contracts_file("25,190,,\n33,,500,4\n39,350,360,7.5\n"),
  }

  stdout = """
    GRADER SETTINGS
    Scale reading       Goes to
    under 74 g          rejects
    74 to under 84 g    size 42  uncertain
    84 to under 96 g    size 39
    96 to under 106 g   size 36
    106 to under 113 g  size 33
    113 to under 130 g  size 30
    130 to under 139 g  size 27  uncertain
    139 to under 156 g  size 25  uncertain
    156 to under 160 g  rejects
    160 to under 185 g  size 22  uncertain
    185 g and over      rejects

    EXPECTED FROM 100,000 FRUIT
    Size     Fruit   Trays     Value  Surplus kg  g/tray  Light  Sampled
    42        5.2%   123.5    753.09         7.3      59  0.23%       15  uncertain
    39       14.4%   369.5   3023.21        34.4      93  0.01%       43
    36       19.3%   536.8   5153.53        51.7      96  0.01%       58
    33       15.4%   465.5   4841.54        29.7      64  0.01%       47
    30       30.0%   999.9  10999.30        68.2      68  0.64%       90
    27        8.0%   295.8   3342.72        18.8      64  0.01%       24  uncertain
    25        4.9%   195.1   2204.88        13.3      68  0.18%       14  uncertain
    22        0.3%    11.9    128.83         0.5      46  0.19%        1  uncertain
    Packed   97.4%  2998.1  30447.10       224.1
    Rejects   2.6%

    CONTRACTS
    Size  Min  Max  Whole trays  Short  Extra  Possible
    39    350  360          369      0      9       465
    33      0  500          465      0      0      1037
    25    190    -          195      0      0       195  uncertain
    The minimums cost 208.92 in value.
    Size 25 may fall short: its sampled fruit suggest 186 of the 190 trays owed.

    Light is the estimated share of light trays. The limit is 1.00%.
    An uncertain size has fewer than 30 sampled fruit. Weigh more before relying on it.

    """
  expect files.run("--scale-error 1.5") == CommandResult { stdout }
}

test "worthless trays aren't packed, though a band may end with a few" with scenarios {
  files = Files {
    sample: broad_sample,
    sizes: middle_sizes,
    contracts: contracts_file("30,,150,\n36,,0,\n"),
  }

  stdout = """
    GRADER SETTINGS
    Scale reading       Goes to
    under 102 g         rejects
    102 to under 118 g  size 33
    118 to under 125 g  size 30
    125 g and over      rejects

    EXPECTED FROM 40,000 FRUIT
    Size     Fruit  Trays    Value  Surplus kg  g/tray  Light  Sampled
    33       34.2%  414.8  4314.40        33.2      80  0.18%      103
    30       12.6%  167.7  1650.00        14.8      88  0.01%       38
    Packed   46.8%  582.6  5964.40        48.0
    Rejects  53.2%

    CONTRACTS
    Size  Min  Max  Whole trays  Short  Extra  Possible
    36      0    0            0      0      0       329
    30      0  150          167      0     17       399
    The minimums cost 0.00 in value.

    NOT RECOMMENDED
    size 36  it would add no earnings in its place in the order

    Light is the estimated share of light trays. The limit is 1.00%.
    From light to heavy, the sizes are kept in this order: 36, 33, 30.

    """
  expect files.run("--scale-error 1.5 --fruit 40000") == CommandResult { stdout }
}

test "a size that gives way brings no note on the order" with scenarios {
  files = Files {
    sample: broad_sample,
    sizes: sizes_file("bag,8,800,100,118,1.5\n33,33,3550,97,118,10.4\n"),
    contracts: contracts_file("bag,4700,,\n"),
  }

  stdout = """
    GRADER SETTINGS
    Scale reading       Goes to
    under 100 g         rejects
    100 to under 118 g  size bag
    118 g and over      rejects

    EXPECTED FROM 100,000 FRUIT
    Size     Fruit   Trays    Value  Surplus kg  g/tray  Light  Sampled
    bag      38.1%  4765.7  7148.57       346.4      73  0.01%      115
    Packed   38.1%  4765.7  7148.57       346.4
    Rejects  61.9%

    CONTRACTS
    Size   Min  Max  Whole trays  Short  Extra  Possible
    bag   4700    -         4765      0      0      4765
    The minimums cost 4110.17 in value.

    NOT RECOMMENDED
    size 33  it gives way to the contracts

    Light is the estimated share of light trays. The limit is 1.00%.
    The risk is only rough for packs of fewer than 10 fruit, so check-weigh these: bag.

    """
  expect files.run("--scale-error 1.5") == CommandResult { stdout }
}

test "if trays are short, the whole report is printed and the exit code is 4" with scenarios {
  files = Files {
    sample: broad_sample,
    sizes: middle_sizes,
    contracts: contracts_file("36,700,,\n33,800,,\n30,700,,\n"),
  }

  stdout = """
    GRADER SETTINGS
    Scale reading       Goes to
    under 93 g          rejects
    93 to under 107 g   size 36
    107 to under 118 g  size 33
    118 to under 130 g  size 30
    130 g and over      rejects

    EXPECTED FROM 100,000 FRUIT
    Size     Fruit   Trays     Value  Surplus kg  g/tray  Light  Sampled
    36       26.1%   724.4   6953.87        50.7      70  0.31%       78
    33       23.7%   718.5   7472.16       114.5     159  0.01%       71
    30       19.5%   649.4   7143.79        98.7     152  0.01%       59
    Packed   69.3%  2092.3  21569.82       264.0
    Rejects  30.7%

    CONTRACTS
    Size  Min  Max  Whole trays  Short  Extra  Possible
    36    700    -          724      0      0       823
    33    800    -          718     82      0      1037
    30    700    -          649     51      0       999
    The minimums cost 803.90 in value.

    Light is the estimated share of light trays. The limit is 1.00%.

    """
  stderr = "kiwisize: trays short of the contracts: 133\n"
  expect files.run("--scale-error 1.5") == CommandResult { exit_code: 4, stdout, stderr }
}

test "a size with no safe band is short of all that it owes" with scenarios {
  files = Files {
    sample: broad_sample,
    sizes: sizes_file(
      "33,33,3550,97,118,10.4\nheavy,30,3900,120,130,12\ngiant,12,3550,300,320,15\n"
    ),
    contracts: contracts_file("heavy,50,,\ngiant,5,10,\n"),
  }

  stdout = """
    GRADER SETTINGS
    Scale reading       Goes to
    under 102 g         rejects
    102 to under 118 g  size 33
    118 g and over      rejects

    EXPECTED FROM 100,000 FRUIT
    Size     Fruit   Trays     Value  Surplus kg  g/tray  Light  Sampled
    33       34.2%  1037.1  10786.00        83.0      80  0.18%      103
    Packed   34.2%  1037.1  10786.00        83.0
    Rejects  65.8%

    CONTRACTS
    Size   Min  Max  Whole trays  Short  Extra  Possible
    heavy   50    -            0     50      0         0
    giant    5   10            0      5      0         0  uncertain
    The minimums cost 0.00 in value.

    NOT RECOMMENDED
    size heavy  at best, 98.95% of its trays would be light
    size giant  no fruit is expected in its range            uncertain

    Light is the estimated share of light trays. The limit is 1.00%.
    An uncertain size has fewer than 30 sampled fruit. Weigh more before relying on it.

    """
  stderr = "kiwisize: trays short of the contracts: 55\n"
  expect files.run("--scale-error 1.5") == CommandResult { exit_code: 4, stdout, stderr }
}

test "9.96 trays don't fill a contract for 10" with scenarios {
  files = Files {
    sample: broad_sample,
    sizes: sizes_file("33,33,3550,97,118,10.4\n"),
    contracts: contracts_file("33,10,,\n"),
  }

  stdout = """
    GRADER SETTINGS
    Scale reading       Goes to
    under 102 g         rejects
    102 to under 118 g  size 33
    118 g and over      rejects

    EXPECTED FROM 960 FRUIT
    Size     Fruit  Trays   Value  Surplus kg  g/tray  Light  Sampled
    33       34.2%   10.0  103.55         0.8      80  0.18%      103
    Packed   34.2%   10.0  103.55         0.8
    Rejects  65.8%

    CONTRACTS
    Size  Min  Max  Whole trays  Short  Extra  Possible
    33     10    -            9      1      0         9
    The minimums cost 0.00 in value.

    Light is the estimated share of light trays. The limit is 1.00%.

    """
  stderr = "kiwisize: trays short of the contracts: 1\n"
  expect files.run("--scale-error 1.5 --fruit 960")
    == CommandResult { exit_code: 4, stdout, stderr }
}

test "having nothing to pack comes before being short" with scenarios {
  files = Files {
    sample: broad_sample,
    sizes: sizes_file("giant,12,3550,300,320,15\n"),
    contracts: contracts_file("giant,5,,\n"),
  }

  stdout = """
    GRADER SETTINGS
    Scale reading  Goes to
    any weight     rejects

    EXPECTED FROM 100,000 FRUIT
    Size      Fruit  Trays  Value  Surplus kg  g/tray  Light  Sampled
    Packed     0.0%    0.0   0.00         0.0
    Rejects  100.0%

    CONTRACTS
    Size   Min  Max  Whole trays  Short  Extra  Possible
    giant    5    -            0      5      0         0  uncertain
    The minimums cost 0.00 in value.

    NOT RECOMMENDED
    size giant  no fruit is expected in its range  uncertain

    Light is the estimated share of light trays. The limit is 1.00%.
    An uncertain size has fewer than 30 sampled fruit. Weigh more before relying on it.

    """
  stderr = "kiwisize: no size can be recommended\n"
  expect files.run("--scale-error 1.5") == CommandResult { exit_code: 1, stdout, stderr }
}

test "a contracts file that can't be used is named" with scenarios {
  expect Files.example().run("--scale-error 1 --contracts gone")
    == refused("gone: no such file or folder")

  files = Files { sample: broad_sample, sizes: middle_sizes }
  expect Files { ..files, contracts: contracts_file("jumbo,5,,\n") }.run("--scale-error 1.5")
    == refused("contracts: size jumbo isn't in the sizes file")
  expect Files { ..files, contracts: contracts_file("36,-1,,\n") }.run("--scale-error 1.5")
    == refused("contracts: min_trays: must be 0 to 1000000000, on line 2")
}
