// What the sizes' order on the line does to the command's report.
import server/scenarios { CommandResult }
import ../command { Files, example_sample, example_sizes }
import ../packhouse { contracts_file, sizes_file }

fn bulk_bin_from(grams: Int) -> Files {
  Files {
    sample: example_sample,
    sizes: sizes_file("36,36,3550,88,108,9.6\nbulk,100,9500,{grams},180,20\n"),
  }
}

// A bulk bin needs lighter fruit than size 36, so it has to lie below it. The crop would earn more
// with the bin above it, as it does once the bin's range starts higher.
test "a size that only the sizes' order keeps out isn't called worthless" with scenarios {
  without = bulk_bin_from(90).run("--scale-error 1.5").stdout
  both = bulk_bin_from(108).run("--scale-error 1.5").stdout

  expect without.contains("16979.53") and both.contains("18170.86")
  expect without.contains("size 36  it would add no earnings in its place in the order\n")
  expect without.contains("From light to heavy, the sizes are kept in this order: bulk, 36.\n")
}

// The example, with size 36 sold to Japan and to a second buyer.
fn two_buyers(name: Str, price: Str) -> Files {
  rows = "36-Japan,36,3550,88,108,9.6\n{name},36,3550,88,108,{price}\n"
  others = example_sizes.lines().filter(line => not line.starts_with("36,"))
  Files {
    sample: example_sample,
    sizes: "{others.join("\n")}\n{rows}",
    contracts: contracts_file("36-Japan,600,,\n{name},100,,\n"),
  }
}

test "two buyers of one size are both served, whatever the second is called or pays"
    with scenarios {
  stdout = """
    GRADER SETTINGS
    Scale reading       Goes to
    under 72 g          rejects
    72 to under 84 g    size 42         uncertain
    84 to under 95 g    size 39
    95 to under 105 g   size 36-Japan
    105 to under 107 g  size 36-Europe  uncertain
    107 to under 113 g  size 33
    113 to under 130 g  size 30
    130 to under 137 g  size 27         uncertain
    137 to under 156 g  size 25         uncertain
    156 to under 158 g  rejects
    158 to under 185 g  size 22         uncertain
    185 g and over      rejects

    EXPECTED FROM 100,000 FRUIT
    Size       Fruit   Trays     Value  Surplus kg  g/tray  Light  Sampled
    42          6.1%   144.7    882.77         8.2      57  0.72%       15  uncertain
    39         17.5%   447.8   3672.23        32.4      72  0.19%       55
    36-Japan   23.3%   646.7   6207.85        34.1      53  1.00%       71
    36-Europe   4.6%   126.5   1214.52        33.4     264  0.00%       13  uncertain
    33         12.3%   373.8   3887.64        27.9      75  0.01%       38
    30         23.4%   779.1   8570.52        51.3      66  0.89%       70
    27          4.9%   182.1   2057.85         7.0      38  0.14%       16  uncertain
    25          5.5%   221.9   2507.15        18.6      84  0.17%       16  uncertain
    22          1.1%    48.5    523.35         4.0      82  0.15%        3  uncertain
    Packed     98.6%  2971.1  29523.88       217.1
    Rejects     1.4%

    CONTRACTS
    Size       Min  Max  Whole trays  Short  Extra  Possible
    36-Japan   600    -          646      0      0       948
    36-Europe  100    -          126      0      0       948  uncertain
    The minimums cost 220.82 in value.

    Light is the estimated share of light trays. The limit is 1.00%.
    An uncertain size has fewer than 30 sampled fruit. Weigh more before relying on it.

    """
  expect two_buyers("36-Europe", "9.6").run("--scale-error 1.5") == CommandResult { stdout }
  expect two_buyers("36-Sweden", "9.6").run("--scale-error 1.5")
    == CommandResult { stdout: stdout.replace("Europe", "Sweden") }

  cheaper =
    stdout.replace("1214.52", "1201.87").replace("29523.88", "29511.23").replace("220.82", "233.47")
  expect two_buyers("36-Europe", "9.5").run("--scale-error 1.5")
    == CommandResult { stdout: cheaper }
}

test "of buyers owed the same, the higher maximum goes first, then the higher extra price"
    with scenarios {
  files = Files {
    sample: example_sample,
    sizes: sizes_file("a,36,3550,88,108,9.6\nb,36,3550,88,108,9.6\nc,36,3550,88,108,9.6\n"),
    contracts: contracts_file("a,100,200,2\nb,100,200,4\nc,100,,\n"),
  }

  stdout = """
    GRADER SETTINGS
    Scale reading       Goes to
    under 96 g          rejects
    96 to under 104 g   size c
    104 to under 106 g  size b   uncertain
    106 to under 108 g  size a   uncertain
    108 g and over      rejects

    EXPECTED FROM 100,000 FRUIT
    Size     Fruit  Trays    Value  Surplus kg  g/tray  Light  Sampled
    c        18.8%  521.4  5005.37        27.1      52  0.31%       65
    b         4.6%  128.7  1235.05        29.4     229  0.00%       11  uncertain
    a         4.5%  124.0  1190.41        37.2     300  0.00%       11  uncertain
    Packed   27.9%  774.0  7430.83        93.7
    Rejects  72.1%

    CONTRACTS
    Size  Min  Max  Whole trays  Short  Extra  Possible
    c     100    -          521      0      0       948
    b     100  200          128      0      0       948  uncertain
    a     100  200          124      0      0       948  uncertain
    The minimums cost 1674.73 in value.

    Light is the estimated share of light trays. The limit is 1.00%.
    An uncertain size has fewer than 30 sampled fruit. Weigh more before relying on it.

    """
  expect files.run("--scale-error 1.5") == CommandResult { stdout }
}
