// What the command recommends where the estimates of a band's risk disagree.
import server/scenarios { CommandResult }
import ../command { Files, example_sizes }
import ../packhouse { sample_file, sizes_file }
import ../weighings

const blend_in_size_39 = Files {
  sample: sample_file(weighings.blended_300),
  sizes: sizes_file("39,39,3450,85,95,8.2\n"),
}

// From 85 g, 4.5% of these trays are light when they're packed.
test "a blended crop's band starts above the fruit that would make its trays light" with scenarios {
  stdout = """
    GRADER SETTINGS
    Scale reading     Goes to
    under 86 g        rejects
    86 to under 95 g  size 39
    95 g and over     rejects

    EXPECTED FROM 100,000 FRUIT
    Size     Fruit  Trays    Value  Surplus kg  g/tray  Light  Sampled
    39       11.0%  281.8  2311.15        18.9      67  0.14%       35
    Packed   11.0%  281.8  2311.15        18.9
    Rejects  89.0%

    Light is the estimated share of light trays. The limit is 1.00%.

    """
  expect blend_in_size_39.run("--scale-error 1.5") == CommandResult { stdout }
}

test "the higher risk is the one shown, whatever --min-sampled is" with scenarios {
  stdout = """
    GRADER SETTINGS
    Scale reading     Goes to
    under 85 g        rejects
    85 to under 95 g  size 39
    95 g and over     rejects

    EXPECTED FROM 100,000 FRUIT
    Size     Fruit  Trays    Value  Surplus kg  g/tray  Light  Sampled
    39       12.3%  316.4  2594.81        15.0      47  4.71%       40
    Packed   12.3%  316.4  2594.81        15.0
    Rejects  87.7%

    Light is the estimated share of light trays. The limit is 5.00%.

    """
  expect blend_in_size_39.run("--scale-error 1.5 --max-risk 5 --min-sampled 0")
    == CommandResult { stdout }
}

test "a blended crop gives its report for the example's sizes" with scenarios {
  files = Files { sample: sample_file(weighings.blended_300), sizes: example_sizes }
  stdout = """
    GRADER SETTINGS
    Scale reading       Goes to
    under 72 g          rejects
    72 to under 86 g    size 42
    86 to under 96 g    size 39
    96 to under 105 g   size 36  uncertain
    105 to under 112 g  size 33  uncertain
    112 to under 128 g  size 30
    128 to under 142 g  size 27
    142 to under 156 g  size 25  uncertain
    156 to under 162 g  rejects
    162 to under 184 g  size 22  uncertain
    184 g and over      rejects

    EXPECTED FROM 100,000 FRUIT
    Size     Fruit   Trays     Value  Surplus kg  g/tray  Light  Sampled
    42       14.0%   332.7   2029.73        23.3      70  0.41%       50
    39       11.9%   306.3   2511.57        25.5      83  0.03%       37
    36        6.9%   191.7   1840.42        11.5      60  0.68%       12  uncertain
    33        7.0%   213.3   2218.62        10.1      47  0.07%       15  uncertain
    30       32.4%  1080.4  11884.66        77.0      71  0.27%      104
    27       21.0%   778.9   8801.43        44.8      57  0.70%       68
    25        4.0%   159.1   1797.28        15.8      99  0.01%        9  uncertain
    22        0.0%     1.0     11.21         0.0      47  0.01%        0  uncertain
    Packed   97.3%  3063.5  31094.92       208.2
    Rejects   2.7%

    Light is the estimated share of light trays. The limit is 1.00%.
    An uncertain size has fewer than 30 sampled fruit. Weigh more before relying on it.

    """
  expect files.run("--scale-error 1.5") == CommandResult { stdout }
}

// Smoothing puts fruit of up to 97 g in this range, but 39 of those that were weighed make 3,510 g.
test "a size that's only safe in the smoothed sample is left out" with scenarios {
  files = Files {
    sample: sample_file("90 ".repeat(30) + "130 ".repeat(30)),
    sizes: sizes_file("39,39,3550,88,97,8.2\n"),
  }

  stdout = """
    GRADER SETTINGS
    Scale reading  Goes to
    any weight     rejects

    EXPECTED FROM 100,000 FRUIT
    Size      Fruit  Trays  Value  Surplus kg  g/tray  Light  Sampled
    Packed     0.0%    0.0   0.00         0.0
    Rejects  100.0%

    NOT RECOMMENDED
    size 39  at best, 100.00% of its trays would be light

    Light is the estimated share of light trays. The limit is 1.00%.

    """
  expect files.run("--scale-error 1.5")
    == CommandResult { exit_code: 1, stdout, stderr: "kiwisize: no size can be recommended\n" }
}

test "far from every sampled weight, the smoothed estimate stands alone" with scenarios {
  files = Files {
    sample: sample_file("80 90 110 120"),
    sizes: sizes_file("36,36,3550,95,105,9.6\n"),
  }

  stdout = """
    GRADER SETTINGS
    Scale reading      Goes to
    under 95 g         rejects
    95 to under 105 g  size 36  uncertain
    105 g and over     rejects

    EXPECTED FROM 100,000 FRUIT
    Size     Fruit  Trays    Value  Surplus kg  g/tray  Light  Sampled
    36       21.4%  593.3  5695.93        29.7      50  0.19%        0  uncertain
    Packed   21.4%  593.3  5695.93        29.7
    Rejects  78.6%

    Light is the estimated share of light trays. The limit is 1.00%.
    An uncertain size has fewer than 30 sampled fruit. Weigh more before relying on it.

    """
  expect files.run("--scale-error 0") == CommandResult { stdout }
}

// Of the bags that are drawn from this sample, 2.0% are light from 50 g, and 0.6% from 61 g.
test "a heavy fruit doesn't hide the bags that a runt makes light" with scenarios {
  files = Files {
    sample: sample_file(weighings.level(111, 129, 16) + "60 180"),
    sizes: sizes_file("bag,10,1145,50,190,9\n"),
  }

  printed = files.run("--scale-error 1.5").stdout
  expect [61, 62, 63].any(from => printed.contains("\n{from} to under 190 g  size bag\n"))

  stdout = """
    GRADER SETTINGS
    Scale reading      Goes to
    under 70 g         rejects
    70 to under 182 g  size bag
    182 g and over     rejects

    EXPECTED FROM 100,000 FRUIT
    Size     Fruit   Trays     Value  Surplus kg  g/tray  Light  Sampled
    bag      99.7%  9966.1  89694.69       566.3      57  0.29%      305
    Packed   99.7%  9966.1  89694.69       566.3
    Rejects   0.3%

    Light is the estimated share of light trays. The limit is 1.00%.

    """
  expect files.run("--scale-error 1.5 --step 14") == CommandResult { stdout }
}

// Of the bags that are drawn from this sample, 1.7% are light from 56 g, and 0.9% from 60 g.
test "a lone runt doesn't take a bag over the limit" with scenarios {
  files = Files {
    sample: sample_file(weighings.level(115, 125, 45) + "60"),
    sizes: sizes_file("bag,10,1150,50,190,9\n"),
  }

  printed = files.run("--scale-error 1.5").stdout
  expect [60, 61, 62].any(from => printed.contains("\n{from} to under 190 g  size bag\n"))

  stdout = """
    GRADER SETTINGS
    Scale reading      Goes to
    under 70 g         rejects
    70 to under 182 g  size bag
    182 g and over     rejects

    EXPECTED FROM 100,000 FRUIT
    Size     Fruit   Trays     Value  Surplus kg  g/tray  Light  Sampled
    bag      99.8%  9979.8  89818.55       498.6      50  0.01%      495
    Packed   99.8%  9979.8  89818.55       498.6
    Rejects   0.2%

    Light is the estimated share of light trays. The limit is 1.00%.

    """
  expect files.run("--scale-error 1.5 --step 14") == CommandResult { stdout }
}

test "the risk that's shown for a band at the edge of a runt counts that runt" with scenarios {
  files = Files {
    sample: sample_file(weighings.level(115, 125, 45) + "60"),
    sizes: sizes_file("bag,10,1150,50,190,9\n"),
  }

  stdout = """
    GRADER SETTINGS
    Scale reading      Goes to
    under 60 g         rejects
    60 to under 190 g  size bag
    190 g and over     rejects

    EXPECTED FROM 100,000 FRUIT
    Size      Fruit   Trays     Value  Surplus kg  g/tray  Light  Sampled
    bag      100.0%  9997.3  89975.97       489.3      49  0.86%      496
    Packed   100.0%  9997.3  89975.97       489.3
    Rejects    0.0%

    Light is the estimated share of light trays. The limit is 1.00%.

    """
  expect files.run("--scale-error 1.5") == CommandResult { stdout }
}
