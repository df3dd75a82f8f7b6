# Kiwifruit Size Boundaries

This command sets a packing line's weight boundaries, so that trays with a fixed count of fruit rarely
come up light and give little away. You supply a sample of fruit weights, your sizes and your scale's
error. It picks the boundaries that earn the most while each size stays in its range and within the
risk that you permit. If you owe trays to buyers, filling those comes first.

## Running it
You need Stet, Python 3.11 or later and a C compiler. Run these two commands in this folder. If you
move the program, keep the folder main.foreign beside it.

    stet build
    tmp/main --sample example/sample.csv --sizes example/sizes.csv --scale-error 1.5

For that made-up crop, it prints this report:

```text
GRADER SETTINGS
Scale reading       Goes to
under 72 g          rejects
72 to under 84 g    size 42  uncertain
84 to under 95 g    size 39
95 to under 105 g   size 36
105 to under 113 g  size 33
113 to under 130 g  size 30
130 to under 137 g  size 27  uncertain
137 to under 156 g  size 25  uncertain
156 to under 158 g  rejects
158 to under 185 g  size 22  uncertain
185 g and over      rejects

EXPECTED FROM 100,000 FRUIT
Size     Fruit   Trays     Value  Surplus kg  g/tray  Light  Sampled
42        6.1%   144.7    882.77         8.2      57  0.72%       15  uncertain
39       17.5%   447.8   3672.23        32.4      72  0.19%       55
36       23.3%   646.7   6207.85        34.1      53  1.00%       71
33       16.9%   511.8   5322.99        20.5      40  0.53%       51
30       23.4%   779.1   8570.52        51.3      66  0.89%       70
27        4.9%   182.1   2057.85         7.0      38  0.14%       16  uncertain
25        5.5%   221.9   2507.15        18.6      84  0.17%       16  uncertain
22        1.1%    48.5    523.35         4.0      82  0.15%        3  uncertain
Packed   98.6%  2982.6  29744.70       176.3
Rejects   1.4%

Light is the estimated share of light trays. The limit is 1.00%.
An uncertain size has fewer than 30 sampled fruit. Weigh more before relying on it.
```

Surplus is the weight above the promise, for the whole lot and for the average tray. If any size has
fewer than 10 fruit to a pack, the report ends by telling you to check-weigh it, since its risk is rough.

The exit code is 1 if no size can be recommended, 2 for bad input, and 3 if the report can't be written.
Otherwise it's 4 if any tray is short of the contracts. No warning changes a boundary, mark or exit code.

## Before you set a grader
- **Each row of the sample is one fruit.** A tally isn't understood, and its column of counts is ignored.
- **The grader is taken to sort by unrounded readings,** so 94.6 g is under 95 g. One that rounds to
  whole grams first makes far more trays light. In a trial with the example's sizes and scale, and 5,000
  fruit of 110 ± 18 g, size 36 showed 0.90% light and would have packed 8.2%. To allow for that, add
  half a gram for each fruit to the promised weight.
- **A stray `"` in a name or a heading can hide the rows up to the next one,** so check that the report
  has all your sizes and contracts, and that Sampled looks right.
- **No storage loss is allowed for,** so add any to the promised weight.
- **The figures are estimates, with no margin for the luck of the sample.** If light trays are costly,
  set a lower limit, and if you mustn't fall short, raise the minimum. The known misses are listed below.

## Options and files
| Option | Meaning |
|-|-|
| `--sample FILE` | CSV with the column `weight_g`: two or more fruit, picked at random before grading |
| `--sizes FILE` | CSV with a row for each size, in any order |
| `--scale-error GRAMS` | The standard deviation of the grader's readings of one fruit |
| `--max-risk PERCENT` | How many of each size's trays may be light (1 by default) |
| `--min-sampled N` | A size with fewer sampled fruit is uncertain (30) |
| `--fruit N` | How many fruit will be graded (100000) |
| `--contracts FILE` | CSV with a row for any of the sizes, in any order (see below) |
| `--step GRAMS` | Every boundary is a multiple of this whole number, from 1 to 100 (1) |

The first three options are needed, and any option that's given twice is refused.

A size has a name (`size`), the fruit in a tray (`count`), the tray's minimum weight (`promised_g`),
its permitted scale readings (at least `from_g`, and less than `below_g`) and the tray's `price`.
Let neighbouring ranges overlap, since that's the room in which a boundary can move.

Each size gets one band of readings, and the bands keep the order of the weight that the sizes promise
for each fruit. So to have a catch-all pack take the fruit above another size, raise its `from_g`.

The files may have other columns, which aren't used. A row with a line break in an unused cell is
refused, since ditto marks make one. [NOTES.md](NOTES.md) has the finer rules on order, names and limits.

### A grader that's set in steps
With `--step 5`, every boundary is a multiple of 5 g, and all the figures count only settings that this
grader can take. The sizes keep their order. You get the best boundaries on the step, which aren't
always the nearest. In the example, 72 g becomes 75, since size 42 isn't permitted 70, and 137 g becomes 140.

A size is left out unless its range holds two multiples of the step with fruit between them. So a wide
step may reject most of the crop, which brings no warning and changes no exit code.

### Packing to contracts
The file example/contracts.csv says that you owe 300 trays of size 27, and that size 36 fetches only
4.00 after its first 500 trays:

    size,min_trays,max_trays,extra_price
    27,300,,
    36,,500,4

This command packs the example to those contracts:

    tmp/main --sample example/sample.csv --sizes example/sizes.csv --scale-error 1.5 --contracts example/contracts.csv

The boundaries move, and the report gains the section below. The command then prints
`kiwisize: trays short of the contracts: 14` on standard error, and exits with 4.

```text
CONTRACTS
Size  Min  Max  Whole trays  Short  Extra  Possible
36      0  500          521      0     21       948
27    300    -          286     14      0       286  uncertain
The minimums cost 21.45 in value.
```

You owe `min_trays` (0 if blank) from the lot that `--fruit` gives. Up to `max_trays` (unlimited if
blank) fetch the size's price, and the rest fetch `extra_price` (0 if blank). The file needs all four
columns, and may give a size only once.

The boundaries leave the fewest trays short, whatever that costs, and among those earn the most. Fruit
that could only make worthless trays may go to rejects.
- Whole trays are the expected trays rounded down. Short and Extra count those below the minimum and
  above the maximum. Value still counts fractions of a tray, at the two prices.
- Possible is the most whole trays that any safe, permitted band could give that size alone.
- The cost is how much more Value you'd get with every minimum at 0, and the sizes in the same order.
  A size that would be packed then, but isn't now, "gives way to the contracts".
- If a size shows none short, but its sampled fruit wouldn't fill its minimum, a line after the cost
  says that it "may fall short". The trays that those fruit suggest are Sampled times `--fruit`, divided
  by the whole sample's fruit and by the size's count, and rounded down. The lines are in the sizes' order.

To sell one size to two buyers, give each a row in both files. The larger minimum gets the lighter fruit.

## What's proved
The proofs cover what the program decides from your options and files, once it has read them. They take
Python's estimates as given, so they say nothing of the true risk or the true tray counts.
- Boundaries are increasing whole grams and multiples of the step. Every reading goes to exactly one
  size or to rejects, and each size gets its recommended band and nothing else.
- No recommended size is over the risk limit by any estimate, or outside its permitted range, whatever
  the contracts say. Its estimates are for its own band, count and promise, from your sample and scale
  error, and its risk is the highest of them.
- A size is uncertain exactly when too few sampled fruit lie in its band, or in its whole permitted
  range if it's left out.
- The sizes that "may fall short", and the trays that their fruit suggest, are as described above.
- Contracts never add or lose a size, or change what the sizes file says. With or without them, sizes
  that differ in count, promise or range are in an order that only those three decide.
- A run that succeeds leaves no expected tray short, and prints its report and nothing else.
- If any sizes have fewer than 10 fruit to a pack, the report ends by naming just those, in order.

The next proofs also suppose that Python always gives one question the same answer. They count only
bands that are on the step, and that are expected to take at least one fruit in a million.
- No other safe, permitted boundaries, with the sizes in the same order, leave fewer trays short. None
  that leave as few short are expected to earn more, with each fruit's price rounded down to a billionth
  of a cent.
- Whole trays, Possible and the total shortfall are as described above.
- The minimums' cost is measured against the safe, permitted boundaries that earn the most in the same
  order. A size "gives way" exactly when it's left out, but those would pack it.
- A size that's said to have no fruit, no band with fruit on the step, or no safe band really has none,
  and "at best" is the least risk of its bands. The step is blamed only if the range has fruit. Any
  other size that's left out does have a safe band.

## What's only tested
- **Getting those decisions into the report is only tested.** So is working out Fruit, Trays, Value, the
  surplus, Extra and the minimums' cost. The tests read every boundary, name, mark, figure, reason and
  warning back from the reports of random jobs, with and without contracts and a step.
- Python's estimates are compared with textbook values, slow models and simulated trays of 1 to 42 fruit
  from five crops. Which bands have runts is tried on examples. The tests also check that one question
  gets one answer, and they pin the last two tables below.
- Ties go to the least giveaway on random jobs, and then to the higher boundaries in a few examples.
- The sizes' order is the one in NOTES.md, and no name moves a boundary, on random sizes that often tie.
- Reading the files and options, matching contracts to sizes and telling names apart are tested. So are
  the exit codes, and what a run prints when it doesn't succeed, as when trays are short.

No proof rules out a crash, or good input being refused. Each input and each of Python's answers is
checked at run time to be in its range. To run the proofs and tests, use `stet prove` and
`stet test --scripts`.

## How the estimates are made
The file src/crop.py uses `statistics.NormalDist` to estimate a band's risk in up to three ways. The
highest is held to the limit, shown under Light and given as "at best".
1. **The sample is smoothed.** Each fruit is spread over the weights near it, and moved a little toward
   the mean. Shares, trays, value, surplus and whether a band has fruit come from this alone.
2. **The sample is taken as weighed.** Each fruit stays at its own weight, to a tenth of a gram, with a
   standard deviation of 0.5 g. This finds the light trays that smoothing hides, as in a blended crop.
   It counts whenever it expects one fruit in a million in the band, even if none was sampled there.
3. **Trays are drawn from the sample,** if the band has runts and the pack has 10 fruit or more. This
   counts whatever runts and heavy fruit each tray gets, and supposes no bell curve. It errs a little
   high, since about half of the trays that just meet their promise count as light.

All three add the scale's error, and assume that a size's fruit are well mixed before they're packed.
The first two treat a tray's weight as normal, with an allowance for a lean to the light side.

**A runt** is a sampled fruit that's below its band's median by more than a tenth, and by more than 5.5
times the distance to the nearer quartile, which is 3.7 deviations on a bell curve. One that the scale
may misread into the band counts by that chance, down to one runt in 10,000 trays. But if the band
starts above every such weight, the fruit has to be a runt of the whole sample too.

## Where the estimates miss
**An unlucky sample can take a size over the limit.** These are the true risks of the sizes that weren't
marked uncertain, in 100 trials for each row, with the example's sizes and scale and a limit of 1%. The
worst uncertain size was almost always light.

| Crop, as mean ± deviation | Sampled | Average | Worst | Sizes over the limit |
|-|-:|-:|-:|-:|
| 110 ± 18 g | 300 | 0.4% | 3.5% | 1 in 8 |
| The same | 3,000 | 0.4% | 4.3% | 1 in 20 |
| 125 ± 10 g, with a third 85 ± 8 g | 300 | 0.4% | 6.5% | 1 in 7 |
| The same | 3,000 | 0.3% | 3.0% | 1 in 14 |

**A small pack's risk is only rough,** as the report warns. A few fruit don't add up to a bell curve.
Near the middle of a crop, a true risk of about 1% was overstated by up to 4.5 points for single
fruit, 0.7 for packs of four and 0.3 for trays of 18. Among its heaviest fruit, the smoothed estimate
alone was over by up to 27, 3.4 and 1. That rejects fruit that could have been packed. But the risk is
understated where one runt makes a small pack light.

**Light fruit that aren't runts can still be missed,** if they're too mild or too many. Add ten fruit of
94 g and ten of 146 g to 304 of 111 to 129 g, and a bag of ten promised at 1,138 g shows 0.97% light,
but packs 1.1%. In 2,400 trials with light and heavy fruit added, the worst was twice its estimate, in a
crop with three broad peaks. A narrow band with only a few sampled fruit can be much further out.

**A blended crop's risk is overstated** on the light side of each peak, where smoothing errs the other
way. And no estimate can see fruit that the sample missed, such as rare runts. These samples were
spread evenly through their crops, so none of this is bad luck:

| Crop, as mean ± deviation | Sampled | Pack | Band | Estimated light | Packed light |
|-|-:|-|-|-:|-:|
| 110 ± 18 g | 5,000 | 1 fruit, 100 g | 105 to 129 g | 0.9% | 0.0% |
| 120 ± 5 g, with 2% near 70 g | 5,000 | 4 fruit, 433 g | 50 to 140 g | 3.5% | 4.9% |
| The same | 5,000 | 4 fruit, 433 g | 71 to 140 g | 0.8% | 1.5% |
| The same | 20 | 22 fruit, 2,517 g | 50 to 140 g | 0.0% | 1.8% |
| 125 ± 10 g, with a third 85 ± 8 g | 300 | 39 fruit, 3,450 g | 85 to 95 g | 3.8% | 3.9% |
| The same | 300 | 25 fruit, 2,745 g | 105 to 115 g | 5.2% | 1.0% |
| The same | 300 | 25 fruit, 3,659 g | 145 to 155 g | 0.5% | 0.8% |
| The same, and one typed as 1,000 g | 101 | 36 fruit, 3,550 g | 95 to 105 g | 16.7% | 16.0% |

Each row that falls well short is a small pack, or has few enough fruit in its band to be marked
uncertain. On a crop with one peak, one outlier among 20 to 100 fruit does little harm: shares were
within 15%, and the estimated risk was 1 to 2 times the true one.

**A blended crop's tray counts can be far out,** since smoothing moves fruit from the peaks into the
valley between them. For the blend above, these are the worst misses of the 10 g bands from 70 to 150 g.
Only a size with a minimum is warned of, so for the others, compare Fruit with Sampled.

| Sampled | Too many trays, in the valley | Too few, on the lighter peak |
|-:|-:|-:|
| 300 | 60% | 17% |
| 1,000 | 39% | 11% |
| 3,000 | 26% | 8% |
