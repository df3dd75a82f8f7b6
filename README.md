# Kiwifruit Size Boundaries

Sets a packing line's weight boundaries so that fixed-count trays rarely come up light, while giving
away as little fruit as practical. Of all the boundaries that your grader can take, and that keep each
size in its range and within the permitted risk, it picks those that earn the most at your tray prices.
If you owe trays to buyers, filling those comes first.

## Running it
Building needs Python 3.11 or later and a C compiler. Keep the folder main.foreign beside the program.

    stet build
    tmp/main --sample example/sample.csv --sizes example/sizes.csv --scale-error 1.5

For that made-up crop, it prints:

```text
GRADER SETTINGS
Scale reading       Goes to
under 72 g          rejects
72 to under 84 g    size 42  uncertain
84 to under 95 g    size 39
95 to under 105 g   size 36
105 to under 113 g  size 33
113 to under 130 g  size 30
130 to under 137 g  size 27  uncertain
137 to under 156 g  size 25  uncertain
156 to under 158 g  rejects
158 to under 185 g  size 22  uncertain
185 g and over      rejects

EXPECTED FROM 100,000 FRUIT
Size     Fruit   Trays     Value  Surplus kg  g/tray  Light  Sampled
42        6.1%   144.7    882.77         8.2      57  0.72%       15  uncertain
39       17.5%   447.8   3672.23        32.4      72  0.19%       55
36       23.3%   646.7   6207.85        34.1      53  1.00%       71
33       16.9%   511.8   5322.99        20.5      40  0.53%       51
30       23.4%   779.1   8570.52        51.3      66  0.89%       70
27        4.9%   182.1   2057.85         7.0      38  0.14%       16  uncertain
25        5.5%   221.9   2507.15        18.6      84  0.17%       16  uncertain
22        1.1%    48.5    523.35         4.0      82  0.15%        3  uncertain
Packed   98.6%  2982.6  29744.70       176.3
Rejects   1.4%

Light is the estimated share of light trays. The limit is 1.00%.
An uncertain size has fewer than 30 sampled fruit. Weigh more before relying on it.
```

Surplus is the weight above the promise, for the whole lot and for the average tray.

If any size has fewer than 10 fruit to a pack, recommended or not, the report ends by naming those
sizes in their order on the line. That changes no boundary, mark or exit code.

    The risk is only rough for packs of fewer than 10 fruit, so check-weigh these: nine, pair, jumbo.

| Option | Meaning |
|-|-|
| `--sample FILE` | CSV with the column `weight_g`: two or more fruit, picked at random before grading |
| `--sizes FILE` | CSV with a row for each size, in any order |
| `--scale-error GRAMS` | The standard deviation of the grader's readings of one fruit |
| `--max-risk PERCENT` | How many of each size's trays may be light (1 by default) |
| `--min-sampled N` | A size with fewer sampled fruit is uncertain (30) |
| `--fruit N` | How many fruit will be graded (100000) |
| `--contracts FILE` | CSV with a row for any of the sizes, in any order (see below) |
| `--step GRAMS` | Every boundary is a multiple of this whole number, from 1 to 100 (1) |

An option that's given twice is refused, even with the same value.

The files may have other columns, which aren't used. But a row with a line break inside an unused cell is
refused, since ditto marks (`"`) make one and hide the rows between them. Quoted commas are fine.

A size has a name (`size`), the fruit in a tray (`count`), the tray's minimum weight (`promised_g`),
its permitted scale readings (at least `from_g`, and less than `below_g`) and the tray's `price`.
Let neighbouring ranges overlap, since that's the room in which a boundary can move.

Each size gets one band, and the bands keep the order of the weight that the sizes promise for each
fruit. So to have a catch-all pack take the fruit above another size, raise its `from_g`.

The exit code is 1 if no size can be recommended, 2 for bad input, and 3 if the report can't be written.
Otherwise it's 4 if any tray is short of the contracts.

## A grader that's set in steps
With `--step 5`, every boundary is a multiple of 5 g, including those next to rejects. The figures, marks
and exit code are for those boundaries. Possible, "at best" and the minimums' cost count only settings
that this grader can take. Your files need no editing, and the sizes keep their order.

**You get the best boundaries on the step, which aren't always the nearest.** The nearest may be too
risky, lie outside a size's range or earn less. In the example, 72 g becomes 75, since size 42 isn't
permitted 70, and 137 g becomes 140.

A size's range has to hold two multiples of the step, with fruit between them. If it doesn't, though
the range has fruit, the size is left out because "the grader's steps leave it no band with fruit".

## Packing to contracts
example/contracts.csv says that you owe 300 trays of size 27, and that size 36 fetches only 4.00 after
its first 500 trays:

    size,min_trays,max_trays,extra_price
    27,300,,
    36,,500,4

You owe `min_trays` (0 if blank) from the lot that `--fruit` gives. Up to `max_trays` (unlimited if
blank) fetch the size's price, and the rest fetch `extra_price` (0 if blank). The file needs all four
columns and at least one row, and may give a size only once. Trays are whole numbers from 0 to a
billion, and a minimum can't be above its maximum. An extra price needs a maximum, and is whole cents
from 0 to the size's price.

The boundaries then leave the fewest trays short, whatever that costs, and among those earn the most.
No contract changes the risk limit or a range. Fruit that could only make worthless trays may go to
rejects.

To sell one size to two buyers, give each a row in both files. Among sizes with the same count, promise
and range, the larger minimum goes first, and so gets the lighter fruit (NOTES.md has the ties).
Contracts change nothing else about the sizes' order.

With `--contracts example/contracts.csv`, the example's boundaries move, and its report gains this:

```text
CONTRACTS
Size  Min  Max  Whole trays  Short  Extra  Possible
36      0  500          521      0     21       948
27    300    -          286     14      0       286  uncertain
The minimums cost 21.45 in value.
```

After the report, it prints `kiwisize: trays short of the contracts: 14` on standard error, and exits with 4.
- Whole trays are the expected trays rounded down. Short and Extra count those below the minimum and
  above the maximum. Value still counts fractions of a tray, at the two prices.
- Possible is the most whole trays that any safe, permitted band on the step could give that size alone.
- The cost is how much more Value you'd get with every minimum at 0, and the sizes in the same order.
  A size that would be packed then, but isn't now, is listed as one that "gives way to the contracts".

**The trays are expected, not guaranteed.** They're estimated from the sample, with no margin, so a
real lot may fall short of a minimum that the report shows as met. To leave a margin, raise the minimum.

If a size shows none short, but its sampled fruit wouldn't fill its minimum, a line after the cost says so:

    Size 36 may fall short: its sampled fruit suggest 158 of the 200 trays owed.

That's its Sampled figure times `--fruit`, divided by the whole sample's fruit and by its count, and
rounded down. These lines are in the sizes' order, and change no boundary, mark or exit code.

## How far to trust the estimates
src/crop.py uses `statistics.NormalDist` to estimate each band's risk twice, or three times if it has runts.
1. **Smoothed.** Each sampled fruit is spread over the weights near it, and moved a little toward the
   mean. Shares, trays, value, surplus and whether a band has fruit come from this alone.
2. **As weighed.** Each fruit stays at its own weight, to a tenth of a gram, with a standard deviation
   of 0.5 g. This finds the light trays that smoothing hides, as it does in a blended crop.
3. **With its runts,** for packs of 10 or more. This works out how many trays drawn from the sample
   would be light, with whatever runts and heavy fruit each gets, and supposes no bell curve. It errs a
   little high, since about half of the trays that just meet their promise count as light.

**A band's risk is the highest of these.** That's what is held to the limit, shown under Light and
given as "at best". Where the second expects less than one fruit in a million in the band, it doesn't
count. Otherwise it counts, even with no sampled weight in the band, and whatever
`--min-sampled` is.

All three add the scale's error, and assume that a size's fruit are well mixed before they reach the
trays. The first two treat a tray's weight as normal, with an allowance for a lean to the light side.
No storage loss is allowed for, so add any to the promised weight.

**A runt** is a sampled fruit that's below its band's median by more than a tenth, and by more than 5.5
times the distance to the nearer quartile, which is 3.7 deviations on a bell curve. One that the scale
may misread into the band counts by that chance, down to one runt in 10,000 trays. But if the band
starts above every such weight, the fruit has to be a runt of the whole sample too.

### The misses that remain
**The risk has no margin for the luck of the sample.** If light trays are costly, set a lower limit.
These are the true risks of the sizes that weren't marked uncertain, in 100 trials for each row, with
the example's sizes and scale and a limit of 1%. The worst uncertain size was almost always light.

| Crop, as mean ± deviation | Sampled | Average | Worst | Sizes over the limit |
|-|-:|-:|-:|-:|
| 110 ± 18 g | 300 | 0.4% | 3.5% | 1 in 8 |
| The same | 3,000 | 0.4% | 4.3% | 1 in 20 |
| 125 ± 10 g, with a third 85 ± 8 g | 300 | 0.4% | 6.5% | 1 in 7 |
| The same | 3,000 | 0.3% | 3.0% | 1 in 14 |

**A small pack's risk is only rough,** as the report warns. A few fruit don't add up to a bell curve.
Near the middle of a crop, a true risk of about 1% was overstated by up to 4.5 points for single
fruit, 0.7 for packs of four and 0.3 for trays of 18. Among its heaviest fruit, the smoothed estimate
alone was over by up to 27, 3.4 and 1. That rejects fruit that could have been packed. But the risk is
understated where one runt makes a small pack light.

**Light fruit that aren't runts can still be missed,** if they're too mild or too many. Add ten fruit of
94 g and ten of 146 g to 304 of 111 to 129 g, and a bag of ten promised at 1,138 g shows 0.97% light,
but packs 1.1%. In 2,400 trials with light and heavy fruit added, the worst was twice its estimate, in a
crop with three broad peaks. A narrow band with only a few sampled fruit can be much further out.

**A blended crop's risk is overstated** on the light side of each peak, where smoothing errs the other
way. And no estimate can see fruit that the sample missed, such as rare runts. These samples were
spread evenly through their crops, so none of this is bad luck:

| Crop, as mean ± deviation | Sampled | Pack | Band | Estimated light | Packed light |
|-|-:|-|-|-:|-:|
| 110 ± 18 g | 5,000 | 1 fruit, 100 g | 105 to 129 g | 0.9% | 0.0% |
| 120 ± 5 g, with 2% near 70 g | 5,000 | 4 fruit, 433 g | 50 to 140 g | 3.5% | 4.9% |
| The same | 5,000 | 4 fruit, 433 g | 71 to 140 g | 0.8% | 1.5% |
| The same | 20 | 22 fruit, 2,517 g | 50 to 140 g | 0.0% | 1.8% |
| 125 ± 10 g, with a third 85 ± 8 g | 300 | 39 fruit, 3,450 g | 85 to 95 g | 3.8% | 3.9% |
| The same | 300 | 25 fruit, 2,745 g | 105 to 115 g | 5.2% | 1.0% |
| The same | 300 | 25 fruit, 3,659 g | 145 to 155 g | 0.5% | 0.8% |
| The same, and one typed as 1,000 g | 101 | 36 fruit, 3,550 g | 95 to 105 g | 16.7% | 16.0% |

Each row that falls well short is a small pack, or has few enough fruit in its band to be marked
uncertain. On a crop with one peak, one outlier among 20 to 100 fruit does little harm: shares were
within 15%, and the estimated risk was 1 to 2 times the true one.

**A blended crop's tray counts can be far out,** since smoothing moves fruit from the peaks into the
valley between them. For the blend above, these are the worst misses of the 10 g bands from 70 to 150 g.
Only a size with a minimum is warned of, so for the others, compare Fruit with Sampled.

| Sampled | Too many trays, in the valley | Too few, on the lighter peak |
|-:|-:|-:|
| 300 | 60% | 17% |
| 1,000 | 39% | 11% |
| 3,000 | 26% | 8% |

## What's proved
The proofs are about what the program decides, from your options and your files as it has read them.
They take Python's estimates as given, so they say nothing of the true risk or the true tray counts.
- Boundaries are increasing whole grams, and every reading goes to exactly one size or to rejects.
  Each size gets its recommended band, and nothing else.
- Every boundary is a multiple of the step, including those next to rejects.
- No recommended size is over the limit by any estimate, or has a band outside its permitted range,
  whatever the contracts say.
- A recommended size's estimates are for its own band, count and promised weight, from your sample and
  scale error. Its risk is the highest of them.
- A size is uncertain exactly when too few sampled fruit lie in its band, or in its permitted range
  if it's left out.
- A size is picked for the "may fall short" warning exactly when its minimum is shown as filled, but its
  sampled fruit wouldn't fill it. The trays that they suggest are as "Packing to contracts" says.
- Contracts never add or lose a size, or change anything that the sizes file says. With or without
  them, sizes that differ in count, promise or range are in an order that only those three decide.
- A run that succeeds leaves no expected tray short, and prints its report and nothing else. What the
  other runs print, including those with trays short, is only tested.
- The report ends with the warning about small packs if any size has fewer than 10 fruit to a pack.
  The warning is for just those sizes, in order.

The next rules also suppose that Python always gives one question the same answer. They count only
bands that are on the step, and that are expected to take at least one fruit in a million.
- No other safe, permitted boundaries, with the sizes in the same order, leave fewer trays short in
  total. None that leave as few short are expected to earn more. For this, earnings are rounded down
  by less than a billionth of a cent for each fruit.
- Whole trays, Possible and the total shortfall are as "Packing to contracts" describes them.
- The minimums' cost is measured against the safe, permitted boundaries that earn the most, with the
  sizes in the same order. A size "gives way" exactly when it's left out, but those would pack it.
- If a size is left out for having no fruit or no safe band, that's so, and "at best" is the least
  risk of all its bands. The steps are blamed just when its whole range has fruit and none of its
  bands does. Any other size that's left out does have a safe band.

**Getting those decisions into the report is only tested.** That includes passing the chosen bands on
to GRADER SETTINGS, printing each boundary, name, mark and "may fall short" line, and working out Fruit,
Trays, Value, the surplus, Extra and the minimums' cost. Nor do the proofs rule out a crash, or good input
being refused.

## What's only tested
- Python's estimates, against textbook values and against packed trays of 1 to 42 fruit, in bands
  all through five crops, and with outliers in small samples. The last two tables' rows are among
  the tests. So is its giving one question the same answer.
- The estimate as weighed, and when it counts, against a slow model.
- The estimate with runts, against an exact sum of every tray, on drawn crops with runts and heavy
  fruit. Which packs and bands get it is tried on examples.
- That ties go to the least giveaway, against a plain model on drawn jobs, and then to the higher
  boundaries, on a few examples.
- The report's text. On drawn jobs, every boundary, name, mark, figure, reason and warning is read back
  from it, with and without contracts and a step. The minimums' cost is checked against fresh advice
  with each at 0.
- That the sizes' order is the one in NOTES.md, and that a name never moves a boundary, on drawn sizes
  and contracts that often tie.
- Reading the files and the options, giving each contract to the right size, telling names apart, and
  the exit codes.

## What's checked at run time
Each input and each of Python's answers is checked to be in its range.
