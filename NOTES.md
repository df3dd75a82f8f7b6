# Notes

## Open questions
- You didn't say how light a runt is. I took it to be at least a tenth, and nearly four deviations, below
  its band's median (README.md has the rule). Milder ones keep the risk that they had. Is that right?
- A line break in a spare column's heading is still accepted, as one in a size's name is. So a stray `"`
  in either can still hide the rows up to the next one. Should those be refused too?

## Rules that must always hold
1. My boundaries are whole grams, and each is higher than the one before.
2. Whatever the scale reads, the fruit goes to exactly one size or to rejects.
3. I'm never told to pack a size whose risk of light trays is above what I permit, by any estimate,
   whatever the contracts say.
4. No size takes readings outside its permitted range, whatever the contracts say.
5. A size with too few sampled fruit is marked as uncertain.
6. No other boundaries that keep these rules, and the sizes' order, leave fewer trays short of the
   contracts. None that leave as few short would be expected to earn me more.
7. Every size with fewer than 10 fruit to a pack is named in the report's warning, and no other size is.
8. Every boundary that I'm given is a multiple of the step. So are those that rule 6 compares them with.
9. The expected figures are those of the boundaries that I'm given.
10. A name never moves a boundary, with or without contracts.
11. I'm warned of exactly the filled minimums that the sampled fruit wouldn't fill.

## Other rules
- Sizes keep one order on the line: by promised weight for each fruit, or the nearest weight to that
  in the size's range, then by `from_g` and `below_g`. After that, the one that promises less for each
  fruit goes first, then the fuller tray. Neither a contract nor the step changes that.
- Among sizes with the same count, promise and range, the larger minimum goes first, then the cheaper,
  then the higher maximum, then the higher extra price, and only then the name. No maximum counts as the
  highest, and no contract as a blank one. The minimums' cost and "gives way" use that same order.
- Every size keeps its place in that order, even a catch-all pack that would earn more elsewhere.
- A size is left out if none of its bands is safe, or if it adds no earnings in its place in the order.
  But one that would be packed with every minimum at 0 "gives way to the contracts", and that alone
  doesn't bring on the note about the order.
- If fruit is expected in a size's range, but the step leaves it no band, or only bands with no fruit, it's
  left out because "the grader's steps leave it no band with fruit". The files aren't refused for that.
- Fruit between two sizes is rejected if the lighter one isn't permitted to take it and it would make
  the heavier one too risky. Rejects earn nothing, and don't count as surplus.
- The least total shortfall wins, then the most earnings, then the least giveaway, and then the higher
  boundaries. So one tray that's owed outweighs any earnings, and any gain outweighs any giveaway.
- A shortfall counts whole trays, which are the expected trays rounded down. A size that's left out has
  none. Earnings count fractions of a tray, at the extra price once they're above the maximum.
- When plans are compared, a fruit's price is rounded down to a billionth of a cent. What a filled
  maximum earns above the extra price is exact.
- Contracts that make every tray worthless, and owe none, can leave no size to recommend (exit 1).
- The sample is taken to be weighed accurately, and the grader's error to have no bias.
- The grader is taken to sort by unrounded readings, so 94.6 g is under 95 g.
- Each row of the sample is one fruit, whatever its other columns say.
- A file's last line needs no line end.
- A wide step may reject most of the fruit. That alone brings no warning, and changes no exit code.
- No storage loss is allowed for, and the risk has no margin for the luck of the sample.
- By default, 1% of a size's trays may be light, and a size with under 30 sampled fruit is uncertain.
- A band's risk is the highest of its estimates: from the sample smoothed, as it was weighed and, for
  packs of ten or more in a band with runts, from the trays that the sample could give. That's the risk
  in rule 6, under Light and in "at best". README.md says how each is made, and what a runt is.
- A band that's expected to take less than one fruit in a million is never recommended.
- A risk is rounded up to 0.01% before it's compared or shown. One that equals the limit is permitted.
- A size that's left out is marked uncertain by the sampled fruit in its whole permitted range,
  whatever the step is.
- In a size's name, each run of spaces, line breaks or control characters counts as one space, or as
  none at either end. Other invisible characters are dropped, and an accent is the same however it's
  typed. Names that are then blank or the same are refused. A contract's name is cleaned the same way.
- A name may have a comma in it, though the report's notes also put commas between names.
- Tray counts are averages, so they have fractions. A light tray still counts at its full price.
- These are refused as typing mistakes: a fruit, boundary or scale error above 1,000 g, a boundary
  below 1 g, more than 10,000 fruit in a tray, and a price that's zero, above a billion or finer than a cent.
