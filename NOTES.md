# Notes

## Rules that must always hold
1. My boundaries are whole grams and multiples of the step, and each is higher than the one before.
2. Whatever the scale reads, the fruit goes to exactly one size or to rejects.
3. I'm never told to pack a size whose risk of light trays is above what I permit, by any estimate,
   whatever the contracts say.
4. No size takes readings outside its permitted range, whatever the contracts say.
5. A size with too few sampled fruit is marked as uncertain.
6. No other boundaries that keep these rules, and the sizes' order, leave fewer trays short of the
   contracts. None that leave as few short would be expected to earn me more.
7. Every size with fewer than 10 fruit to a pack is named in the report's warning, and no other size is.
8. The expected figures are those of the boundaries that I'm given.
9. A name never moves a boundary, with or without contracts.
10. I'm warned of exactly the filled minimums that the sampled fruit wouldn't fill.

## Other rules
- **The sizes' order.** Every size keeps its place on the line, even one that would earn more elsewhere.
  The first of these to differ decides which size gets the lighter fruit:
  1. the lower promised weight for each fruit, or the nearest weight to that in the size's range
  2. the lower `from_g`, and then the lower `below_g`
  3. the lower promised weight for each fruit, and then the fuller tray
  4. the larger minimum, the lower price, the higher maximum and then the higher extra price, where no
     maximum counts as the highest, and no contract as a blank one
  5. the name
- **The best boundaries.** The least total shortfall wins, then the most earnings, then the least
  giveaway, and then the higher boundaries. A size that's left out has no trays, and a light tray earns
  its full price. Rejects earn nothing, and don't count as surplus. Fruit between two sizes is rejected
  if the lighter one isn't permitted to take it and it would make the heavier one too risky.
- **Leaving a size out.** A band that's expected to take less than one fruit in a million has no fruit,
  and is never recommended. A size is left out if its range has no fruit, if the step leaves it no band
  with fruit, if no band is safe, or if it adds no earnings in its place in the order, as when all its
  trays are worthless and none is owed. Only that last reason brings on the note that lists the order.
  A size that only the minimums keep out "gives way to the contracts" instead, which brings on no note.
- **Rounding.** A risk is rounded up to 0.01% before it's compared or shown, and one that equals the
  limit is permitted. When plans are compared, a fruit's price is rounded down to a billionth of a cent,
  but what a filled maximum earns above the extra price is exact.
- **Weighing.** The sample is taken to be weighed accurately, and the grader's error to have no bias.
- **Names.** In either file, each run of spaces, line breaks or control characters in a name counts as
  one space, or as none at either end. Other invisible characters are dropped, an accent is the same
  however it's typed, and a comma is kept. Names that are then blank or the same are refused.
- **Files.** A heading may have a line break, and the last line needs no line end. These are refused as
  typing mistakes: a fruit, boundary or scale error above 1,000 g, a boundary below 1 g, more than
  10,000 fruit in a tray, and a price that's zero, above a billion or finer than a cent.
- **The contracts file** needs at least one row. Trays are whole numbers from 0 to a billion, and a
  minimum can't be above its maximum. An extra price needs a maximum, and is whole cents from 0 to the
  size's price.
