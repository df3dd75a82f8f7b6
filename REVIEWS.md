# Reviews

## 2027-01-08, at 03256f3
One bug was found, in the risk. None was found in `--step`, the contracts or the search.

### What was tried
- 600 random jobs, with steps, contracts, blends, tied weights, outliers and scale errors of 0 to 30 g.
  The 959 packed sizes' bands, figures and marks, and the exit codes, were compared with a separate
  numerical model of the same method. The one difference was a rounding fault in that model.
- Recommended bands against simulated trays, for crops with runts and with very heavy fruit.
- Odd options and files: bad steps, a byte-order mark, other line ends, decimal commas, stray quotes, a
  file given twice over or cut short, links, pipes, the report as input, and a full disk.
- The largest inputs. test/large.sh took 12 s, and eight sizes that each permit 1 to 1,000 g took 18 s.

### Bug: one heavy fruit hides the light trays that a runt causes
    { echo weight_g; for i in $(seq 16); do seq 111 129; done; echo 60; echo 180; } > sample.csv
    printf 'size,count,promised_g,from_g,below_g,price\nbag,10,1145,50,190,9\n' > sizes.csv
    tmp/main --sample sample.csv --sizes sizes.csv --scale-error 1.5

**The right answer** keeps most of the 60 g fruit out, as 62 to under 190 g does (0.25% light when
packed). Of a million bags drawn from this very sample, with the runts left in, 2.0% were light. That's
twice the limit, and isn't the luck of the sample. README.md says that both estimates "raise the risk
where a band has a few fruit far lighter than the rest".

**The program** recommends 50 to under 190 g, says that 0.88% will be light, and exits 0, with no
uncertain mark and no warning about small packs.

Change the 180 to 120, and it does start the band at 62 g. It then puts the whole range at 1.68% (seen
with `--max-risk 50`), though the packed risk is still 2.0%. With the 180 left in, there are similar
misses for 18 fruit promised at 2,087 g (0.94% shown, 1.7% packed), and for 10 fruit at 1,128 g with
`--max-risk 0.1` (0.10% shown, 0.76% packed). It takes a range that's wide enough for both odd fruit.

### For the owner to decide
Each of these was seen, and could hurt a user, but follows a stated rule or the CSV format.
1. **A blended crop's tray counts can be far out, with no mark.** Take 1,000 fruit spread evenly through
   a crop that's two thirds 125 ± 10 g and a third 85 ± 8 g, with the example's sizes and scale, and the
   contract `36,200,,`. Size 36 gets 95 to under 107 g, 228 whole trays and none short, with exit 0. That
   crop gives 165 trays, and the 58 sampled fruit in the band suggest 161. You asked for trays to come
   from the smoothed estimate alone, but that was before contracts relied on them. README.md's misses
   for blends cover only the risk. Should the counts be checked against the sample as weighed?
2. **Ditto marks in a spare column lose rows silently,** since CSV reads everything between two `"` as
   one cell. With a `buyer` column, the contracts `36,10,,,Kim`, `33,10,,,"` and `27,300,,,"` lose the last
   row. The example then exits 0, with 182 of the 300 trays owed. A sample lost half of its fruit in the
   same way. Should a line break in an unused cell be refused?
3. **A file that's cut short in its last cell is accepted.** Without its last five bytes,
   example/sizes.csv prices size 22 at 1 and not 10.80. Should the report show the prices that it read?
4. **A wide step can reject most of the crop and still exit 0.** In the example, `--step 10` rejects 78%,
   and `--step 20` rejects 99%. The report does say so. Is that enough?
5. **The gaps that you've already accepted remain.** In 40 random samples of 300 fruit, 22 of 174 unmarked
   sizes were truly over a 1% limit, the worst at 4.5%. A pack of four with runts showed 0.74% and packed
   1.3%, with the warning. And `bulk,100,9500,90,180,20` keeps size 36 out by its place in the order, so
   those two sizes earn 16,980 where they could earn 18,171.

### Also noticed
Commit ab12430 cut the start off a rule in NOTES.md. The line that begins " is rejected if" should
begin "- Fruit between two sizes is rejected if".
