# Reviews

## 2027-01-08, a second look, at ee96086
Two more bugs were found. The code hasn't changed since the review below, so its bug still stands.

### What was tried
- Two sizes with the same terms, renamed, under 36 sets of contracts. The name mattered in 15.
- 1,000 random crops, with each unmarked size's risk set beside the exact risk of trays drawn from the
  sample. Bug 2 came from this. So did larger misses with a scale error of 0, which I didn't count,
  since they rest on taking the recorded weights at a boundary as exact.
- 1,000 jobs at the edges: two fruit, weights of 0.01 and 1,000 g, no spread, scale errors of 0 and
  1,000 g, and the largest promises, prices and lots. None crashed, or changed when its rows were shuffled.
- Starting the program through a link, with no environment, with a stray PYTHONPATH, with closed
  streams, without main.foreign, and 16 at once. Repeated options, UTF-16 and repeated columns.
- Many sizes. 500 took 17 s, and 40 that each permit 30 to 250 g took 11 s.

### Bug 1: renaming a size moves the boundaries, and leaves a contract unfilled
Size 36 is sold to two buyers. A contract may give a size only once, so each buyer has a row.

    for name in 36-Europe 36-Spain; do
      { grep -v ^36, example/sizes.csv; printf '%s,36,3550,88,108,9.60\n' 36-Japan $name; } > sizes.csv
      printf 'size,min_trays,max_trays,extra_price\n36-Japan,600,,\n%s,100,,\n' $name > contracts.csv
      tmp/main --sample example/sample.csv --sizes sizes.csv --scale-error 1.5 --contracts contracts.csv
    done

**The right answer** is the same boundaries both times, since only a name differs. NOTES.md says "A name
never moves a boundary", and README.md that names can't change the sizes' order. The second run shows
that both contracts can be filled. NOTES.md also says that a contract never changes the order, so the
owner may have to say which rule yields for sizes that differ only in their contracts.

**The program** gives 36-Spain 105 to under 107 g and 126 trays, starts size 33 at 107 g, and exits 0.
But it leaves 36-Europe out, as one that "gives way to the contracts", starts size 33 at 105 g, and
exits 4 with 100 trays short. That report has no note about the order, so nothing points to the name.

With minimums of 300 and 100, both runs exit 0, but they earn 29,167.47 and 29,523.88. Without
contracts, renaming moved no boundary.

### Bug 2: one runt takes a bag of ten over the limit, with no heavy fruit in the sample
    { echo weight_g; for i in $(seq 45); do seq 115 125; done; echo 60; } > sample.csv
    printf 'size,count,promised_g,from_g,below_g,price\nbag,10,1150,50,190,9\n' > sizes.csv
    tmp/main --sample sample.csv --sizes sizes.csv --scale-error 1.5

**The right answer** starts the band at 60 g or more, where 0.84% are light, and loses only 0.1% of the
fruit. From 56 g, 1.67% are light, both by an exact sum and in a million bags drawn from this very
sample, so it isn't the luck of the sample. README.md owns to this miss only for small packs and for
sizes that are marked uncertain.

**The program** recommends 56 to under 190 g, says that 1.00% will be light, and exits 0, with no mark
or warning.

This is milder than the bug below, but a cure for the heavy fruit alone would leave it. That review's
sample without its 180 g fruit, promised at 1,140 g, shows 0.99% and packs 1.47%. Among the random
crops, packs of 12 to 25 with runts were 1.2 to 1.7 times their limit at worst. The worst cases were
narrow crops in a wide range.

### For the owner to decide
1. **A grader that rounds its readings to whole grams makes far more trays light.** The program takes
   a reading of 94.6 g to be under 95. If the grader makes that 95 before it sorts, every boundary is in
   effect half a gram lower, though its error has no bias. With 5,000 fruit spread evenly through
   110 ± 18 g, and the example's sizes and scale, size 36 shows 0.90% and would pack 8.2%. Five of the
   seven unmarked sizes would be over the limit. No document says which is supposed. Do your graders round?
2. **If an option is given twice, the first is dropped without a word.** With `--contracts a.csv
   --contracts b.csv`, where they hold `27,300,,` and `36,100,,`, the example exits 0 with 182 of the 300
   trays owed. Two orchards' `--sample` files go the same way, even if the first doesn't exist. Should a
   second file be refused?
3. **The sizes' order can leave a contract unfilled for a few cents.** In bug 1, price 36-Europe at 9.50
   and it's 100 trays short, but at 9.70 none are. That follows "the cheaper goes first". The reason
   given is that it "would add no earnings", though it's owed. Should the order yield to a contract here?
4. **A tally is read as one fruit to a row.** The example's sample as `weight_g,count`, in whole grams,
   gives size 27 444 trays and not 182, with exit 0. Every size is marked uncertain, but the report
   doesn't say how many fruit it read. Should it?

## 2027-01-08, at 03256f3
One bug was found, in the risk. None was found in `--step`, the contracts or the search.

### What was tried
- 600 random jobs, with steps, contracts, blends, tied weights, outliers and scale errors of 0 to 30 g.
  The 959 packed sizes' bands, figures and marks, and the exit codes, were compared with a separate
  numerical model of the same method. The one difference was a rounding fault in that model.
- Recommended bands against simulated trays, for crops with runts and with very heavy fruit.
- Odd options and files: bad steps, a byte-order mark, other line ends, decimal commas, stray quotes, a
  file given twice over or cut short, links, pipes, the report as input, and a full disk.
- The largest inputs. test/large.sh took 12 s, and eight sizes that each permit 1 to 1,000 g took 18 s.

### Bug: one heavy fruit hides the light trays that a runt causes
    { echo weight_g; for i in $(seq 16); do seq 111 129; done; echo 60; echo 180; } > sample.csv
    printf 'size,count,promised_g,from_g,below_g,price\nbag,10,1145,50,190,9\n' > sizes.csv
    tmp/main --sample sample.csv --sizes sizes.csv --scale-error 1.5

**The right answer** keeps most of the 60 g fruit out, as 62 to under 190 g does (0.25% light when
packed). Of a million bags drawn from this very sample, with the runts left in, 2.0% were light. That's
twice the limit, and isn't the luck of the sample. README.md says that both estimates "raise the risk
where a band has a few fruit far lighter than the rest".

**The program** recommends 50 to under 190 g, says that 0.88% will be light, and exits 0, with no
uncertain mark and no warning about small packs.

Change the 180 to 120, and it does start the band at 62 g. It then puts the whole range at 1.68% (seen
with `--max-risk 50`), though the packed risk is still 2.0%. With the 180 left in, there are similar
misses for 18 fruit promised at 2,087 g (0.94% shown, 1.7% packed), and for 10 fruit at 1,128 g with
`--max-risk 0.1` (0.10% shown, 0.76% packed). It takes a range that's wide enough for both odd fruit.

### For the owner to decide
Each of these was seen, and could hurt a user, but follows a stated rule or the CSV format.
1. **A blended crop's tray counts can be far out, with no mark.** Take 1,000 fruit spread evenly through
   a crop that's two thirds 125 ± 10 g and a third 85 ± 8 g, with the example's sizes and scale, and the
   contract `36,200,,`. Size 36 gets 95 to under 107 g, 228 whole trays and none short, with exit 0. That
   crop gives 165 trays, and the 58 sampled fruit in the band suggest 161. You asked for trays to come
   from the smoothed estimate alone, but that was before contracts relied on them. README.md's misses
   for blends cover only the risk. Should the counts be checked against the sample as weighed?
2. **Ditto marks in a spare column lose rows silently,** since CSV reads everything between two `"` as
   one cell. With a `buyer` column, the contracts `36,10,,,Kim`, `33,10,,,"` and `27,300,,,"` lose the last
   row. The example then exits 0, with 182 of the 300 trays owed. A sample lost half of its fruit in the
   same way. Should a line break in an unused cell be refused?
3. **A file that's cut short in its last cell is accepted.** Without its last five bytes,
   example/sizes.csv prices size 22 at 1 and not 10.80. Should the report show the prices that it read?
4. **A wide step can reject most of the crop and still exit 0.** In the example, `--step 10` rejects 78%,
   and `--step 20` rejects 99%. The report does say so. Is that enough?
5. **The gaps that you've already accepted remain.** In 40 random samples of 300 fruit, 22 of 174 unmarked
   sizes were truly over a 1% limit, the worst at 4.5%. A pack of four with runts showed 0.74% and packed
   1.3%, with the warning. And `bulk,100,9500,90,180,20` keeps size 36 out by its place in the order, so
   those two sizes earn 16,980 where they could earn 18,171.

### Also noticed
Commit ab12430 cut the start off a rule in NOTES.md. The line that begins " is rejected if" should
begin "- Fruit between two sizes is rejected if".
