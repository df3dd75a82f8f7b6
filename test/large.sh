#!/bin/sh
# Runs the built program on a million fruit of every possible weight, with the widest range.
set -eu

awk 'BEGIN { print "weight_g"; for (i = 1; i <= 1000000; i++) printf "%.3f\n", i / 1000 }' > sample.csv
printf 'size,count,promised_g,from_g,below_g,price\nall,10000,1,1,1000,1000000000\n' > sizes.csv
"$PROGRAM" --sample sample.csv --sizes sizes.csv --scale-error 2 --fruit 9223372036854775807 > report.txt
grep -q '^1 to under 1000 g  size all$' report.txt

# The largest contract, on that lot and at that price, with one fruit to a tray.
printf 'weight_g\n100\n100\n' > sample.csv
printf 'size,count,promised_g,from_g,below_g,price\nall,1,1,50,150,1000000000\n' > sizes.csv
for extra_price in 0 1000000000; do
  printf 'size,min_trays,max_trays,extra_price\nall,1000000000,1000000000,%s\n' $extra_price > contracts.csv
  "$PROGRAM" --sample sample.csv --sizes sizes.csv --scale-error 2 --fruit 9223372036854775807 --contracts contracts.csv > report.txt
done
grep -q '^all  .*  9223372036854775807      0  9223372035854775807  9223372036854775807' report.txt

# A bag of ten with the widest range, whose sample has a runt and a giant every 5 g.
awk 'BEGIN { print "weight_g"; for (i = 0; i < 9500; i++) print 111 + i % 19; for (g = 5; g < 1000; g += 5) print g }' > sample.csv
printf 'size,count,promised_g,from_g,below_g,price\nbag,10,1145,1,1000,9\n' > sizes.csv
"$PROGRAM" --sample sample.csv --sizes sizes.csv --scale-error 1.5 --step 10 > report.txt
grep -q ' g  size bag$' report.txt
