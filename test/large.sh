#!/bin/sh
# Runs the built program on a million fruit of every possible weight, with the widest range.
set -eu

awk 'BEGIN { print "weight_g"; for (i = 1; i <= 1000000; i++) printf "%.3f\n", i / 1000 }' > sample.csv
printf 'size,count,promised_g,from_g,below_g,price\nall,10000,1,1,1000,1000000000\n' > sizes.csv
"$PROGRAM" --sample sample.csv --sizes sizes.csv --scale-error 2 --fruit 9223372036854775807 > report.txt
grep -q '^1 to under 1000 g  size all$' report.txt
