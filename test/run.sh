#!/bin/sh
# Runs the built program, $PROGRAM, in an empty folder.
set -eu

printf 'size,count,promised_g,from_g,below_g,price\n36,36,3600,90,110,10\n' > sizes.csv
printf 'weight_g\n100\n120\n' > sample.csv
"$PROGRAM" --sample sample.csv --sizes sizes.csv > out
grep -q '36: 1 sampled' out
