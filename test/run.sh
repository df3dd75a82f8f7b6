#!/bin/sh
# Runs the built program, $PROGRAM, on the example in README.md.
set -eu

example="$(dirname "$0")/../example"
"$PROGRAM" --sample "$example/sample.csv" --sizes "$example/sizes.csv" --scale-error 1.5 > report.txt
diff "$example/report.txt" report.txt

# A report that can't be written mustn't look like a success. Here standard output is a full disk.
[ -c /dev/full ] || exit 0
status=0
"$PROGRAM" --sample "$example/sample.csv" --sizes "$example/sizes.csv" --scale-error 1.5 > /dev/full 2> error.txt || status=$?
[ "$status" = 3 ]
grep -q '^kiwisize: the report is incomplete' error.txt

# That comes before being short of the contracts.
printf 'size,min_trays,max_trays,extra_price\n36,9000,,\n' > contracts.csv
status=0
"$PROGRAM" --sample "$example/sample.csv" --sizes "$example/sizes.csv" --scale-error 1.5 --contracts contracts.csv > /dev/full 2> short.txt || status=$?
[ "$status" = 3 ]
diff error.txt short.txt
