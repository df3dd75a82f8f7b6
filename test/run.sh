#!/bin/sh
# Runs the built program, $PROGRAM, on the example in README.md.
set -eu

example="$(dirname "$0")/../example"
"$PROGRAM" --sample "$example/sample.csv" --sizes "$example/sizes.csv" --scale-error 1.5 > report.txt
diff "$example/report.txt" report.txt
