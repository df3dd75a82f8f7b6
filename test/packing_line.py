#!/usr/bin/env python3
"""Grades and packs a simulated crop by the printed settings, and compares that with the report."""
import os
import random
import re
import subprocess
from bisect import bisect_right
from csv import DictReader
from pathlib import Path

SIZES = Path(__file__).parent.parent / "example" / "sizes.csv"
SCALE_ERROR, MAX_RISK, SAMPLED, LOT = 2, 2, 200_000, 3_000_000
rng = random.Random(1)


def pick():
    return rng.lognormvariate(4.7, 0.2)


Path("sample.csv").write_text("weight_g\n" + "".join(f"{pick():.2f}\n" for _ in range(SAMPLED)))
options = f"--sample sample.csv --scale-error {SCALE_ERROR} --max-risk {MAX_RISK} --fruit {LOT}"
report = subprocess.check_output([os.environ["PROGRAM"], "--sizes", SIZES, *options.split()], text=True)

settings = re.findall(r"^(\d+) (?:to under \d+ g|g and over) +(?:size )?(\w+)", report, re.M)
boundaries = [int(grams) for grams, _ in settings]
assert boundaries == sorted(set(boundaries)), report

outlets = ["rejects"] + [outlet for _, outlet in settings]
graded = {outlet: [] for outlet in outlets}
for _ in range(LOT):
    grams = pick()
    graded[outlets[bisect_right(boundaries, rng.gauss(grams, SCALE_ERROR))]].append(grams)

for size in DictReader(SIZES.read_text().splitlines()):
    name, count, promised = size["size"], int(size["count"]), int(size["promised_g"])
    fruit = graded[name]
    excess = [sum(fruit[i : i + count]) - promised for i in range(0, len(fruit) - count + 1, count)]
    light = 100 * sum(grams < 0 for grams in excess) / len(excess)
    surplus_kg = sum(grams for grams in excess if grams > 0) / 1000

    row = re.search(rf"^{name} +[\d.]+%.*", report, re.M)[0]
    _, trays, _, estimated_kg, _, risk = map(float, row.replace("%", "").split()[1:7])
    print(f"{row}\n  packed {len(excess)} trays, with {surplus_kg:.1f} kg over and {light:.2f}% light")
    assert risk <= MAX_RISK
    assert abs(light - risk) < 0.6
    assert abs(len(excess) / trays - 1) < 0.03
    assert abs(surplus_kg / estimated_kg - 1) < 0.05
