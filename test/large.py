#!/usr/bin/env python3
"""Compares the built program, $PROGRAM, with a model on a million shuffled rows.

The sites' totals run from millions up to the largest that's allowed. The model shares no method with
the program: it takes the logarithms of factorials, to 60 digits.
"""
import decimal
import functools
import math
import os
import random
import subprocess
from decimal import Decimal

decimal.getcontext().prec = 60
SPECIES = 50_000
MAX_TOTAL = 2**63 - 1


@functools.cache
def ln_factorial(n):
    if n <= 1000:
        return Decimal(math.factorial(n)).ln()
    return stirling(n) - stirling(1000) + ln_factorial(1000)


def stirling(n):
    """Stirling's series for ln n!, without its constant term."""
    n = Decimal(n)
    return (n + Decimal("0.5")) * n.ln() - n + 1 / (12 * n) - 1 / (360 * n**3)


@functools.cache
def chance(count, size, total):
    if size > total - count:
        return Decimal(1)
    ln_miss = (ln_factorial(total - count) - ln_factorial(total - count - size)
               - ln_factorial(total) + ln_factorial(total - size))
    return 1 - ln_miss.exp()


def check(sites, size, options):
    run = subprocess.run([os.environ["PROGRAM"], "survey.csv", *options],
                         check=True, stdout=subprocess.PIPE, text=True)
    title, _, _, *lines = run.stdout.splitlines()
    assert title == f"Compared at a sample of {size:,} individuals", title

    expected_rows = []
    for name, counts in sites.items():
        total = sum(counts)
        observed = sum(count > 0 for count in counts)
        expected = sum(chance(count, size, total) for count in counts)
        expected_rows.append([name, f"{total:,}", f"{observed:,}", f"{expected:,.4f}"])

    rows = [line.split() for line in lines]
    assert sorted(rows) == sorted(expected_rows), (rows, expected_rows)
    shown = [Decimal(row[3].replace(",", "")) for row in rows]
    assert shown == sorted(shown, reverse=True), shown


rng = random.Random(1)
sites = {}
for number in range(20):
    digits = 4 + number * 10 / 19
    abundances = [0] + [int(10 ** rng.uniform(0, digits)) for _ in range(200)]
    sites[f"site{number}"] = rng.choices(abundances, k=SPECIES)
sites["site19"][0] += MAX_TOTAL - sum(sites["site19"])

records = [f"{name},species {species},{count}\n"
           for name, counts in sites.items() for species, count in enumerate(counts)]
rng.shuffle(records)
with open("survey.csv", "w") as file:
    file.write("site,species,count\n")
    file.writelines(records)

check(sites, min(sum(counts) for counts in sites.values()), [])
check(sites, 1000, ["--size", "1000"])
