#!/usr/bin/env python3
"""Compares the built program, $PROGRAM, with a model on a million shuffled rows, on the standard
deviations of rich sites, and on curves.

The sites' totals run from millions up to the largest that's allowed. The model shares no method with
the program: it takes the logarithms of factorials, to 60 digits.
"""
import collections
import decimal
import functools
import math
import os
import random
import subprocess
import time
from decimal import Decimal

decimal.getcontext().prec = 60
SPECIES = 50_000
MAX_TOTAL = 2**63 - 1


@functools.cache
def ln_factorial(n):
    if n <= 1000:
        return Decimal(math.factorial(n)).ln()
    return stirling(n) - stirling(1000) + ln_factorial(1000)


def stirling(n):
    """Stirling's series for ln n!, without its constant term."""
    n = Decimal(n)
    return (n + Decimal("0.5")) * n.ln() - n + 1 / (12 * n) - 1 / (360 * n**3)


@functools.cache
def chance(count, size, total):
    if size > total - count:
        return Decimal(1)
    ln_miss = (ln_factorial(total - count) - ln_factorial(total - count - size)
               - ln_factorial(total) + ln_factorial(total - size))
    return 1 - ln_miss.exp()


def pair_sums(counts):
    """How many pairs of species have each combined count."""
    return collections.Counter(a + b for at, a in enumerate(counts) for b in counts[:at])


def deviation(counts, pairs, size):
    """The root of the mean square of the species that are missed, less their mean's square."""
    total = sum(counts)
    mean = sum(1 - chance(count, size, total) for count in counts)
    both = sum(number * (1 - chance(count, size, total)) for count, number in pairs.items())
    return max(mean + 2 * both - mean * mean, Decimal(0)).sqrt()


def save(sites):
    records = [f"{name},species {species},{count}\n"
               for name, counts in sites.items() for species, count in enumerate(counts)]
    rng.shuffle(records)
    with open("survey.csv", "w") as file:
        file.write("site,species,count\n")
        file.writelines(records)


def output_lines(*options):
    run = subprocess.run([os.environ["PROGRAM"], "survey.csv", *options],
                         check=True, stdout=subprocess.PIPE, text=True)
    return run.stdout.splitlines()


def check(sites, size, options):
    title, _, _, *lines = output_lines(*options)
    assert title == f"Compared at a sample of {size:,} individuals", title

    expected_rows = []
    for name, counts in sites.items():
        total = sum(counts)
        observed = sum(count > 0 for count in counts)
        expected = sum(chance(count, size, total) for count in counts)
        expected_rows.append([name, f"{total:,}", f"{observed:,}", f"{expected:,.4f}"])

    rows = [line.split() for line in lines]
    assert sorted(rows) == sorted(expected_rows), (rows, expected_rows)
    shown = [Decimal(row[3].replace(",", "")) for row in rows]
    assert shown == sorted(shown, reverse=True), shown


rng = random.Random(1)
sites = {}
for number in range(20):
    digits = 4 + number * 10 / 19
    abundances = [0] + [int(10 ** rng.uniform(0, digits)) for _ in range(200)]
    sites[f"site{number}"] = rng.choices(abundances, k=SPECIES)
sites["site19"][0] += MAX_TOTAL - sum(sites["site19"])

save(sites)
check(sites, min(sum(counts) for counts in sites.values()), [])
check(sites, 1000, ["--size", "1000"])

# These huge counts all differ. They're evenly spaced, so that the model has few sums to work out.
for species, sizes in [(5000, [2, 3000, 100_000]), (20_000, [10_000])]:
    first, gap = 1_000_003, MAX_TOTAL // species**2
    counts = [first + at * gap for at in range(species)]
    pairs = {2 * first + steps * gap: (min(steps, 2 * species - 2 - steps) + 1) // 2
             for steps in range(1, 2 * species - 2)}
    save({"rich": counts})
    for size in sizes:
        shown = output_lines("--sd", "--size", str(size))[-1].split()[-1]
        assert shown == f"{deviation(counts, pairs, size):.4f}", (species, size, shown)

# Twenty sites, each with 200 species and 10,000 individuals, have to take under ten seconds.
sites = {}
for number in range(20):
    weights = [rng.lognormvariate(0, number / 10) for _ in range(200)]
    drawn = collections.Counter(rng.choices(range(200), weights, k=9800))
    sites[f"site{number}"] = [1 + drawn[species] for species in range(200)]

save(sites)
start = time.monotonic()
lines = output_lines("--curve", "200", "--sd")
assert time.monotonic() - start < 10
assert len(lines) == 1 + 20 * 50, len(lines)
for line in lines[1::7]:
    name, size, *figures = line.split(",")
    counts, size = sites[name], int(size)
    expected = sum(chance(count, size, 10_000) for count in counts)
    assert figures == [f"{expected:.4f}", f"{deviation(counts, pair_sums(counts), size):.4f}"], line
