#!/usr/bin/env python3
"""Checks that, on a million rows and 200,000 sites, the built program, $PROGRAM, gives with
--min-total what it gives once the small sites' rows are deleted, and that it names each of those sites.
"""
import collections
import os
import random
import subprocess

MINIMUM = 30


def run(rows, *options):
    records = "".join(f"{site},{species},{count}\n" for site, species, count in rows)
    return subprocess.run([os.environ["PROGRAM"], *options], input="site,species,count\n" + records,
                          check=True, capture_output=True, text=True)


rng = random.Random(1)
rows = [(f"site{site}", f"sp{species}", rng.randrange(10))
        for site in range(200_000) for species in range(5)]
rng.shuffle(rows)
totals = collections.Counter()
for site, _, count in rows:
    totals[site] += count

selected = run(rows, "--min-total", str(MINIMUM))
assert selected.stdout == run(row for row in rows if totals[row[0]] >= MINIMUM).stdout
assert selected.stderr.splitlines() == [
    f'rarefy: left out site "{site}" ({total} individual{"" if total == 1 else "s"})'
    for site, total in totals.items() if total < MINIMUM]
