#!/usr/bin/env python3
"""Checks that the built program, $PROGRAM, is quick to draw the curves of 40 sites with 2,000 species
and about 480 lines each, whatever their abundances, and that their figures are right.
"""
import collections
import hashlib
import math
import os
import random
import subprocess


def curves(sites, step, with_sd):
    records = "".join(f"S{site},sp{species},{count}\n"
                      for site, counts in enumerate(sites) for species, count in enumerate(counts))
    options = ["--curve", str(step)] + ["--sd"] * with_sd
    return subprocess.run([os.environ["PROGRAM"], *options], input="site,species,count\n" + records,
                          check=True, stdout=subprocess.PIPE, text=True,
                          timeout=30 if with_sd else 5).stdout


def digest(text):
    return hashlib.sha256(text.encode()).hexdigest()


def model(counts, size):
    """The expected species and their standard deviation, by the published formulas in floats."""
    total, species = sum(counts), collections.Counter(counts)
    ln_miss = [0.0]
    for count in range(min(2 * max(counts), total - size)):
        ln_miss.append(ln_miss[-1] + math.log1p(-size / (total - count)))
        if ln_miss[-1] < -100:
            break

    def miss(count):
        return math.exp(ln_miss[count]) if count < len(ln_miss) else 0

    mean = math.fsum(number * miss(a) for a, number in species.items())
    both = math.fsum(species[a] * (species[b] - (a == b)) * miss(a + b)
                     for a in species for b in species)
    return len(counts) - mean, math.sqrt(max(mean + both - mean * mean, 0))


# These digests are of the figures that the series in src/series.stet and src/series_variance.stet give.
dna = [[(6000 + site) // rank for rank in range(1, 2001)] for site in range(40)]
assert digest(curves(dna, 100, False)) == "d9fcd8c2bb8a948c6f08809711223d7a89397a150e8e67af8558fef5097d456f"
assert digest(curves(dna, 100, True)) == "fe2b5d2e4aca1f0838f5e5d5c7f19f06cca9779bc141b7d2ee6a511a9c4c7d44"

# Each shape gives a species' weight, and is scaled to a total. The last has many different counts.
rng = random.Random(1)
for weight, total in [(lambda: rng.lognormvariate(0, 1), 48_000),
                      (lambda: rng.lognormvariate(0, 2), 48_000),
                      (lambda: rng.paretovariate(0.8), 48_000),
                      (lambda: rng.lognormvariate(0, 2), 480_000)]:
    sites = []
    for _ in range(40):
        weights = [weight() for _ in range(2000)]
        scale = total / sum(weights)
        sites.append([max(1, round(each * scale)) for each in weights])

    step = total // 480
    lines = curves(sites, step, True).splitlines()
    assert curves(sites, step, False).splitlines() == [line.rsplit(",", 1)[0] for line in lines]
    for line in lines[1:4] + lines[4::997]:
        name, size, *figures = line.split(",")
        for shown, exact in zip(figures, model(sites[int(name[1:])], int(size)), strict=True):
            assert abs(float(shown) - exact) < 0.000051, (line, exact)
