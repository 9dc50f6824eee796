#!/usr/bin/env python3
"""Checks that the built program, $PROGRAM, is quick to draw the curves of 40 sites with 2,000 species
and about 48,000 individuals each, and that their figures are right.
"""
import hashlib
import os
import subprocess


def curves(sites, step, with_sd):
    records = "".join(f"S{site},sp{species},{count}\n"
                      for site, counts in enumerate(sites) for species, count in enumerate(counts))
    options = ["--curve", str(step)] + ["--sd"] * with_sd
    return subprocess.run([os.environ["PROGRAM"], *options], input="site,species,count\n" + records,
                          check=True, stdout=subprocess.PIPE, text=True,
                          timeout=30 if with_sd else 5).stdout


def digest(text):
    return hashlib.sha256(text.encode()).hexdigest()


# These digests are of the figures that the series in src/chance.stet and src/misses.stet give.
dna = [[(6000 + site) // rank for rank in range(1, 2001)] for site in range(40)]
assert digest(curves(dna, 100, False)) == "d9fcd8c2bb8a948c6f08809711223d7a89397a150e8e67af8558fef5097d456f"
assert digest(curves(dna, 100, True)) == "fe2b5d2e4aca1f0838f5e5d5c7f19f06cca9779bc141b7d2ee6a511a9c4c7d44"
