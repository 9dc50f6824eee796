# rarefy

Compares how many species different survey sites hold, by working out how many to expect in a random
sample of the same size from each. This is called rarefaction. A species with `k` of a site's `N`
individuals turns up in a sample of `n` with the chance `1 − C(N − k, n) / C(N, n)`, and the site's
result is the sum of those chances.

## Running it

Build it with `stet release -o out/rarefy`. Given this birds.csv:

    site,species,count
    Wood,wren,40
    Wood,robin,25
    Wood,jay,3
    Wood,owl,1
    Wood,treecreeper,1
    Marsh,coot,8
    Marsh,heron,5
    Marsh,wren,4
    Marsh,snipe,3

the wood shows more species, but the marsh is richer for the same effort:

    $ out/rarefy birds.csv
    Compared at a sample of 20 individuals

    Site   Individuals  Observed species  Expected species
    Marsh           20                 4            4.0000
    Wood            70                 5            3.2134

The size is the smallest site's total, unless `--size` (or `-n`) asks for less:

    $ out/rarefy --size 25 birds.csv
    rarefy: the records can't support a sample of 25, since the smallest site, "Marsh", has only 20 individuals

With no file, or `-`, it reads standard input. It exits with 1 if the records or the size are refused,
2 for a wrong command line or a file that can't be read, and 3 if the output couldn't be written.

## What a figure promises

A figure is within 0.00005 of the exact formula's result, plus 4 × 10⁻¹⁵ for each species observed. So
it's the exact result rounded to four places, unless that's halfway between two figures, or within
that tiny margin of halfway. Then it may be either of the two. In a sample of 3, the counts 31 and 1
give exactly 1.09375, shown as 1.0938, while 2, 9, 8, 12 and 3 give exactly 2.34375, shown as 2.3437.

Sites are ranked by the figures shown, so a gap of 0.0001 doesn't always mean that one is richer.

## The records

- The file is CSV in UTF-8, separated by commas, semicolons, tabs or bars. Its first row names the
  columns `site`, `species` and `count`, in any order. Other columns are ignored.
- A count is a whole number in plain digits, and 0 means absent. A blank, or a mark such as `x` or
  `present`, stops the comparison with an explanation.
- Rows for the same species and site add up. Names match whatever their case or spacing.
- A site may total up to 9,223,372,036,854,775,807 individuals.

A million rows take a few seconds. The slowest case is a species that a sample holds just under 48 of
on average, at a huge site, which takes about a tenth of a millisecond.

## What's proved, and what's tested

Proved, for any counts once they're tallied:
- A site's result is within 4 × 10⁻¹⁵ per observed species of the exact formula's, before it's rounded to
  four places. Working out a chance never overflows.
- At a site's full size, its result is precisely its observed species count, and it's never more.
- Every site is compared at one size: the one requested, or else the smallest total. The comparison
  is refused just when there are no sites, one is empty, or the request is above a site's total. If
  the request is the only fault, the refusal names a site with the smallest total.

Also proved:
- A row whose count isn't plain digits is refused, and a count that's accepted is the number written.
- Adding a count to a site changes only that species, and the site's total is the sum of its counts.
- No results are printed if reading the records or comparing the sites failed.

Only tested: splitting the file into rows and columns, matching names, passing each row to its site,
stopping at the first bad row, and the printed table and messages. The tests also check results against
exact fractions, against every possible sample from small sites, and against an independent model on a
million rows.
