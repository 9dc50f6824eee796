# rarefy

Compares how many species different survey sites hold, by working out how many to expect in a random
sample of the same size from each. This is called rarefaction. A species with `k` of a site's `N`
individuals turns up in a sample of `n` with the chance `1 − C(N − k, n) / C(N, n)`, and the site's
result is the sum of those chances.

## Running it

Build it with `stet release -o out/rarefy`. Given this birds.csv:

    site,species,count
    Wood,wren,40
    Wood,robin,25
    Wood,jay,3
    Wood,owl,1
    Wood,treecreeper,1
    Marsh,coot,8
    Marsh,heron,5
    Marsh,wren,4
    Marsh,snipe,3

the wood shows more species, but the marsh is richer for the same effort:

    $ out/rarefy birds.csv
    Compared at a sample of 20 individuals

    Site   Individuals  Observed species  Expected species
    Marsh           20                 4            4.0000
    Wood            70                 5            3.2134

The size is the smallest site's total, unless `--size` (or `-n`) asks for less:

    $ out/rarefy --size 25 birds.csv
    rarefy: the records can't support a sample of 25, since the smallest site, "Marsh", has only 20 individuals

With no file, or `-`, it reads standard input. It exits with 1 if the records, the size, the step or the
minimum total are refused, 2 for a wrong command line or a file that can't be read, and 3 if the results,
or the names of the sites that were left out, couldn't be written.

## Leaving out small sites

One tiny site makes every site be compared at a tiny size. `--min-total N` leaves out each site that has
fewer than N individuals, including one where nothing was counted. If birds.csv also had a ditch with
three birds:

    $ out/rarefy --min-total 10 birds.csv
    rarefy: left out site "Ditch" (3 individuals)
    Compared at a sample of 20 individuals

    Site   Individuals  Observed species  Expected species
    Marsh           20                 4            4.0000
    Wood            70                 5            3.2134

- The sites that remain get the table or the curves that they'd get if you deleted the others' rows. So
  the smallest of them sets the default size, and limits `--size`.
- When there are results, each site that was left out is first named on standard error, in the order of
  the records.
- If every site would be left out, there are no results, and the largest is named with its total.
- Every row is still checked, so a species without a count stops the comparison even at a small site.

## Standard deviations

`--sd` adds the standard deviation of the number of species, over all samples of that size:

    $ out/rarefy --sd birds.csv
    Compared at a sample of 20 individuals

    Site   Individuals  Observed species  Expected species  Standard deviation
    Marsh           20                 4            4.0000              0.0000
    Wood            70                 5            3.2134              0.7834

This is the spread among samples of your records. It's not a confidence interval for the whole
community, and it's 0 at a site's full size only because there's just one such sample.

If `q(k)` is the chance that a sample misses `k` given individuals, the variance is the sum of
`q(a)(1 − q(a))` over the species' counts, plus twice the sum of `q(a + b) − q(a)q(b)` over all pairs of
species (Heck, van Belle and Simberloff, 1975).

## Curves

`--curve STEP` prints each site's rarefaction curve as CSV, in place of the table:

    $ out/rarefy --curve 25 birds.csv
    site,size,expected
    Marsh,20,4.0000
    Wood,20,3.2134
    Wood,25,3.4551
    Wood,50,4.4077
    Wood,70,5.0000

- A curve ends at its site's total, or at `--size` if that's given. It has a line for each multiple of
  STEP, one for its end, and one for the size that the table would compare at.
- `--sd` adds a last column, `sd`.
- Sites come in the table's order. A name is quoted only if it holds a comma, a quote or a line break.
  Nothing else in it is changed, not even a control character or a leading `=`, so take care with
  records that you don't trust.
- A curve may have up to 10,000 lines. If one would have more, nothing is printed, and the first such
  site is named.

## What a figure promises

An expected figure is the exact formula's result rounded to four places, with a half rounded up. The
one exception is a result that's below halfway by at most 4 × 10⁻¹⁵ for each species observed, which may
be rounded up too.

A standard deviation is rounded to four places too. For a site of up to 5,000 species it's within 0.0001
of the exact value, however large the counts. A richer site's is never more than 0.00005 too low. It may
be too high by 0.00005 plus 2 × 10⁻⁸ for each species observed, which is about 0.02 for a million
species. At any site it's precisely 0.0000 at size 1 and at the full size.

Sites are ranked by the figures shown, so a gap of 0.0001 doesn't always mean that one is richer.

## The records

- The file is CSV in UTF-8, separated by commas, semicolons, tabs or bars. Its first row names the
  columns `site`, `species` and `count`, in any order. Other columns are ignored.
- A count is a whole number in plain digits, and 0 means absent. A blank, or a mark such as `x` or
  `present`, stops the comparison with an explanation.
- Rows for the same species and site add up. Names match whatever their case, extra spaces or
  invisible characters, such as a soft hyphen, a zero-width space or a control character. Accents count,
  so Greek capitals without accents don't match: `ΔΑΣΟΣ` isn't `Δάσος`. Nor do Turkish İ and ı match i
  and I.
- The curly apostrophes U+2018 and U+2019 match `'`, and the hyphens U+2010 and U+2011 and the en dash
  U+2013 match `-`. No other punctuation is matched or ignored, so `Cettis` and `long tailed` are other
  names than `Cetti's` and `long-tailed`.
- A name that has only spaces and invisible characters is blank, and is refused.
- A species that's exactly `NA`, quoted or not, is taken for a missing name, and is refused whatever its
  count. `Na` is a species, and `NA` is a good name for a site.
- Ditto marks that are typed as a bare `"` are refused, since CSV would take all that's between two of
  them for one cell. Spaces or invisible characters beside them make no difference.
- A site may total up to 9,223,372,036,854,775,807 individuals.

Some slips leave a good file with another meaning, and get no warning:
- Under `site,species,count,note`, the row `Wood,wren,1,200` is a count of 1 with the note "200". Write
  counts without commas.
- An unquoted comma in a name can shift cells into a spare column. Under `count,site,species,note`, the
  row `3,Wood, east,wren` is the species "east" at the site "Wood". Put quotes around such a name.
- A cell that opens with a quote, as in `"big`, runs on to the next one, as in `5"`. Any rows between
  them are part of that cell, and aren't counted.
- A site or a species that's written as `ditto`, or as a `"` that a spreadsheet has quoted, is a name
  like any other. So are `Total` and `?`, so delete a spreadsheet's subtotals.

## How long it takes

A million rows usually take a few seconds. Each line of a curve costs as much as that site's line in the
table at that size, and that depends on the site's counts:

- Most sites get their figures from one short table of chances. A line for 2,000 species and 48,000
  individuals then takes about 0.02 ms, or 0.1 ms with `--sd`. So `--curve 100` takes about half a second
  for 40 such sites, and one to three seconds with `--sd`, for even or uneven abundances. A site with a
  thousand different counts takes about a millisecond a line with `--sd`.
- That table is too long if the sample is a tiny share of a site that has counts above about 8,000, or
  above eight times its number of species. Each species is then worked out by itself, and so it is for
  `--sd` at a site with thousands of different counts. That usually takes a few microseconds a species,
  but `--sd` can take from twice to over a hundred times as long.
- The slowest case is a species that a sample holds 35 to 48 of on average, at a huge site. That takes
  up to about a quarter of a millisecond, or half of one with `--sd`. A million of them would take about
  four minutes, or eight.

## What's proved, and what's tested

Proved of reading the records:
- A file is accepted just when all of these hold:
  - It's valid CSV, and no ditto marks are spotted in it.
  - Its header names `site`, `species` and `count` once each.
  - Every other row is empty, or has the header's width, a site, a species other than `NA` and a count
    in plain digits.
  - No site's total is too large.
- One mark of presence in any row's count is enough to refuse the file. If that's the first fault in
  valid CSV, and the row's names are good, the explanation names the species and its site.
- Every row counts once, for its own site and species, and nothing else is counted. The sites are
  those in the file, in that order and as first spelled.

Here a row is what CSV takes for one. Lines that fall between two stray quotes are part of a cell, so no
proof says that they're counted, that a mark of presence in them is refused, or that their site is shown
or named. Choosing the separator, spotting ditto marks, trimming spaces, and deciding which names match
or are blank are only tested.

Proved of leaving sites out, for a minimum of any size:
- The sites that remain are just those whose total is at least the minimum, in the same order and with
  their names and counts untouched. Without `--min-total`, they all remain.
- Each site either remains or is left out, and never both. The table or the curves are worked out from
  the remaining sites alone, so in what follows, "site" means one of those.
- Before any results are printed, each site that was left out gets one message on standard error, in
  order, with its name and total. None is written if anything is refused.
- The minimum is refused just when there are sites and all are below it. The message names the first of
  the largest, and gives its total.

Proved of the comparison, for any counts:
- Every site is compared at one size: the one requested, or else the smallest total. The comparison
  is refused just when there are no sites, one is empty, or the request is above a site's total. The
  message names an empty site if there is one, and otherwise a site with the smallest total.
- A site's figure is less than 0.00005 below the exact formula's result, so a half is never rounded
  down. It's at most 0.00005 above it, plus 4 × 10⁻¹⁵ per observed species.
- At a site's full size, its figure is precisely its observed species count, and it's never more.
- Adding up counts and working out results never overflows.

Proved of a standard deviation, for any counts:
- For a site of up to 5,000 species, it's within 0.0001 of the formula's result. At any site it's less
  than 0.00005 too low, and at most 0.00005 too high, plus 2 × 10⁻⁸ per observed species.
- It's 0 at size 1 and at the site's full size, and working it out never overflows.
- It's given just when it's asked for, and changes no expected figure.

Proved of working out the curves:
- Every site has a curve. Its sizes are just the multiples of the step up to its end, the end, and the
  size that the table compares at. They rise, none appears twice, and none is above the site's total.
- The figures at each size are those that the table would give that site at that size.
- Whatever would stop the table stops the curves, with the same message. Otherwise they're refused just
  when one would have more than 10,000 lines, and the message names the first such site.

Printing the curves is only tested: that they come in the table's order, that each size gets a line with
the right name and figures, the header, and the quoting of names.

Proved of the table and the command:
- In the table, every site has one line, with its own name, total, observed species and figures. The
  highest expected figure comes first, and sites where it's equal keep their order. The title gives the
  size compared.
- Once the command line is accepted and the input is read as UTF-8, all of that input is used, with the
  options that were given. The exit code is then 0 just when the results were written.
- The results are printed once, and nothing else but the help goes to standard output. They're held
  back if standard error can't take the names of the sites that were left out.
- If the header, a row, the minimum, the comparison or a curve is refused, no results are printed, and
  the exit code is 1.

The proofs trust Stet's compiler and what its libraries claim, such as how CSV splits into cells. They
say nothing about a run that stops inside a library or runs out of memory or stack.

These are only tested too:
- Turning the command line into options and a file, and opening that file.
- That deleting a site's rows from the file leaves the others exactly as they were read before.
- Putting a left-out site's message on one line, with control characters escaped.
- Writing a figure as digits, and laying the cells out in columns.
- That the variance's formula gives the spread over all samples.
- The rest of each refusal: its wording, its line number, and that it reaches standard error. So too
  which of several faults is reported, and which site is named if several share the smallest total.

The tests also check the whole command against a model on generated records, and check results against
exact fractions, against every possible sample from small sites, and against an independent model on a
million rows and on the standard deviations of sites with up to 20,000 species.
