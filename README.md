# rarefy

A survey site where more animals were counted tends to show more species, just because of the extra
effort. rarefy corrects for that by working out how many species to expect in a random sample of the same
size from each site. This is called rarefaction.

## Comparing sites

Build the program with `stet release -o out/rarefy`, and save these records as birds.csv:

    site,species,count
    Wood,wren,40
    Wood,robin,25
    Wood,jay,3
    Wood,owl,1
    Wood,treecreeper,1
    Marsh,coot,8
    Marsh,heron,5
    Marsh,wren,4
    Marsh,snipe,3

The wood shows more species, but the marsh is richer for the same effort:

    $ out/rarefy birds.csv
    Compared at a sample of 20 individuals

    Site   Individuals  Observed species  Expected species
    Marsh           20                 4            4.0000
    Wood            70                 5            3.2134

A species with `k` of a site's `N` individuals turns up in a sample of `n` with the chance
`1 − C(N − k, n) / C(N, n)`, and the site's figure is the sum of those chances. The richest site comes
first, and sites that show the same figure keep the order of the records.

With no file, or `-`, the program reads standard input. It exits with 1 if it refuses the records or what
you asked of them, and with 2 for a wrong command line or a file that can't be read. It exits with 3 if
it couldn't write the results, or held them back because it couldn't name the sites that were left out.

## Options

A SIZE, N or STEP that isn't a whole number of at least 1 is a wrong command line.

**`--size SIZE`**, or `-n SIZE`, compares the sites at a smaller size than the default, which is the
smallest site's total. A larger size is refused, and that site is named.

**`--min-total N`** leaves out each site that has fewer than N individuals, so that one tiny site doesn't
set the size for all. Without it, a site where nothing was counted stops the comparison, and is named.

    $ out/rarefy --min-total 25 birds.csv
    rarefy: left out site "Marsh" (20 individuals)
    Compared at a sample of 70 individuals

    Site  Individuals  Observed species  Expected species
    Wood           70                 5            5.0000

The other sites get the results that they'd get if you deleted those rows, though a fault in any row still
stops the comparison. When there are results, the sites that were left out are first named on standard
error, in the order of the records. If no site would remain, the largest is named in a refusal.

**`--sd`** adds the standard deviation of the number of species, over all samples of that size (Heck, van
Belle and Simberloff, 1975). It's the spread among samples of your records, and not a confidence interval
for the whole community. It's 0 at a site's full size only because there's just one such sample.

**`--curve STEP`** prints each site's rarefaction curve as CSV in place of the table, in the same order:

    $ out/rarefy --curve 25 --sd birds.csv
    site,size,expected,sd
    Marsh,20,4.0000,0.0000
    Wood,20,3.2134,0.7834
    Wood,25,3.4551,0.7924
    Wood,50,4.4077,0.6481
    Wood,70,5.0000,0.0000

A curve ends at its site's total, or at `--size` if that's given. It has a line for each multiple of STEP,
for its end, and for the size that the table would compare at. If a curve would have more than 10,000
lines, nothing is printed, and the first such site is named. A name is quoted only if it holds a comma, a
quote or a line break. Nothing else in it is changed, not even a control character or a leading `=`, so
take care with records that you don't trust.

## The records

- The file is CSV in UTF-8, separated by commas, semicolons, tabs or bars. Its first row names the columns
  `site`, `species` and `count`, in any order, and other columns are ignored. Empty rows are skipped, and
  a row with more or fewer cells than the header is refused.
- A count is a whole number in plain digits, and 0 means absent. A blank, or a mark such as `x` or
  `present`, stops the comparison. A site may total up to 9,223,372,036,854,775,807 individuals.
- Rows for the same species and site add up, and a site is shown as it was first spelled. Names match
  whatever their case, extra spaces or invisible characters, such as a soft hyphen or a control character.
  Accents count, so `ΔΑΣΟΣ` isn't `Δάσος`, and Turkish İ and ı don't match i and I.
- The curly apostrophes U+2018 and U+2019 match `'`, and U+2010, U+2011 and the en dash U+2013 match `-`.
  No other punctuation is matched or ignored, so `Cettis` isn't `Cetti's`.
- A name that has only spaces and invisible characters is refused. So is a species that's exactly `NA`,
  quoted or not, whatever its count. `Na` is a species, and `NA` is a good name for a site.
- Ditto marks that are typed as a bare `"` are refused, even beside spaces or invisible characters.

These slips leave a good file with another meaning, and get no warning:
- An unquoted comma can shift cells into a spare column. Under `site,species,count,note`, the row
  `Wood,wren,1,200` is a count of 1. Write counts without commas, and quote a name that has one.
- A cell that opens with a quote, as in `"big`, runs on to the next quote, as in `5"`. Any rows between
  them are part of that cell, so they aren't counted or checked.
- `ditto`, a `"` that a spreadsheet has quoted, `?` and `Total` are names like any other, so delete a
  spreadsheet's subtotals.

## How accurate the figures are

- An expected figure is the formula's exact result rounded to four places, with a half rounded up. A
  result that's below halfway by at most 4 × 10⁻¹⁵ for each species observed may be rounded up too. Sites
  are ranked by these figures, so a gap of 0.0001 doesn't always mean that one is richer.
- A standard deviation is within 0.0001 of its formula's exact result, for a site of up to 5,000 species.
  At any site it's less than 0.00005 too low. It's too high by at most 0.00005 plus 2 × 10⁻⁸ for each
  species observed, which is about 0.02 for a million species.

## Which records are slow

A million rows usually take a few seconds. Each line of a curve costs as much as a site's line in the
table. For 40 sites of 2,000 species and 48,000 individuals, `--curve 100` takes about half a second, or
one to three seconds with `--sd`. These records take longer:

- A tiny sample is slow if the site has counts above about 8,000, or above eight times its number of
  species. It takes a few microseconds a species, and from twice to over a hundred times that with `--sd`.
  For 2,000 species, 49 million individuals and sizes up to 4,800, that's about 0.15 s a line with `--sd`.
- With `--sd`, a site that has a thousand different counts takes about a millisecond a line, and one that
  has 5,000 takes about 40 ms.
- The slowest is a huge site whose species each turn up 35 to 48 times in an average sample. A million
  such species would take about four minutes, or eight with `--sd`.

## What's proved

These hold for any records and any counts. The proofs trust Stet's compiler and its libraries, and say
nothing about a run that stops inside a library or runs out of memory or stack.

- **Reading.** A file is accepted just when it passes these checks. It's valid CSV, no ditto marks are
  spotted, and its header names each of the three columns once. Every other row is empty, or has the
  header's width, a site, a species other than `NA` and a count in digits. No site's total is too large.
- **Counting.** Every row counts once, for its own site and species, and one mark of presence is enough to
  refuse the file. A row here is what CSV takes for one, and not a line between two stray quotes.
- **Leaving sites out.** Just the sites that reach the minimum remain, in order and untouched. Each of the
  others is named once, with its total, before any results are printed. The minimum is refused just when
  there are sites and none reaches it.
- **The size.** The remaining sites are all compared at the size requested, or else at their smallest
  total. That's refused just when there are none, one is empty or the request is above a total, and the
  message names an empty site or else a smallest one.
- **The figures.** They're as accurate as stated above, and working them out never overflows. A site's
  figure is never above its observed species count, and is precisely that at its full size. A standard
  deviation is 0 there and at size 1, and asking for it changes no expected figure.
- **The table.** Every remaining site has one line, with its own name and figures, in the order given above.
- **The curves.** Each remaining site's curve is worked out at just the sizes given above, with the
  figures that the table would give. The curves are refused just when the table is, or one is too long.
- **The command.** Once the command line is accepted and the input is read as UTF-8, all of it is used,
  with the options given, and the exit code is 0 just when the results were written. If the records, the
  minimum, the size or a curve is refused, no results are printed and the exit code is 1.

## What's only tested

- **The command.** Reading the command line and opening the file are only tested.
- **Reading.** The proofs take on trust how the separator is chosen, how ditto marks are spotted, how
  spaces are trimmed, and which names match or are blank. They don't say that deleting a site's rows
  leaves the others to be read as before.
- **The figures.** It's only tested that the standard deviation's formula gives the spread over all samples.
- **Printing.** Writing figures as digits and laying out the columns are only tested, and so is printing
  the curves, including their order and the quoting of names.
- **Messages.** No proof covers a refusal's full wording, its line number or that it reaches standard
  error. Nor does one say which of several faults or smallest sites is named, or that a left-out site's
  message is one line with its control characters escaped.

The tests also compare the whole command with independent models, on generated records and on a million
rows. They check the figures against exact fractions, and against every possible sample from small sites.
To run the proofs and the tests, use `stet prove --thorough` and `stet test --thorough --scripts`.
