# Reviews

## 2027-01-06, at cfc3923

One small bug, in reading ditto marks. I found nothing wrong in the figures, the curves or `--min-total`.

### What I tried
- 4,000 random files against a model of my own in exact fractions, with every separator, awkward names,
  counts up to 10¹⁷, and mixes of `--size`, `--min-total`, `--curve` and `--sd`. Every figure, order,
  left-out line and site named in a refusal agreed.
- The edges: a minimum at and beside a total, the largest total, curves of 10,000 and 10,001 lines, and
  badly written options.
- Odd files: a byte-order mark, other encodings and line ends, cut short, joined to itself, and the
  program's own output. Two bare ditto marks in every pair of cells of three rows, in every order of
  four columns, were all refused.
- A link, a slow pipe, and closed or full standard streams.
- A million sites, and a million species: 1 to 9 s, and at most 640 MB. `--sd` took up to 13 times as
  long as a run without it, where README.md says two to six.

### Bug: a tab or a no-break space after a ditto mark hides rows, with no warning

    printf 'site,species,count,note\nWood,wren,10,rain\nWood,jay,2,"\t\nWood,owl,x,"\n' | tmp/main

- **Right answer:** a refusal at line 3, with exit code 1. README.md says that ditto marks typed as a
  bare `"` are refused, and rule 5 says that the owl, which has no count, is never left out. The file is
  refused if the tab is a plain space or isn't there, and it looks the same in an editor. Around a name
  or a count, the program takes a tab or a no-break space for a space.
- **What it did:** exit code 0, nothing on standard error, and `Wood  12  2  2.0000`. The owl's row is
  lost. A no-break space or a zero-width space in place of the tab does the same.

A whole site can be lost in this way, against rules 6 and 10. Here Heath is neither shown nor named, and
Marsh, which has 2 individuals, is shown with Heath's 30:

    printf 'site,species,count\nWood,wren,10\nMarsh,"\302\240,2\nHeath,",30\n' | tmp/main --min-total 5

It takes a file that was typed or pasted by hand, so it should be rare. It's close to the first gap below,
but in these files each quote stands alone in its cell.

### For the owner to decide
Each of these exits with 0 and no warning. README.md names the first five.
1. **Should a quoted cell that holds what look like whole rows be refused?** With a ditto mark as the note
   in `Wood,jay,2,"`, and then `Marsh,eel,x,about 5"`, Marsh and its mark of presence vanish. So they do if
   the first note is `"big` or `" but dry`.
2. **Should a count that may have been split at a comma be refused?** Under `site,species,count,note`, the
   row `Wood,wren,1,200` counts 1. `--min-total 10` then leaves out a wood of 1,205 as "6 individuals".
3. **Should a name that's only a ditto be refused?** `ditto`, a `"` that a spreadsheet has quoted, and a
   curly `”` each become a site of their own, which takes those rows from the real one.
4. **Should names in a curve be made safe?** A site called `=1+1` is printed as a spreadsheet's formula,
   and an escape sequence in a name reaches the terminal. The table does replace the escape.
5. **Should Turkish names match whatever their case?** `Işık` and `IŞIK` are two sites.
6. **Should straight and curly apostrophes match?** `Cetti's warbler` and `Cetti’s warbler` count as two
   species, which raises the site's figure. The output never lists species, so it's easy to miss.

## 2027-01-06, a second look, at 16cd2ca

Two bugs: slow curves for rich sites, and a small one in matching names. I found no wrong figure for
records that were read rightly. The ditto bug above is still there, and a tab *before* the second mark
hides rows too.

### What I tried
- Curves for surveys of a realistic shape: 50 forest plots, 20 moth traps, and 40 DNA samples of about
  2,000 species each. All 39,000 lines of two such DNA files agreed with a model of my own. The ticket's
  twenty sites with `--curve 200 --sd` took 1 to 2 s of the ten that it allows.
- 400 sites against 120-digit arithmetic, with totals up to the limit, species on both sides of the
  cut-off at a mean of 48, and samples of nearly the whole site. Also five sites of a million species.
  Every figure and standard deviation was within 0.00005.
- Every character of Unicode 14 in a name, against its other cases and composed forms. Only Turkish ı
  failed to match, and no two different letters were merged.
- The line number in 3,000 refusals, after mixed line ends, empty rows and notes of several lines.
- Signals while reading, working and writing, a terminal, a socket, named and non-blocking pipes, a slow
  reader of 50,000 left-out lines, and a file-size limit. No run gave part of its results with exit code 0.
- Odd file names, site names of 3 MB in messages, and ten million rows (4.5 GB) through a pipe, in 8 s.

### Bug 1: curves with `--sd` take five minutes for 40 rich sites

    awk 'BEGIN { print "site,species,count"; for (s = 0; s < 40; s++) for (k = 1; k <= 2000; k++)
      print "S" s ",sp" k "," int((6000 + s) / k) }' > dna.csv
    tmp/main --curve 100 --sd dna.csv

That's 40 sites with 2,000 species and about 48,000 individuals each, which is an ordinary DNA survey.

- **Right answer:** the same 19,376 lines of figures, in seconds. A plain C model on one core worked them
  all out in 1.7 s, and agreed with each to within its rounding. It uses floating point, and isn't meant
  for huge totals.
- **What it did:** a release build printed nothing for 297 s, and then the right figures. It took 27 s
  without `--sd`. A file of that size with random, log-normal abundances took 244 s from `stet build`.

README.md's "about a millisecond for 200 species" for each line is roughly true, and the ticket's own
target is met. I count it because it's minutes where seconds would do, on records that a user could have.

### Bug 2: an invisible control character in a name adds a species, with no warning

    printf 'site,species,count\nWood,wren,5\nWood,wren\177,1\n' | tmp/main

- **Right answer:** `Wood  6  1  1.0000`, as it gives with a zero-width space in that place, or else a
  refusal. README.md says that names match whatever their "invisible characters", and gives only Turkish
  letters as an exception. The two names look the same when the file is printed in a terminal.
- **What it did:** exit code 0, nothing on standard error, and `Wood  6  2  2.0000`. NUL, U+0002, U+009D
  and every other control character that isn't a space do the same. The output never lists species, so
  nothing shows it. In a site's name it makes a second site, which the table does show, as `Wood�`.

It takes pasted text or a padded export, so it should be rare. A test in src/records.tests keeps these
characters in a name, so the owner may prefer that README.md names them as an exception.

### For the owner to decide
These go on from the six above. Each exits with 0 and no warning, and README.md names none of them.

7. **Should a spreadsheet's subtotal or a missing name be refused?** After `Wood,wren,5` and `Wood,jay,1`,
   the row `Wood,Total,6` gives 12 individuals of 3 species. `NA`, which R writes for a missing value, and
   `?` each count as a species, and `NA` as a site, though a blank name is refused.
8. **Should a name that may have been split at a comma be refused?** This is like 2. Under
   `count,site,species,note`, the rows `3,Wood, east,wren`, `4,Wood, east,jay` and `2,Wood, west,owl` make
   one site, Wood, with the two species "east" and "west".
9. **Should Greek names match in capitals?** Greek drops its accents there, so `Δάσος` and `ΔΑΣΟΣ` are two
   sites.
