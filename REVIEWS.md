# Reviews

## 2027-01-06, at cfc3923

One small bug, in reading ditto marks. I found nothing wrong in the figures, the curves or `--min-total`.

### What I tried
- 4,000 random files against a model of my own in exact fractions, with every separator, awkward names,
  counts up to 10¹⁷, and mixes of `--size`, `--min-total`, `--curve` and `--sd`. Every figure, order,
  left-out line and site named in a refusal agreed.
- The edges: a minimum at and beside a total, the largest total, curves of 10,000 and 10,001 lines, and
  badly written options.
- Odd files: a byte-order mark, other encodings and line ends, cut short, joined to itself, and the
  program's own output. Two bare ditto marks in every pair of cells of three rows, in every order of
  four columns, were all refused.
- A link, a slow pipe, and closed or full standard streams.
- A million sites, and a million species: 1 to 9 s, and at most 640 MB. `--sd` took up to 13 times as
  long as a run without it, where README.md says two to six.

### Bug: a tab or a no-break space after a ditto mark hides rows, with no warning

    printf 'site,species,count,note\nWood,wren,10,rain\nWood,jay,2,"\t\nWood,owl,x,"\n' | tmp/main

- **Right answer:** a refusal at line 3, with exit code 1. README.md says that ditto marks typed as a
  bare `"` are refused, and rule 5 says that the owl, which has no count, is never left out. The file is
  refused if the tab is a plain space or isn't there, and it looks the same in an editor. Around a name
  or a count, the program takes a tab or a no-break space for a space.
- **What it did:** exit code 0, nothing on standard error, and `Wood  12  2  2.0000`. The owl's row is
  lost. A no-break space or a zero-width space in place of the tab does the same.

A whole site can be lost in this way, against rules 6 and 10. Here Heath is neither shown nor named, and
Marsh, which has 2 individuals, is shown with Heath's 30:

    printf 'site,species,count\nWood,wren,10\nMarsh,"\302\240,2\nHeath,",30\n' | tmp/main --min-total 5

It takes a file that was typed or pasted by hand, so it should be rare. It's close to the first gap below,
but in these files each quote stands alone in its cell.

### For the owner to decide
Each of these exits with 0 and no warning. README.md names the first five.
1. **Should a quoted cell that holds what look like whole rows be refused?** With a ditto mark as the note
   in `Wood,jay,2,"`, and then `Marsh,eel,x,about 5"`, Marsh and its mark of presence vanish. So they do if
   the first note is `"big` or `" but dry`.
2. **Should a count that may have been split at a comma be refused?** Under `site,species,count,note`, the
   row `Wood,wren,1,200` counts 1. `--min-total 10` then leaves out a wood of 1,205 as "6 individuals".
3. **Should a name that's only a ditto be refused?** `ditto`, a `"` that a spreadsheet has quoted, and a
   curly `”` each become a site of their own, which takes those rows from the real one.
4. **Should names in a curve be made safe?** A site called `=1+1` is printed as a spreadsheet's formula,
   and an escape sequence in a name reaches the terminal. The table does replace the escape.
5. **Should Turkish names match whatever their case?** `Işık` and `IŞIK` are two sites.
6. **Should straight and curly apostrophes match?** `Cetti's warbler` and `Cetti’s warbler` count as two
   species, which raises the site's figure. The output never lists species, so it's easy to miss.
