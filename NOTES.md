# Notes

## Open questions
- Should `NA` with an invisible character in it or beside it be refused too? The ticket says "exactly
  `NA`", and allows only spaces around it, so today that's a species, as `Na` is.

## Rules that must always hold
1. A site's result is the sum of its species' hypergeometric chances of turning up, however large
   the counts are.
2. A site sampled at its full size gets precisely its observed species count, and no site ever gets
   more.
3. Every site that remains is compared at the same size, which is the smallest of their totals unless
   I ask for less. A site remains unless its total is below `--min-total`.
4. If I ask for more than the smallest remaining site holds, I'm refused and told which site that is.
5. A species that's marked present without a count stops the comparison. It's never guessed at or
   left out.
6. Every individual in my records counts once, for its own site and species.
7. An expected figure on a curve is exactly the one that the table would give that site at that size,
   and no curve goes past its site's total.
8. A standard deviation is that of the species in all samples of that size, to within 0.0001 for a
   site of up to 5,000 species. It's precisely 0.0000 at size 1 and at the site's full size.
9. The sites that remain get exactly the table or the curves that they'd get if I had deleted the
   others' rows by hand.
10. Whenever I get results, each site in my records is either in them or named as left out, and never
    both.
11. Two bare ditto marks never hide a row, whatever invisible characters stand beside them.
12. Respelling a name in any of the ways that match never changes a figure.

## Other rules
- Without `--min-total`, a site where nothing was counted stops the comparison, and is named.
- Sites are listed richest first. Those that show the same result keep the order of the records.
- If several sites share the smallest total, a refusal names the first.
- A site is shown as it was first spelled.
- The separator is one that gives the header the most of its three columns, whatever the other rows
  hold.
- Only the first fault in the records is reported.
- A count with no digit from 0 to 9, even `NA`, `-` or `１２`, is taken for a mark of presence. It
  stops the comparison even if another row counts that species at that site.
- A row with more or fewer cells than the header is refused. Empty rows are skipped.
- A quoted cell is taken for two ditto marks if it has the separator at one end, and the separator or
  a line break at the other, as `","` does. Other spaces and invisible characters at its ends are
  passed over. Any other quoted cell may run over several lines.
- A size below 1 is a wrong command line.
- A fault in the records or the size is reported before a curve that's too long.
- Beside a ditto mark, or in a name in a curve, a line break means a line feed or a carriage return.
- A fault in a row, such as a mark of presence, stops the comparison even if its site's other rows add
  up to less than `--min-total`, since that site's total isn't known.
- Records with no sites are refused in the same way with or without `--min-total`.
- The sites that are left out are named before the results are printed. If standard error can't take
  those lines, no results are printed, and the exit code is 3.
