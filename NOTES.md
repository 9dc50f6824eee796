# Notes

## Rules that must always hold
1. A site's result is the sum of its species' hypergeometric chances of turning up, however large
   the counts are. It's precisely the observed species count at the site's full size, and never more.
2. Every site that remains is compared at the same size, which is the smallest of their totals unless
   I ask for less. If I ask for more, I'm refused and told which site is the smallest.
3. A site remains unless its total is below `--min-total`. Those that remain get exactly the table or
   the curves that they'd get if I had deleted the others' rows by hand. Whenever I get results, each
   site in my records is either in them or named as left out, and never both.
4. A species that's marked present without a count stops the comparison. It's never guessed at or
   left out.
5. Every individual in my records counts once, for its own site and species. So two bare ditto marks
   never hide a row, whatever invisible characters stand beside them, and respelling a name in any of
   the ways that match never changes a figure.
6. An expected figure on a curve is exactly the one that the table would give that site at that size,
   and no curve goes past its site's total.
7. A standard deviation is that of the species in all samples of that size, to within 0.0001 for a
   site of up to 5,000 species. It's precisely 0.0000 at size 1 and at the site's full size.

## Other rules
- The separator is one that gives the header the most of its three columns, whatever the other rows
  hold.
- `NA` with an invisible character in it or beside it is a species.
- A count with no digit from 0 to 9, even `NA`, `-` or `１２`, is taken for a mark of presence. It
  stops the comparison even if another row counts that species at that site.
- A quoted cell is taken for two ditto marks if it has the separator at one end, and the separator or
  a line break at the other, as `","` does. Other spaces and invisible characters at its ends are
  passed over. Any other quoted cell may run over several lines.
- Beside a ditto mark, or in a name in a curve, a line break means a line feed or a carriage return.
- Only the first fault is reported, and one in the records or the size comes before a curve that's too
  long. If several sites share the smallest or the largest total, a refusal names the first.
