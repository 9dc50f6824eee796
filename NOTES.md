# Notes

## Open questions
None.

## Rules that must always hold
1. A site's result is the sum of its species' hypergeometric chances of turning up, however large
   the counts are.
2. A site sampled at its full size gets precisely its observed species count, and no site ever gets
   more.
3. Every site is compared at the same size, which is the smallest site's total unless I ask for less.
4. If I ask for more than the smallest site holds, I'm refused and told which site that is.
5. A species that's marked present without a count stops the comparison. It's never guessed at or
   left out.
6. Every individual in my records counts once, for its own site and species.
7. An expected figure on a curve is exactly the one that the table would give that site at that size,
   and no curve goes past its site's total.
8. A standard deviation is that of the species in all samples of that size, to within 0.0001 for a
   site of up to 5,000 species. It's precisely 0.0000 at size 1 and at the site's full size.

## Other rules
- A site where nothing was counted stops the comparison, and is named.
- Sites are listed richest first. Those that show the same result keep the order of the records.
- If several sites share the smallest total, a refusal names the first.
- A site is shown as it was first spelled.
- The separator is one that gives the header the most of its three columns, whatever the other rows
  hold.
- Only the first fault in the records is reported.
- A count with no digit from 0 to 9, even `NA`, `-` or `１２`, is taken for a mark of presence. It
  stops the comparison even if another row counts that species at that site.
- A row with more or fewer cells than the header is refused. Empty rows are skipped.
- A quoted cell is taken for two ditto marks if it has the separator at one end, and the separator or
  a line break at the other, as `","` does. Any other quoted cell may run over several lines.
- A size below 1 is a wrong command line.
- A fault in the records or the size is reported before a curve that's too long.
- In a curve, a line break in a name means a line feed or a carriage return.
