# Notes

## Open questions
- **Should a site where nothing was counted stop the comparison?** It would make the default size 0,
  and every site would score 0. For now the comparison is refused, with that site named.
- **Are two rows for the same species and site two visits, or a mistake?** For now they're added up.
- **Should a row be refused if it's good CSV, but may be a slip?** For now it's read as CSV says, with
  no warning. README.md lists the cases. Refusing the first would also refuse a true count of 1 beside
  an elevation of 200, and refusing the second would rule out notes of several lines.
- **Should Turkish names match across capitals?** For now `IŞIK` and `Işık` are two names, as are
  `İPEK` and `ipek`. Matching them would also merge different words, such as `kır` and `kir`.

## Rules that must always hold
1. A site's result is the sum of its species' hypergeometric chances of turning up, however large
   the counts are.
2. A site sampled at its full size gets precisely its observed species count, and no site ever gets
   more.
3. Every site is compared at the same size, which is the smallest site's total unless I ask for less.
4. If I ask for more than the smallest site holds, I'm refused and told which site that is.
5. A species that's marked present without a count stops the comparison. It's never guessed at or
   left out.
6. Every individual in my records counts once, for its own site and species.

## Other rules
- Sites are listed richest first. Those that show the same result keep the order of the records.
- If several sites share the smallest total, a refusal names the first.
- A site is shown as it was first spelled.
- The separator is one that gives the header the most of its three columns, whatever the other rows
  hold.
- Only the first fault in the records is reported.
- A count with no digit from 0 to 9, even `NA`, `-` or `１２`, is taken for a mark of presence. It
  stops the comparison even if another row counts that species at that site.
- A row with more or fewer cells than the header is refused. Empty rows are skipped.
- A quoted cell is taken for two ditto marks if it has the separator at one end, and the separator or
  a line break at the other, as `","` does. Any other quoted cell may run over several lines.
- A size below 1 is a wrong command line.
