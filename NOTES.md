# Notes

## Open questions
None.

## Rules that must always hold
1. Every total matches, to the cent, what I'd get by working through the households one at a time.
2. The provisions' contributions add up exactly to the overall cost.
3. If the two sets of rules are the same, nobody wins and nobody loses.
4. Each household is counted in exactly one tenth, and the rules never move it to another.
5. A result that rests on very few sample households, or whose effective sample is too small, is
   never shown without a flag.
6. A mistake in my files stops the run and says where it is. No row or rule is quietly skipped.
7. A number is read exactly, or refused.
8. A household gets exactly the one line of each provision that covers it, or none.
9. A provision never changes the tax of a household that it covers in neither file.
10. `--millions` never changes who wins or loses, or which figures are marked.
11. Nothing is scored from a reading during which the file was seen to change.
12. Each line of households is one row, or the run stops and names the line.
13. A revenue that one sample household would change by more than half is never unmarked.

## Other rules
- There is one income and one schedule of brackets for each household, and nobody changes their
  behavior.
- A tenth is a tenth of the weighted households, ranked by income before tax, with no adjustment for
  household size. A sample household is never split, so a tenth can hold more or less than 10%.
- The provisions are the named brackets, allowances and credits that differ between the two sets of
  rules. They're introduced in the order of their first lines in the proposal, with repeals last.
- Terms are compared by their numbers, and not by what they pay. So adding `with 1+ children` to a
  credit per child is a change, though it costs nothing.
- A `for` that lists all five statuses still needs the `filing` column, and a row with a weight of
  zero still needs a valid status.
- Spaces around a quoted status go inside its quotes. Outside them, they're a mistake in any cell.
- A line of households ends at LF or CR LF. A lone CR is a mistake, unless it's in a quoted cell.
- The number after `with` is plain digits, so `2.0` is refused.
- A winner or loser is a household whose tax changes by a cent or more.
- Households with one income go to the tenth that holds the middle of their weight, or the higher
  tenth if that's on a boundary. A tenth may be empty.
- A negative income ranks below zero, and is taxed as zero.
- A row with a weight of zero is left out, and the report counts it. A sample with no weight at all
  is refused.
- The rules files are watched for changes just as the household file is. A file that's touched, or
  replaced under its name, has changed. A mistake in a file that changed meanwhile isn't reported,
  unless the second reading finds it too.
- Zero is read as zero whatever its sign or exponent, as in `-0e999999999`.
- Counts of real households are rounded for display, so they may not add up.
- With `--millions`, each figure is rounded once, from its exact cents, so that it can be quoted
  alone. No contribution is moved to make them add up, and only the provisions have a `Rounding`
  row, so the tenths may not add up to their All row. The exact cost decides between "costs" and
  "raises", even if it shows as `$0.0m`.
- One file can't give a household two brackets at the same threshold. If a partly introduced
  proposal does, the higher rate applies.
- For the warning about brackets, the one with the higher rate counts as the upper of two at one
  threshold. Two with the same threshold and rate are in no order, and contradict neither file.
- For `!`, leaving out a household takes away just its own amount, and moves nobody to another
  tenth. A revenue of zero gets `!` if any household in it has a weighted tax or refund.
- A cost also gets `*` when its winners or its losers are too few and come to more than half of it.
- A cost, gain or loss with no other mark gets `*` when more than half of it comes from the too few
  winners or losers of one provision, of one tenth, or of one provision in one tenth. Another
  provision may take that back, so each counts for no more than the figure's largest household.
- A provision or a proposal that reaches nobody in the sample gets `*`. A tenth with no winners or
  losers gets it only if the tenth's own sample is too small.
- An effective sample is worked out from weighted taxes that have been rounded to a cent. One that's
  exactly on a half rounds up.
- A rules file is refused if it has any line break but LF or CR LF, such as a form feed or U+2028.
