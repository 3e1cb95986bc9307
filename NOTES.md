# Notes

## Open questions
None.

## Rules that must always hold
1. Every total matches, to the cent, what I'd get by working through the households one at a time.
2. The provisions' contributions add up exactly to the overall cost.
3. If the two sets of rules are the same, nobody wins and nobody loses.
4. Each household is counted in exactly one tenth, and the rules never move it to another.
5. A weak result is never shown without a mark. That is one that rests on very few sample
   households, one whose effective sample is too small, or a revenue that one sample household would
   change by more than half.
6. My files are read exactly, or the run stops and says where the mistake is. Each line of
   households is one row, no row or rule is quietly skipped, and no number is rounded as it's read.
7. A household gets exactly the one line of each provision that covers it, or none, so a provision
   never changes the tax of a household that it covers in neither file.
8. `--millions` never changes who wins or loses, or which figures are marked.
9. Nothing is scored from a reading during which the file was seen to change.

## Other rules

### Reading the files
- A line of households ends at LF or CR LF. A lone CR is a mistake, unless it's in a quoted cell.
- A rules file is refused if it has any line break but LF or CR LF, such as a form feed or U+2028.
- Spaces around a quoted status go inside its quotes. Outside them, they're a mistake in any cell.
- A row with a weight of zero has to be valid, status and all. It's left out, and the report counts
  it. A sample with no weight at all is refused.
- Zero is read as zero whatever its sign or exponent, as in `-0e999999999`.
- The number after `with` is plain digits, so `2.0` is refused.
- A mistake in a file that changed meanwhile isn't reported, unless the second reading finds it too.

### Scoring
- There is one income and one schedule of brackets for each household, and nobody changes their
  behavior.
- A negative income ranks below zero, and is taxed as zero.
- A winner or loser is a household whose tax changes by a cent or more.
- A tenth is a tenth of the weighted households, ranked by income before tax, with no adjustment for
  household size. Households with one income go together to the tenth that holds the middle of their
  weight, or the higher tenth if that's on a boundary. So a tenth can hold more or less than 10%,
  and may be empty.
- Provisions that are repealed are introduced last.
- Terms are compared by their numbers, and not by what they pay. So adding `with 1+ children` to a
  credit per child is a change, though it costs nothing.
- For the warning about brackets, the one with the higher rate counts as the upper of two at one
  threshold. Two with the same threshold and rate are in no order, and contradict neither file.

### Marks
- For `!`, leaving out a household takes away just its own amount, and moves nobody to another
  tenth. A revenue of zero gets `!` if any household in it has a weighted tax or refund.
- A cost also gets `*` when its winners or its losers are too few and come to more than half of it.
- A cost, gain or loss with no other mark gets `*` when more than half of it comes from the too few
  winners or losers of one provision, of one tenth, or of one provision in one tenth. Another
  provision may take that back, so each counts for no more than the figure's largest household.
- A provision or a proposal that reaches nobody in the sample gets `*`. A tenth with no winners or
  losers gets it only if the tenth's own sample is too small.
- An effective sample is worked out from weighted taxes that have been rounded to a cent. One that's
  exactly on a half rounds up.

### Showing figures
- Counts of real households are rounded for display, so they may not add up.
- With `--millions`, the exact cost decides between "costs" and "raises", even if it shows as
  `$0.0m`.
