# Notes

## Open questions
SPEC.md is a short brief. These were decided without the owner.

- **What does the tax look like?** There is one income and one schedule of brackets for each
  household. Allowances and credits are paid for each household, adult or child, and may phase out.
  There are no filing statuses or phase-ins, and nobody changes their behavior.
- **What is a tenth?** A tenth of the weighted households, ranked by income before tax, with no
  adjustment for household size. A sample household is never split, and equal incomes stay
  together, so a tenth can hold more or less than 10%.
- **What is a provision, and in what order are they introduced?** Each named bracket, allowance or
  credit that differs between the two sets of rules, in the proposal's order, with repeals last.
  Another order gives other contributions, and the same total.
- **How few is very few?** Fewer than 30 sample households, which an option changes. A cost, gain or
  loss is also flagged when one sample household could change it by more than half.
- **Should the marks catch more?** They fall short of rule 5 in the cases below. The alternative is
  to keep each figure's largest households, or its effective sample size. That would take time in
  the lanes, and a choice of how concentrated is too concentrated.
  - A few large households among many small ones, in one provision and tenth. If 3 of a bracket's
    102 losers pay 99% of it, a third each, it has no mark.
  - Several provisions that each reach too few, and only together make up over half of a total.
  - Revenue, which is flagged only by the size of its tenth's sample. If just 3 households of 1,003
    pay any tax, the revenue has no mark.
  - A count, a share or an average that one heavily weighted household decides. An average just
    takes its cost's mark.
- **Should `.5` and `1e+05` be read as numbers?** Some statistics programs write them. They're
  refused, since a number has to be plain digits, with at least one before any point.
- **Should an empty rules file be refused?** A file with no provisions means no tax, so an empty
  proposal, or a pipe whose writer failed, is scored as repealing everything.

## Rules that must always hold
1. Every total matches, to the cent, what I'd get by working through the households one at a time.
2. The provisions' contributions add up exactly to the overall cost.
3. If the two sets of rules are the same, nobody wins and nobody loses.
4. Each household is counted in exactly one tenth, and the rules never move it to another.
5. A result that rests on very few sample households is never shown without a flag.
6. A mistake in my files stops the run and says where it is. No row or rule is quietly skipped.

## Other rules
- A winner or loser is a household whose tax changes by a cent or more.
- Households with one income go to the tenth that holds the middle of their weight, or the higher
  tenth if that's on a boundary. A tenth may be empty.
- A negative income ranks below zero, and is taxed as zero.
- A row with a weight of zero is left out, and the report counts it. A sample with no weight at all
  is refused.
- A household file that changes while it's being read is read again, whole.
- A number with too many decimal places is refused, not rounded.
- Counts of real households are rounded for display, so they may not add up as the dollars do.
- One file can't have two brackets at the same threshold. If a partly introduced proposal does, the
  higher rate applies.
- If a step leaves the brackets in an order that neither file has, the report says so. At one
  threshold, the bracket with the higher rate counts as the upper one.
- A cost also gets `*` when its winners or its losers are too few and come to more than half of it.
- A cost, gain or loss with no other mark gets `*` when more than half of it comes from the too few
  winners or losers of one provision, of one tenth, or of one provision in one tenth. Another
  provision may take that back, so each counts for no more than the figure's largest household.
- A provision or a proposal that reaches nobody in the sample gets `*`. A tenth with no winners or
  losers gets it only if the tenth's own sample is too small.
- A rules file is refused if it has any line break but LF or CR LF, such as a form feed or U+2028.
