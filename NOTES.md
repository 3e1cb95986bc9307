# Notes

## Open questions
SPEC.md is a short brief. These were decided without the owner.

- **What does the tax look like?** There is one income and one schedule of brackets for each
  household. Allowances and credits are paid for each household, adult or child, and may phase out.
  There are no filing statuses or phase-ins, and nobody changes their behavior.
- **What is a tenth?** A tenth of the weighted households, ranked by income before tax, with no
  adjustment for household size. A sample household is never split, and equal incomes stay
  together, so a tenth can hold more or less than 10%.
- **What is a provision, and in what order are they introduced?** Each named bracket, allowance or
  credit that differs between the two sets of rules, in the proposal's order, with repeals last.
  Another order gives other contributions, and the same total.
- **How few is very few?** Fewer than 30 sample households, which an option changes. An amount is
  also flagged when one sample household supplies more than half of it.

## Rules that must always hold
1. Every total matches, to the cent, what I'd get by working through the households one at a time.
2. The provisions' contributions add up exactly to the overall cost.
3. If the two sets of rules are the same, nobody wins and nobody loses.
4. Each household is counted in exactly one tenth, and the rules never move it to another.
5. A result that rests on very few sample households is never shown without a flag.
6. A mistake in my files stops the run and says where it is. No row or rule is quietly skipped.

## Other rules
