# Reviews

## 2027-01-08, at 3f72918

One bug, a missing warning. No amount was wrong, and nothing panicked or took over six seconds.

### Tried
- 8,200 generated runs of up to 25,000 households, against a new Python model. They mixed statuses,
  phase-ins, ties, values at the limits, spellings of numbers, quotes, line endings and both
  options. Every figure matched, as did the marks on counts, shares and revenues. For costs, gains,
  losses and averages, I checked only that a weak figure has a mark.
- Some fifty odd or damaged files and options, such as a repeated header, stray CRs, byte order
  marks and huge exponents. Also pipes, a link, a full disk, and the report piped back in.
- 160 million households (5.3 GB), forty million with a bad last row, a sorted file on one core,
  1,000 changed brackets, 8,960 lines of rules, and a file that's cut or replaced during the run.

### Bug: no warning when brackets with new names are out of order
Score examples/households.csv with this current law:

    bracket mid 20% above 50000
    bracket top 40% above 100000

and this proposal, which raises both thresholds:

    bracket standard 20% above 110000
    bracket higher   40% above 150000

**The right answer** has the line "After provision 1 the brackets are out of order, which distorts
the costs on either side." NOTES.md promises it when a step leaves brackets in an order that neither
file gives. Both files go 20%, 40%. After step 1 the rates go 20%, 40%, 20%, so the highest incomes
pay 20%.

**The program** gives no warning, and no mark on these costs. The total is right, but a tax cut is
shown as raising $6.5 billion from 306,051 losers.

    Provision                                Cost    Winners   Losers  Sample
    1. standard bracket added   $9,618,790,873.58    495,155        0     227
    2. higher bracket added    -$6,529,768,170.99          0  306,051     148
    3. mid bracket repealed     $8,272,104,920.97  1,184,619        0     505
    4. top bracket repealed     $2,104,476,714.09    562,062        0     251
    All                        $13,465,604,337.65  1,184,619        0     505

Write `top` for `higher`, and it does warn, though step 1 has the very same law and cost.

A milder case keeps its names. Take `a`, `b` and `c`, at 10%, 20% and 40%, from above 0, 50000 and
100000 to above 70000, 10000 and 30000. Step 1 leaves them as b, a, c, which is neither file's
order, and there's no warning.

### Gaps, for the owner to decide
I saw each of these. None breaks a stated rule.
- **A file that was cut short before the run is scored, if what's left is valid.** Without its last
  three bytes, examples/proposal.rules ends in `above 10000`, with no line break, and "costs" $1.9
  billion becomes "raises" $11.8 billion. Half of a household file gives half of the population.
  Should a last line with no line break get a warning?
- **A lone `"` in an ignored column hides the rows up to the next one.** With ditto marks as the
  `note` of rows 1 and 3, three rows are a sample of one. That's valid CSV, but only the sample's
  size shows it. Should a cell with a line break be reported?
- **With `--millions`, gains less losses may not be the cost as shown.** Gains of $250,000 and
  losses of $140,000 open as "costs $0.1m", "gain $0.3m" and "lose $0.1m". Should the report say
  that rounded figures may not add up?
- **A revenue that one household decides may have no mark.** If 200 households pay $1,000, 200 are
  refunded $1,000, and one pays $50,000, the revenue of $50,000.00 is unmarked. Its effective sample
  ignores signs, and `!` isn't for revenues. Should it be?
