# Reviews

## 2027-01-08, at 3f72918

One bug, a missing warning. No amount was wrong, and nothing panicked or took over six seconds.

### Tried
- 8,200 generated runs of up to 25,000 households, against a new Python model. They mixed statuses,
  phase-ins, ties, values at the limits, spellings of numbers, quotes, line endings and both
  options. Every figure matched, as did the marks on counts, shares and revenues. For costs, gains,
  losses and averages, I checked only that a weak figure has a mark.
- Some fifty odd or damaged files and options, such as a repeated header, stray CRs, byte order
  marks and huge exponents. Also pipes, a link, a full disk, and the report piped back in.
- 160 million households (5.3 GB), forty million with a bad last row, a sorted file on one core,
  1,000 changed brackets, 8,960 lines of rules, and a file that's cut or replaced during the run.

### Bug: no warning when brackets with new names are out of order
Score examples/households.csv with this current law:

    bracket mid 20% above 50000
    bracket top 40% above 100000

and this proposal, which raises both thresholds:

    bracket standard 20% above 110000
    bracket higher   40% above 150000

**The right answer** has the line "After provision 1 the brackets are out of order, which distorts
the costs on either side." NOTES.md promises it when a step leaves brackets in an order that neither
file gives. Both files go 20%, 40%. After step 1 the rates go 20%, 40%, 20%, so the highest incomes
pay 20%.

**The program** gives no warning, and no mark on these costs. The total is right, but a tax cut is
shown as raising $6.5 billion from 306,051 losers.

    Provision                                Cost    Winners   Losers  Sample
    1. standard bracket added   $9,618,790,873.58    495,155        0     227
    2. higher bracket added    -$6,529,768,170.99          0  306,051     148
    3. mid bracket repealed     $8,272,104,920.97  1,184,619        0     505
    4. top bracket repealed     $2,104,476,714.09    562,062        0     251
    All                        $13,465,604,337.65  1,184,619        0     505

Write `top` for `higher`, and it does warn, though step 1 has the very same law and cost.

A milder case keeps its names. Take `a`, `b` and `c`, at 10%, 20% and 40%, from above 0, 50000 and
100000 to above 70000, 10000 and 30000. Step 1 leaves them as b, a, c, which is neither file's
order, and there's no warning.

### Gaps, for the owner to decide
I saw each of these. None breaks a stated rule.
- **A file that was cut short before the run is scored, if what's left is valid.** Without its last
  three bytes, examples/proposal.rules ends in `above 10000`, with no line break, and "costs" $1.9
  billion becomes "raises" $11.8 billion. Half of a household file gives half of the population.
  Should a last line with no line break get a warning?
- **A lone `"` in an ignored column hides the rows up to the next one.** With ditto marks as the
  `note` of rows 1 and 3, three rows are a sample of one. That's valid CSV, but only the sample's
  size shows it. Should a cell with a line break be reported?
- **With `--millions`, gains less losses may not be the cost as shown.** Gains of $250,000 and
  losses of $140,000 open as "costs $0.1m", "gain $0.3m" and "lose $0.1m". Should the report say
  that rounded figures may not add up?
- **A revenue that one household decides may have no mark.** If 200 households pay $1,000, 200 are
  refunded $1,000, and one pays $50,000, the revenue of $50,000.00 is unmarked. Its effective sample
  ignores signs, and `!` isn't for revenues. Should it be?

## 2027-01-08, second review, at 8cc19a2

Two bugs: a wrong total from a file that's overwritten during the run, and a mistake that's reported
at the wrong line. Both are narrow. No figure or mark was wrong for a file that stayed as it was.
The code hasn't changed since the review above, so its bug and its gaps are still open.

### Tried
- Every figure and every `*` and `!`, against a new Python model, on 4,000 generated samples. That
  includes the marks on costs, gains, losses and averages, which the review above only partly
  checked. The model leaves out the warning about brackets.
- 160 more, of 40,000 to 300,000 rows, with incomes that drift, a sorted last quarter, one huge
  weight at the end, long runs of zero weights, and quoted cells that hold 20,000 lookalike rows.
  These ran on one, three and four cores. All 4,160 also ran on a build without AVX-512.
- A pipe that stalls for five minutes, a named pipe with a late writer, closed output, folders, odd
  file names, misspelled options, broken numbers, and invisible characters in rules.
- 2,000 ignored columns, ten million rows that are all quoted or all too heavy for the lanes, and
  every family size and status under 50 phase-ins. Nothing panicked or took over ten seconds.
- A file that grows during the run, or is overwritten by a longer, equal or shorter one.

### Bug 1: a file that's overwritten by a longer one is scored as a mix of the two
The weights here are quoted, so the file is one that's read whole. The pause only widens the window.

    make() { echo weight,income,adults,children; yes "\"1\",$1,1,0" | head -$2; }
    make 10000 10000000 > h.csv
    make 20000 11000000 > new.csv
    echo '# no tax' > current.rules
    echo 'bracket a 10% above 0' > proposal.rules
    tmp/main h.csv current.rules proposal.rules &
    sleep 0.02; kill -STOP $!; cp new.csv h.csv; kill -CONT $!; wait

**The right answer** is the new file's, "raises $22,000,000,000.00". NOTES.md says that a household
file that changes while it's being read is read again, whole. The old file's $10,000,000,000.00, or
a refusal, would at least be true of something.

**The program** exits with 0 and no warning, and says "raises $16,738,397,000.00" from a sample of
11,000,000. That's the start of the old file with the rest of the new one, which was never on disk.
The amount differs each time, and was wrong in 13 of 15 paused runs.

With no pause it's rare. I saw it once in 36 runs where the file was overwritten in place, without
being emptied first ($13,597,433,000.00), and never with `cp`. I didn't see it when the new file was
no longer than the old, or when the numbers weren't quoted.

### Bug 2: a missing closing quote is blamed on a later line that's valid
Give examples/households.csv a `note` column, which is empty but for lines 3 and 900:

    2,1972.15,38001.82,2,0,"moved, 2026
    899,1414.07,28079.26,1,1,"retired, 2025"

**The right answer** names line 3, where the quote opens, since rule 6 says that a mistake "says
where it is". Closing that quote is all that the file needs. When no later cell is quoted, the
program does name the opening line, with "a quote isn't closed".

**The program** says only "line 900: there's text after a cell's closing quote". Nothing is wrong
with line 900, and nothing points to line 3. The run does stop, so no wrong figure is shown.

### Gaps, for the owner to decide
- **A file that's still being written is scored as far as it has got.** While rows were being added
  to make six million, five runs each scored 5.1 to 5.2 million, with no warning. Should a file
  that's still growing when it's read again be refused?
- **A mistake's message has the whole cell, however long.** Two stray quotes in the `weight` column,
  nine million rows apart, gave a message of 273 MB, with the line number at its start.
- **Memory can be far above README.md's example.** It gives 400 MB for 100 changed phase-outs on
  200,000 households. A hundred changed credits that also phase in took 3.6 GB, on a million
  households of 250 combinations of size and status. Fifty took 4.4 GB with all 1,280 combinations.
- **Names that look the same can be two provisions.** `child` with and without a zero-width space
  after it, or `café` with its accent encoded in two ways, isn't refused as given twice, and both
  credits are paid. The table does show two rows.
