# Tax Proposal Scorekeeper

This command tells a budget analyst what a proposed change to an income tax would cost. It works out
the tax of each household in a weighted sample, under current law and under the proposal. It then
shows the total cost, each provision's contribution, and the revenue, winners and losers in each
tenth of the income distribution.

## The three files

The command reads a file of households, a file of current law's rules, and a file of the proposal's
rules. [examples](examples) has one of each.

### Households

The households are in a CSV file, such as this one.

    weight,income,adults,children
    2056.20,47533.42,2,0
    3623.92,38918.94,3,1

It has these columns, in any order. Other columns are ignored.

| Column | Holds |
|-|-|
| `weight` | How many real households the row stands for, to four decimal places, up to a billion |
| `income` | Dollars before tax, to the cent, up to a trillion. It may be negative |
| `adults`, `children` | Whole numbers up to 255 |
| `filing` | `single`, `joint`, `separate`, `head` or `survivor`, in lower case, quoted or not |

The `filing` column is only needed if either rules file has a line for
[certain statuses](#statuses-children-and-phase-ins), written with `for`. It's ignored otherwise.
Spaces around a status are ignored, and it needn't agree with `adults`.

**Each row has to be one line,** since a ditto mark can't be told from the start of a long note. A
quote that isn't closed on its own line is a mistake at that line, in any column and in the header.
A quoted cell may have commas and doubled quotes, but no line break. Blank lines are skipped.

A number may begin with its point, or have an exponent, as in `.5` and `1e+05`. Its exact value has
to fit its column, and is never rounded, so `1.23456e3` is an income, but `1e-05` isn't a weight.

### Rules

Each of the other two files is a complete set of rules, with one on each line. A *provision* is a
named bracket, allowance or credit. Provisions are matched by kind and name, and one that the
proposal leaves out is repealed. A `#` starts a comment. A file of only comments, such as
`# no tax`, means no tax, and a blank one is refused.

    bracket    top       39.6% above 200000
    allowance  personal  9000 per adult  less 2% above 300000
    credit     child     2000 per child  less 5% above 150000  refundable
    credit     energy    120 per household

A household's tax is worked out in four steps.

1. Allowances come off income, down to zero.
2. Each bracket taxes what's left, from its threshold up to the next one.
3. Credits come off that tax, down to zero.
4. Refundable credits come off last, and any excess is paid out.

Allowances and credits are `per household`, `per adult` or `per child`. `less 5% above 150000` takes
5% of the income above $150,000, before allowances, off the household's whole amount. Rates have up
to two decimal places. Numbers here have no exponent, and have a digit before any point.

Three things are rounded to a cent, with halves going away from zero: each phase-in or phase-out, a
household's tax from the brackets, and its final tax times its weight. The rest is exact addition.

## Running it

From the top of the project, build the command and give it the three files.

    stet build -o tmp/scorekeeper
    tmp/scorekeeper examples/households.csv examples/current.rules examples/proposal.rules

The report begins like this, and [examples/report.txt](examples/report.txt) has the rest.

    The proposal costs $1,868,330,455.31.
    Winners: 1,585,941 households gain $2,054,091,685.94.
    Losers: 682,851 households lose !$185,761,230.63.
    The sample of 1,000 stands for 2,430,011 households.

    Provisions, each introduced on top of those before it
    Provision                                   Cost    Winners     Losers  Sample
    1. personal allowance changed    $266,602,682.25  1,747,999          0     725
    2. child credit changed        $2,018,805,537.34  1,154,901          0     472
    3. millionaire bracket added   *-$164,797,768.79          0     *2,635       5
    4. energy credit repealed       -$252,279,995.49          0  2,111,896     875
    All                            $1,868,330,455.31  1,585,941    682,851     938

A negative cost raises money. The provisions that differ are introduced one at a time, in the order
of the proposal's lines, and each is scored on top of those before it. So reordering those lines can
change the contributions, but not their total.

The exit code is 1 for a mistake in a file, 2 for a bad command line or a file that keeps changing
or can't be read as UTF-8 text, and 3 if the report couldn't be written. A closed pipe ends it
quietly, with 141.

### Marks on weak results

Two marks warn that a figure rests on little evidence.

- A `*` means that the figure rests on fewer than 30 sample households, or is as weak as if it did.
  `--min-sample N` changes the 30.
- A `!` means that leaving out one sample household would change this revenue, cost, gain or loss by
  more than half, ignoring signs. Exactly half gets no `!`.

A figure has one mark at most. The `*` for too few households comes first, and then `!`.

A figure with no other mark gets `*` if its *effective sample* is below 30. Take each sample
household's amount in the figure, without its sign. The effective sample is the square of their sum,
divided by the sum of their squares, to the nearest whole number. So 30 equal amounts give 30, and
a few large ones among many small ones give little more than those few. If every amount is zero,
this adds no mark.

| Figure | Amounts |
|-|-|
| A revenue | Each household's weighted tax under that law |
| A cost | Each household's change in weighted tax |
| Gains, or losses | The winners' changes, or the losers' |
| A count of winners or losers | Their weights |
| A share or an average | Its row's weights, if its count or its cost has no mark to pass on |

Lowest incomes, and the sizes of the sample, the population and the tenths, are never marked.
[NOTES.md](NOTES.md) has the other rules for marks.

### Totals in millions

`--millions` shows every cost, revenue, gain and loss in millions of dollars, to one decimal place.
Lowest incomes and average gains stay in dollars and cents, and counts, shares and marks don't
change. The option takes no value, and may come before or after the files.

    tmp/scorekeeper --millions examples/households.csv \
      examples/current.rules examples/proposal.rules

That begins like this, and [examples/report_in_millions.txt](examples/report_in_millions.txt) has
the rest.

    The proposal costs $1,868.3m.
    Winners: 1,585,941 households gain $2,054.1m.
    Losers: 682,851 households lose !$185.8m.
    The sample of 1,000 stands for 2,430,011 households.

    Provisions, each introduced on top of those before it
    Provision                           Cost    Winners     Losers  Sample
    1. personal allowance changed    $266.6m  1,747,999          0     725
    2. child credit changed        $2,018.8m  1,154,901          0     472
    3. millionaire bracket added   *-$164.8m          0     *2,635       5
    4. energy credit repealed       -$252.3m          0  2,111,896     875
    All                            $1,868.3m  1,585,941    682,851     938

Each figure is rounded by itself. Halves go away from zero, so -$250,000 is `-$0.3m`, and a figure
that rounds to nothing is `$0.0m`, with no minus sign. If the rounded contributions don't add up to
the rounded cost, a `Rounding` row above All makes up the difference. That row is never marked.

## More about rules

### Statuses, children and phase-ins

A line may cover only some households, and a credit may phase in as income rises.

    bracket top 37% above 609350 for single,head
    bracket top 37% above 731200 for joint
    credit earned 7830 per household rising 45% above 0 less 21.06% above 29640 refundable for joint with 3+ children

The optional parts come in that order, each once at most: `rising`, `less`, `refundable`, `for`,
`with`.

- `rising 45% above 0` is only for credits. The household gets the lesser of 45% of its income above
  $0, before allowances, and its whole credit after any `less`. **A phase-in counts all income,
  since earnings aren't known.**
- `for` lists statuses, with commas and no spaces or repeats.
- `with 2 children` means exactly two, and `with 2+ children` two or more. The number is from 0 to
  255, and `child` may stand for `children`.

Any line may have `for`, `with` or both, and covers the households that meet all that it says. For
any other household it doesn't exist, so the bracket below runs on.

Lines of one kind and name, anywhere in a file, make one provision, and may differ in any terms.
It's introduced in one step, at the place of its first line. It has changed if it gives any possible
household different terms, or covers it in just one file, so splitting, merging or reordering its
lines is no change. Two lines of a provision, or two brackets at one threshold, are refused if they
could cover the same household, whether or not the sample has one.

[examples/statuses](examples/statuses) has brackets for each status and an earned income credit,
and this command prints [their report](examples/statuses/report.txt).

    tmp/scorekeeper --min-sample 2 examples/statuses/households.csv \
      examples/statuses/current.rules examples/statuses/proposal.rules

### Brackets out of order

Introducing brackets one at a time can leave them out of order for a while. The contributions on
either side of that step are then distorted, though they still add up. The report warns of a step
that leaves any possible household, in the sample or not, with any of these:

1. Two brackets the opposite way round from one file, unless the other file has them that way.
2. Two brackets that neither file gives it together, where the one at the higher threshold has the
   lower rate.
3. An order that contradicts both files, among the brackets that they both give it, as when a, b, c
   becomes b, a, c on the way to b, c, a.

Brackets are known by their names, so **where the names differ, the warning is only a guide.** It
then goes by the rates, and may warn of a rate that's meant to fall, or miss a step that's distorted
though its rates rise. Keeping a bracket's name in both files avoids that guess.

## Speed

On four cores with AVX-512, forty million households (1.1 GB) and a proposal of fifteen provisions
take about 0.3 s, in 21 MB of memory. With only AVX2 they take 0.4 s. These commands time that.

    python3 bench/make_households.py 40000000 > tmp/households.csv
    time tmp/scorekeeper tmp/households.csv bench/current.rules bench/proposal.rules

Forty million households with statuses, quoted or not, take about 0.45 s under the rules in
examples/statuses, in 42 MB.

    python3 bench/make_households.py 40000000 filing > tmp/filers.csv
    time tmp/scorekeeper tmp/filers.csv \
      examples/statuses/current.rules examples/statuses/proposal.rules

The file is read once, a piece at a time, and nothing is sorted.

1. Each core reads its own pieces ([pieces](src/pieces.stet)). A line with the same punctuation as
   an earlier one takes a few vector instructions ([shapes](src/shapes.stet)).
2. Households are dealt into cells by size, status, tenth and band of income
   ([cells](src/cells.stet)). In one cell, all the laws come down to a short
   [formula](src/formula.stet), which SIMD passes apply to a block at a time
   ([lanes](src/lanes.stet)).
3. The households so far show roughly where the tenths will start. Only those near a boundary are
   held until it's known exactly ([survey](src/survey.stet), [cutoffs](src/cutoffs.stet)).

## Limits

### Mistakes that aren't noticed

- A file that was cut short before the run is scored, if what's left is valid. Half of a household
  file gives half of the population, and a rule that has lost its last digits is read as it stands.
- Names that only look alike are two provisions. If one has an invisible character, or its accent is
  encoded in another way, a file that has both isn't refused, and both apply.

### Files that change

If any of the three files changes while it's being read, it's read again. If it changes during that
reading too, there's no report, and the message says that the file is still changing.

A change shows in a file's size, in its modification time, or in another file taking its name. So
some changes can't be noticed.

- A change may keep both the size and the time. That can be one within a tick of the disk's clock
  after the last (a few milliseconds, or 2 s on FAT), one that puts the time back as `cp -p` can,
  one through a memory mapping, or the rest of one long write that began before the reading.
- A network disk may not yet show a change that was made on another machine.
- A writer may have stopped, or pause for a whole reading. Its file is then scored as far as it has
  got, if that much is valid.
- A pipe is read once, to its end, so a change to whatever feeds it isn't seen.

### Input that takes longer, or more memory

These inputs get the same answers as any other, but more slowly or in more memory.

- If the start of the file is a poor guide to the rest, as when it's sorted by income, the file is
  read twice more.
- If a tenth starts among many equal or negative incomes, those households are all kept in memory.
- A line of over 64 bytes, or with an exponent or anything but ASCII, is read a byte at a time.
- A pipe is read into memory whole. So is a file that needs the full CSV reader, for a mistake,
  quotes or spaces around its numbers, or a quote inside a cell.
- A household is kept in memory and worked out by itself if its income is beyond $21 million, its
  weight is over 429,496, or it has over 15 adults or children. It's also worked out by itself if
  its allowances and credits could come to over $21 million, or its block's weighted tax to over
  $11 trillion.
- Each combination of adults, children and status in the sample takes up to about half a megabyte.
- Time and memory can grow as the square of the number of provisions. On 200,000 households, 100
  changed phase-outs that overlap take 400 MB, and 300 take 2.7 GB.
- Many changed phase-ins, over many sizes and statuses of household, can take gigabytes. A hundred
  took 3.6 GB, on a million households with 250 combinations of size and status.

## What's proved, and what's tested

The proofs are about the code that the command runs, and about runs that finish. They start from
the rules and households that have been read, and most stop at totals in whole cents, before the
report is laid out. Once `--millions` has rounded them, gains less losses may not equal the cost,
and the tenths may not add up to their All row.

**Proved of the tenths and totals**

- Each household that a core is handed is counted once, in the tenth that holds the middle of the
  weight at its income. The rules don't affect that, and nor do the order of the rows or the number
  of cores. A higher income is never in a lower tenth.
- In each tenth and overall, the revenues, winners, losers, gains and losses are what working
  through those households one at a time gives, to the cent. So are the numbers behind the marks:
  the largest tax, gain and loss, and the two sums for each effective sample. This proof assumes
  that the processor's fused multiply-add rounds once, as IEEE 754 says. That assumption is stated
  in [floats](src/floats.stet), and tested.
- Gains less losses equal the cost, for each provision and overall.
- The provisions' contributions add up exactly to the cost.
- The same provisions produce no winners or losers, in any tenth or overall, however their lines are
  split or ordered.
- Nobody owes more than their income, and only a refundable credit that covers them pays out. A
  credit that phases in is never more than the income above its threshold.
- Rounding for `--millions` gives the nearest $100,000, with halves going away from zero, and never
  turns a cost into a saving, or the reverse.

The first two are the claim on `finish` in [survey](src/survey.stet). The right answers are defined
by `Law.owed` in [tax](src/tax.stet), `tenth_of` in [tenths](src/tenths.stet), and
[expected](src/expected.stet).

**Proved of the rules**

- A rules file that's accepted isn't blank. It gives one rule for each line with more than a
  comment, and no two provisions have the same kind and name.
- No two lines of a provision could cover the same household. Under each law, a household gets
  exactly the one line of each provision that covers it, or none.
- Introducing a provision never changes a household's tax if both files give it the same terms for
  that provision, or neither gives it any.
- Every provision that differs is found, and no other, so rules that differ are never taken for the
  same. The steps start at current law and end at the proposal. Each law in between has the
  proposal's lines for the provisions so far, and current law's for the rest.
- If a step leaves two brackets at one threshold, the higher rate applies.

**Proved of choosing a mark**

- A cost, gain or loss is given a mark if all of it comes from too few sample households, or if
  leaving one out would change it by more than half.
- A row that's laid out from exact totals has a mark on either revenue if leaving out one of its
  sample households would change that by more than half.
- An effective sample is worked out exactly from its two sums, and a figure is given a mark if
  that's too small.

That every figure in the report is judged on its own numbers, and is printed with the mark that was
chosen, is only tested. Each mark is compared with a model's.

**Only tested**

- The numbers, statuses and conditions in the files are read exactly, no row is skipped, and a
  mistake's line is named. The quick reader is compared with the full CSV reader, on valid and
  damaged files that are cut anywhere. Both are given known values, with the point and the exponent
  moved about.
- Each line of households is one row, or the run stops and names the line.
- Each line of rules goes into the right provision, two brackets at one threshold are refused, and
  the `filing` column is asked for just when it's needed.
- A file is read again when it changes, and the run gives up if it changes again.
- Every piece of the file is handed to one core, and all the cores' work and the right laws are
  passed on to `finish`. A wrong guess at where the tenths start still ends in an answer.
- The steps come in the right order, and there's a warning when one leaves the brackets out of
  order.
- A total is marked when most of it comes from the few households in one provision or tenth.
- Lowest incomes, shares and average gains are right, as is the choice of "costs" or "raises", and
  each figure is put in its place in the report.
- `--millions` rounds the right figures, writes them and the `Rounding` row correctly, and changes
  no count or mark. The reports with and without it are compared word by word.

The whole score is also compared with a plain version that sorts the households, and with a separate
model, on generated households and rules. The built program is compared with a version in Python on
two million households, both mixed and sorted, and so are seven of its effective samples. Its
revenues and contributions are compared with another on forty million households with statuses.

**Checked as it runs**

- No whole number overflows, so no total wraps. The check is left out only where overflow is ruled
  out when the program is built.
- Each file's size and time didn't change while it was read.
- All the cores were given the same laws.

`stet prove` checks the proofs, and `stet test --scripts` runs the tests. A module's tests are
beside it, and those of the whole command are in [src/cases](src/cases), by subject.
