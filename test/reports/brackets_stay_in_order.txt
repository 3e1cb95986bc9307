The proposal costs *$4,625,000.00.
Winners: *100 households gain *$8,245,000.00.
Losers: *300 households lose *$3,620,000.00.
The sample of 4 stands for 400 households.

Provisions, each introduced on top of those before it
Provision                              Cost  Winners  Losers  Sample
1. basic bracket changed    *-$2,625,000.00       *0    *400       4
2. middle bracket changed   *-$1,800,000.00       *0    *300       3
3. alone bracket added        *-$250,000.00       *0    *100       1
4. rich bracket added                *$0.00       *0      *0       0
5. couple bracket repealed   *$9,300,000.00     *200      *0       2
All                          *$4,625,000.00     *100    *300       4

Revenue, by tenth of income before tax
Tenth  Lowest income  Households  Sample      Current law         Proposal             Cost  Average gain
1                  -           0       0           *$0.00           *$0.00           *$0.00             -
2         $40,000.00         100       1     *$400,000.00   *$1,000,000.00    *-$600,000.00   *-$6,000.00
3                  -           0       0           *$0.00           *$0.00           *$0.00             -
4         $90,000.00         100       1   *$1,620,000.00   *$2,475,000.00    *-$855,000.00   *-$8,550.00
5                  -           0       0           *$0.00           *$0.00           *$0.00             -
6                  -           0       0           *$0.00           *$0.00           *$0.00             -
7        $200,000.00         100       1   *$3,860,000.00   *$6,025,000.00  *-$2,165,000.00  *-$21,650.00
8                  -           0       0           *$0.00           *$0.00           *$0.00             -
9      $1,500,000.00         100       1  *$58,020,000.00  *$49,775,000.00   *$8,245,000.00   *$82,450.00
10                 -           0       0           *$0.00           *$0.00           *$0.00             -
All                          400       4  *$63,900,000.00  *$59,275,000.00   *$4,625,000.00   *$11,562.50

Winners and losers, by the same tenths
Tenth  Winners    Share  Sample           Gains  Losers    Share  Sample          Losses
1           *0        -       0          *$0.00      *0        -       0          *$0.00
2           *0    *0.0%       0          *$0.00    *100  *100.0%       1    *$600,000.00
3           *0        -       0          *$0.00      *0        -       0          *$0.00
4           *0    *0.0%       0          *$0.00    *100  *100.0%       1    *$855,000.00
5           *0        -       0          *$0.00      *0        -       0          *$0.00
6           *0        -       0          *$0.00      *0        -       0          *$0.00
7           *0    *0.0%       0          *$0.00    *100  *100.0%       1  *$2,165,000.00
8           *0        -       0          *$0.00      *0        -       0          *$0.00
9         *100  *100.0%       1  *$8,245,000.00      *0    *0.0%       0          *$0.00
10          *0        -       0          *$0.00      *0        -       0          *$0.00
All       *100   *25.0%       1  *$8,245,000.00    *300   *75.0%       3  *$3,620,000.00

* Rests on fewer than 30 sample households, or is as weak as if it did.
! Leaving out one sample household would change this by more than half.
