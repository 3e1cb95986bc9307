The proposal raises *$999,900.00.
Winners: 0 households gain $0.00.
Losers: 1,020 households lose *$999,900.00.
The sample of 103 stands for 10,020 households.

Provisions, each introduced on top of those before it
Provision                      Cost  Winners  Losers  Sample
1. top bracket added  *-$999,900.00        0   1,020     102
All                   *-$999,900.00        0   1,020     102

Revenue, by tenth of income before tax
Tenth  Lowest income  Households  Sample      Current law         Proposal           Cost  Average gain
1                  -           0       0           *$0.00           *$0.00         *$0.00             -
2                  -           0       0           *$0.00           *$0.00         *$0.00             -
3                  -           0       0           *$0.00           *$0.00         *$0.00             -
4                  -           0       0           *$0.00           *$0.00         *$0.00             -
5         $20,000.00       9,000       1  *$18,000,000.00  *$18,000,000.00         *$0.00        *$0.00
6                  -           0       0           *$0.00           *$0.00         *$0.00             -
7                  -           0       0           *$0.00           *$0.00         *$0.00             -
8                  -           0       0           *$0.00           *$0.00         *$0.00             -
9                  -           0       0           *$0.00           *$0.00         *$0.00             -
10       $101,000.00       1,020     102  *$20,199,000.00  *$21,198,900.00  *-$999,900.00     *-$980.29
All                       10,020     103  *$38,199,000.00  *$39,198,900.00  *-$999,900.00      *-$99.79

Winners and losers, by the same tenths
Tenth  Winners  Share  Sample   Gains  Losers   Share  Sample        Losses
1           *0      -       0  *$0.00      *0       -       0        *$0.00
2           *0      -       0  *$0.00      *0       -       0        *$0.00
3           *0      -       0  *$0.00      *0       -       0        *$0.00
4           *0      -       0  *$0.00      *0       -       0        *$0.00
5           *0  *0.0%       0  *$0.00      *0   *0.0%       0        *$0.00
6           *0      -       0  *$0.00      *0       -       0        *$0.00
7           *0      -       0  *$0.00      *0       -       0        *$0.00
8           *0      -       0  *$0.00      *0       -       0        *$0.00
9           *0      -       0  *$0.00      *0       -       0        *$0.00
10           0   0.0%       0   $0.00   1,020  100.0%     102  *$999,900.00
All          0  *0.0%       0   $0.00   1,020  *10.2%     102  *$999,900.00

* Rests on fewer than 30 sample households, or is as weak as if it did.
! Leaving out one sample household would change this by more than half.
