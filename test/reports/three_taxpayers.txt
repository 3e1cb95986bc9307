The proposal costs $0.00.
Winners: 0 households gain $0.00.
Losers: 0 households lose $0.00.
The sample of 100 stands for 1,000 households.

The two sets of rules are the same.

Revenue, by tenth of income before tax
Tenth  Lowest income  Households  Sample   Current law      Proposal    Cost  Average gain
1                  -           0       0        *$0.00        *$0.00  *$0.00             -
2                  -           0       0        *$0.00        *$0.00  *$0.00             -
3                  -           0       0        *$0.00        *$0.00  *$0.00             -
4                  -           0       0        *$0.00        *$0.00  *$0.00             -
5          $9,000.00         970      97         $0.00         $0.00   $0.00         $0.00
6                  -           0       0        *$0.00        *$0.00  *$0.00             -
7                  -           0       0        *$0.00        *$0.00  *$0.00             -
8                  -           0       0        *$0.00        *$0.00  *$0.00             -
9                  -           0       0        *$0.00        *$0.00  *$0.00             -
10        $90,000.00          30       3  *$240,000.00  *$240,000.00  *$0.00        *$0.00
All                        1,000     100  *$240,000.00  *$240,000.00   $0.00         $0.00

Winners and losers, by the same tenths
Tenth  Winners  Share  Sample   Gains  Losers  Share  Sample  Losses
1           *0      -       0  *$0.00      *0      -       0  *$0.00
2           *0      -       0  *$0.00      *0      -       0  *$0.00
3           *0      -       0  *$0.00      *0      -       0  *$0.00
4           *0      -       0  *$0.00      *0      -       0  *$0.00
5            0   0.0%       0   $0.00       0   0.0%       0   $0.00
6           *0      -       0  *$0.00      *0      -       0  *$0.00
7           *0      -       0  *$0.00      *0      -       0  *$0.00
8           *0      -       0  *$0.00      *0      -       0  *$0.00
9           *0      -       0  *$0.00      *0      -       0  *$0.00
10          *0  *0.0%       0  *$0.00      *0  *0.0%       0  *$0.00
All          0   0.0%       0   $0.00       0   0.0%       0   $0.00

* Rests on fewer than 30 sample households, or is as weak as if it did.
! Leaving out one sample household would change this by more than half.
