The proposal raises !$5,000.31.
Winners: 0 households gain $0.00.
Losers: 1 households lose !$5,000.31.
The sample of 3 stands for 1,501 households.

Provisions, each introduced on top of those before it
Provision                      Cost  Winners  Losers  Sample
1. basic bracket added  !-$5,000.31        0       1       2
All                     !-$5,000.31        0       1       2

Revenue, by tenth of income before tax
Tenth  Lowest income  Households  Sample  Current law    Proposal         Cost  Average gain
1                  -           0       0       *$0.00      *$0.00       *$0.00             -
2                  -           0       0       *$0.00      *$0.00       *$0.00             -
3                  -           0       0       *$0.00      *$0.00       *$0.00             -
4                  -           0       0       *$0.00      *$0.00       *$0.00             -
5             -$0.25       1,500       1        $0.00       $0.00        $0.00         $0.00
6                  -           0       0       *$0.00      *$0.00       *$0.00             -
7                  -           0       0       *$0.00      *$0.00       *$0.00             -
8                  -           0       0       *$0.00      *$0.00       *$0.00             -
9                  -           0       0       *$0.00      *$0.00       *$0.00             -
10         $1,234.56           1       2        $0.00  !$5,000.31  !-$5,000.31   !-$9,950.87
All                        1,501       3        $0.00  !$5,000.31  !-$5,000.31       !-$3.33

Winners and losers, by the same tenths
Tenth  Winners  Share  Sample   Gains  Losers   Share  Sample      Losses
1           *0      -       0  *$0.00      *0       -       0      *$0.00
2           *0      -       0  *$0.00      *0       -       0      *$0.00
3           *0      -       0  *$0.00      *0       -       0      *$0.00
4           *0      -       0  *$0.00      *0       -       0      *$0.00
5            0   0.0%       0   $0.00       0    0.0%       0       $0.00
6           *0      -       0  *$0.00      *0       -       0      *$0.00
7           *0      -       0  *$0.00      *0       -       0      *$0.00
8           *0      -       0  *$0.00      *0       -       0      *$0.00
9           *0      -       0  *$0.00      *0       -       0      *$0.00
10           0   0.0%       0   $0.00       1  100.0%       2  !$5,000.31
All          0   0.0%       0   $0.00       1    0.0%       2  !$5,000.31

* Rests on fewer than 1 sample household, or is as weak as if it did.
! Leaving out one sample household would change this by more than half.
