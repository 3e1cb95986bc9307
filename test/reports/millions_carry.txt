The proposal costs $0.0m.
Winners: 0 households gain $0.0m.
Losers: 0 households lose $0.0m.
The sample of 1 stands for 100,000 households.

The two sets of rules are the same.

Revenue, by tenth of income before tax
Tenth  Lowest income  Households  Sample  Current law    Proposal    Cost  Average gain
1                  -           0       0       *$0.0m      *$0.0m  *$0.0m             -
2                  -           0       0       *$0.0m      *$0.0m  *$0.0m             -
3                  -           0       0       *$0.0m      *$0.0m  *$0.0m             -
4                  -           0       0       *$0.0m      *$0.0m  *$0.0m             -
5                  -           0       0       *$0.0m      *$0.0m  *$0.0m             -
6         $99,995.00     100,000       1   !$1,000.0m  !$1,000.0m   $0.0m         $0.00
7                  -           0       0       *$0.0m      *$0.0m  *$0.0m             -
8                  -           0       0       *$0.0m      *$0.0m  *$0.0m             -
9                  -           0       0       *$0.0m      *$0.0m  *$0.0m             -
10                 -           0       0       *$0.0m      *$0.0m  *$0.0m             -
All                      100,000       1   !$1,000.0m  !$1,000.0m   $0.0m         $0.00

Winners and losers, by the same tenths
Tenth  Winners  Share  Sample   Gains  Losers  Share  Sample  Losses
1           *0      -       0  *$0.0m      *0      -       0  *$0.0m
2           *0      -       0  *$0.0m      *0      -       0  *$0.0m
3           *0      -       0  *$0.0m      *0      -       0  *$0.0m
4           *0      -       0  *$0.0m      *0      -       0  *$0.0m
5           *0      -       0  *$0.0m      *0      -       0  *$0.0m
6            0   0.0%       0   $0.0m       0   0.0%       0   $0.0m
7           *0      -       0  *$0.0m      *0      -       0  *$0.0m
8           *0      -       0  *$0.0m      *0      -       0  *$0.0m
9           *0      -       0  *$0.0m      *0      -       0  *$0.0m
10          *0      -       0  *$0.0m      *0      -       0  *$0.0m
All          0   0.0%       0   $0.0m       0   0.0%       0   $0.0m

* Rests on fewer than 1 sample household, or is as weak as if it did.
! Leaving out one sample household would change this by more than half.
