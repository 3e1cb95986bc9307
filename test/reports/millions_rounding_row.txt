The proposal costs $0.8m.
Winners: 2,000 households gain $0.8m.
Losers: 0 households lose $0.0m.
The sample of 2 stands for 2,000 households.

Provisions, each introduced on top of those before it
Provision               Cost  Winners  Losers  Sample
1. food credit added   $0.3m    2,000       0       2
2. fuel credit added   $0.3m    2,000       0       2
3. rent credit added   $0.3m    2,000       0       2
Rounding              -$0.1m
All                    $0.8m    2,000       0       2

Revenue, by tenth of income before tax
Tenth  Lowest income  Households  Sample  Current law  Proposal    Cost  Average gain
1                  -           0       0       *$0.0m    *$0.0m  *$0.0m             -
2                  -           0       0       *$0.0m    *$0.0m  *$0.0m             -
3         $20,000.00       1,000       1       !$2.0m    !$1.6m  !$0.4m      !$375.00
4                  -           0       0       *$0.0m    *$0.0m  *$0.0m             -
5                  -           0       0       *$0.0m    *$0.0m  *$0.0m             -
6                  -           0       0       *$0.0m    *$0.0m  *$0.0m             -
7                  -           0       0       *$0.0m    *$0.0m  *$0.0m             -
8         $60,000.00       1,000       1       !$6.0m    !$5.6m  !$0.4m      !$375.00
9                  -           0       0       *$0.0m    *$0.0m  *$0.0m             -
10                 -           0       0       *$0.0m    *$0.0m  *$0.0m             -
All                        2,000       2       !$8.0m    !$7.3m   $0.8m       $375.00

Winners and losers, by the same tenths
Tenth  Winners   Share  Sample   Gains  Losers  Share  Sample  Losses
1           *0       -       0  *$0.0m      *0      -       0  *$0.0m
2           *0       -       0  *$0.0m      *0      -       0  *$0.0m
3        1,000  100.0%       1  !$0.4m       0   0.0%       0   $0.0m
4           *0       -       0  *$0.0m      *0      -       0  *$0.0m
5           *0       -       0  *$0.0m      *0      -       0  *$0.0m
6           *0       -       0  *$0.0m      *0      -       0  *$0.0m
7           *0       -       0  *$0.0m      *0      -       0  *$0.0m
8        1,000  100.0%       1  !$0.4m       0   0.0%       0   $0.0m
9           *0       -       0  *$0.0m      *0      -       0  *$0.0m
10          *0       -       0  *$0.0m      *0      -       0  *$0.0m
All      2,000  100.0%       2   $0.8m       0   0.0%       0   $0.0m

* Rests on fewer than 1 sample household, or is as weak as if it did.
! Leaving out one sample household would change this by more than half.
