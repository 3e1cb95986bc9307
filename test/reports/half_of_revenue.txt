The proposal costs *$0.19.
Winners: *19 households gain *$0.19.
Losers: 0 households lose $0.00.
The sample of 40 stands for 40 households.

Provisions, each introduced on top of those before it
Provision                  Cost  Winners  Losers  Sample
1. child credit changed  *$0.19      *19       0      19
All                      *$0.19      *19       0      19

Revenue, by tenth of income before tax
Tenth  Lowest income  Households  Sample  Current law    Proposal    Cost  Average gain
1                  -           0       0       *$0.00      *$0.00  *$0.00             -
2                  -           0       0       *$0.00      *$0.00  *$0.00             -
3                  -           0       0       *$0.00      *$0.00  *$0.00             -
4                  -           0       0       *$0.00      *$0.00  *$0.00             -
5                  -           0       0       *$0.00      *$0.00  *$0.00             -
6         $10,000.00          40      40    $2,000.00  !$1,999.81  *$0.19        *$0.00
7                  -           0       0       *$0.00      *$0.00  *$0.00             -
8                  -           0       0       *$0.00      *$0.00  *$0.00             -
9                  -           0       0       *$0.00      *$0.00  *$0.00             -
10                 -           0       0       *$0.00      *$0.00  *$0.00             -
All                           40      40    $2,000.00  !$1,999.81  *$0.19        *$0.00

Winners and losers, by the same tenths
Tenth  Winners   Share  Sample   Gains  Losers  Share  Sample  Losses
1           *0       -       0  *$0.00      *0      -       0  *$0.00
2           *0       -       0  *$0.00      *0      -       0  *$0.00
3           *0       -       0  *$0.00      *0      -       0  *$0.00
4           *0       -       0  *$0.00      *0      -       0  *$0.00
5           *0       -       0  *$0.00      *0      -       0  *$0.00
6          *19  *47.5%      19  *$0.19       0   0.0%       0   $0.00
7           *0       -       0  *$0.00      *0      -       0  *$0.00
8           *0       -       0  *$0.00      *0      -       0  *$0.00
9           *0       -       0  *$0.00      *0      -       0  *$0.00
10          *0       -       0  *$0.00      *0      -       0  *$0.00
All        *19  *47.5%      19  *$0.19       0   0.0%       0   $0.00

* Rests on fewer than 30 sample households, or is as weak as if it did.
! Leaving out one sample household would change this by more than half.
