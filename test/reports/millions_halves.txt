The proposal costs *$0.3m.
Winners: *1,000 households gain *$0.3m.
Losers: *0 households lose *$0.0m.
The sample of 1 stands for 1,000 households.

Provisions, each introduced on top of those before it
Provision                Cost  Winners  Losers  Sample
1. child credit added  *$0.3m   *1,000      *0       1
All                    *$0.3m   *1,000      *0       1

Revenue, by tenth of income before tax
Tenth  Lowest income  Households  Sample  Current law  Proposal    Cost  Average gain
1                  -           0       0       *$0.0m    *$0.0m  *$0.0m             -
2                  -           0       0       *$0.0m    *$0.0m  *$0.0m             -
3                  -           0       0       *$0.0m    *$0.0m  *$0.0m             -
4                  -           0       0       *$0.0m    *$0.0m  *$0.0m             -
5                  -           0       0       *$0.0m    *$0.0m  *$0.0m             -
6         $20,000.00       1,000       1       *$0.0m   *-$0.3m  *$0.3m      *$250.00
7                  -           0       0       *$0.0m    *$0.0m  *$0.0m             -
8                  -           0       0       *$0.0m    *$0.0m  *$0.0m             -
9                  -           0       0       *$0.0m    *$0.0m  *$0.0m             -
10                 -           0       0       *$0.0m    *$0.0m  *$0.0m             -
All                        1,000       1       *$0.0m   *-$0.3m  *$0.3m      *$250.00

Winners and losers, by the same tenths
Tenth  Winners    Share  Sample   Gains  Losers  Share  Sample  Losses
1           *0        -       0  *$0.0m      *0      -       0  *$0.0m
2           *0        -       0  *$0.0m      *0      -       0  *$0.0m
3           *0        -       0  *$0.0m      *0      -       0  *$0.0m
4           *0        -       0  *$0.0m      *0      -       0  *$0.0m
5           *0        -       0  *$0.0m      *0      -       0  *$0.0m
6       *1,000  *100.0%       1  *$0.3m      *0  *0.0%       0  *$0.0m
7           *0        -       0  *$0.0m      *0      -       0  *$0.0m
8           *0        -       0  *$0.0m      *0      -       0  *$0.0m
9           *0        -       0  *$0.0m      *0      -       0  *$0.0m
10          *0        -       0  *$0.0m      *0      -       0  *$0.0m
All     *1,000  *100.0%       1  *$0.3m      *0  *0.0%       0  *$0.0m

* Rests on fewer than 30 sample households, or is as weak as if it did.
! Leaving out one sample household would change this by more than half.
