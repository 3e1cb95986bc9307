The proposal raises *$0.0m.
Winners: *0 households gain *$0.0m.
Losers: *1 households lose *$0.0m.
The sample of 1 stands for 1 households.

Provisions, each introduced on top of those before it
Provision                Cost  Winners  Losers  Sample
1. flat bracket added  *$0.0m       *0      *1       1
All                    *$0.0m       *0      *1       1

Revenue, by tenth of income before tax
Tenth  Lowest income  Households  Sample  Current law  Proposal    Cost  Average gain
1                  -           0       0       *$0.0m    *$0.0m  *$0.0m             -
2                  -           0       0       *$0.0m    *$0.0m  *$0.0m             -
3                  -           0       0       *$0.0m    *$0.0m  *$0.0m             -
4                  -           0       0       *$0.0m    *$0.0m  *$0.0m             -
5                  -           0       0       *$0.0m    *$0.0m  *$0.0m             -
6        $499,999.90           1       1       *$0.0m    *$0.0m  *$0.0m  *-$49,999.99
7                  -           0       0       *$0.0m    *$0.0m  *$0.0m             -
8                  -           0       0       *$0.0m    *$0.0m  *$0.0m             -
9                  -           0       0       *$0.0m    *$0.0m  *$0.0m             -
10                 -           0       0       *$0.0m    *$0.0m  *$0.0m             -
All                            1       1       *$0.0m    *$0.0m  *$0.0m  *-$49,999.99

Winners and losers, by the same tenths
Tenth  Winners  Share  Sample   Gains  Losers    Share  Sample  Losses
1           *0      -       0  *$0.0m      *0        -       0  *$0.0m
2           *0      -       0  *$0.0m      *0        -       0  *$0.0m
3           *0      -       0  *$0.0m      *0        -       0  *$0.0m
4           *0      -       0  *$0.0m      *0        -       0  *$0.0m
5           *0      -       0  *$0.0m      *0        -       0  *$0.0m
6           *0  *0.0%       0  *$0.0m      *1  *100.0%       1  *$0.0m
7           *0      -       0  *$0.0m      *0        -       0  *$0.0m
8           *0      -       0  *$0.0m      *0        -       0  *$0.0m
9           *0      -       0  *$0.0m      *0        -       0  *$0.0m
10          *0      -       0  *$0.0m      *0        -       0  *$0.0m
All         *0  *0.0%       0  *$0.0m      *1  *100.0%       1  *$0.0m

* Rests on fewer than 30 sample households, or is as weak as if it did.
! Leaving out one sample household would change this by more than half.
