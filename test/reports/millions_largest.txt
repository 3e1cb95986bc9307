The proposal raises *$999,999,999,999,990.0m.
Winners: *0 households gain *$0.0m.
Losers: *1,000,000,000 households lose *$999,999,999,999,990.0m.
The sample of 1 stands for 1,000,000,000 households.

Provisions, each introduced on top of those before it
Provision                                  Cost  Winners          Losers  Sample
1. all bracket added  *-$999,999,999,999,990.0m       *0  *1,000,000,000       1
All                   *-$999,999,999,999,990.0m       *0  *1,000,000,000       1

Revenue, by tenth of income before tax
Tenth        Lowest income     Households  Sample  Current law                  Proposal                       Cost           Average gain
1                        -              0       0       *$0.0m                    *$0.0m                     *$0.0m                      -
2                        -              0       0       *$0.0m                    *$0.0m                     *$0.0m                      -
3                        -              0       0       *$0.0m                    *$0.0m                     *$0.0m                      -
4                        -              0       0       *$0.0m                    *$0.0m                     *$0.0m                      -
5                        -              0       0       *$0.0m                    *$0.0m                     *$0.0m                      -
6      $999,999,999,999.99  1,000,000,000       1       *$0.0m  *$999,999,999,999,990.0m  *-$999,999,999,999,990.0m  *-$999,999,999,999.99
7                        -              0       0       *$0.0m                    *$0.0m                     *$0.0m                      -
8                        -              0       0       *$0.0m                    *$0.0m                     *$0.0m                      -
9                        -              0       0       *$0.0m                    *$0.0m                     *$0.0m                      -
10                       -              0       0       *$0.0m                    *$0.0m                     *$0.0m                      -
All                         1,000,000,000       1       *$0.0m  *$999,999,999,999,990.0m  *-$999,999,999,999,990.0m  *-$999,999,999,999.99

Winners and losers, by the same tenths
Tenth  Winners  Share  Sample   Gains          Losers    Share  Sample                    Losses
1           *0      -       0  *$0.0m              *0        -       0                    *$0.0m
2           *0      -       0  *$0.0m              *0        -       0                    *$0.0m
3           *0      -       0  *$0.0m              *0        -       0                    *$0.0m
4           *0      -       0  *$0.0m              *0        -       0                    *$0.0m
5           *0      -       0  *$0.0m              *0        -       0                    *$0.0m
6           *0  *0.0%       0  *$0.0m  *1,000,000,000  *100.0%       1  *$999,999,999,999,990.0m
7           *0      -       0  *$0.0m              *0        -       0                    *$0.0m
8           *0      -       0  *$0.0m              *0        -       0                    *$0.0m
9           *0      -       0  *$0.0m              *0        -       0                    *$0.0m
10          *0      -       0  *$0.0m              *0        -       0                    *$0.0m
All         *0  *0.0%       0  *$0.0m  *1,000,000,000  *100.0%       1  *$999,999,999,999,990.0m

* Rests on fewer than 30 sample households, or is as weak as if it did.
! Leaving out one sample household would change this by more than half.
