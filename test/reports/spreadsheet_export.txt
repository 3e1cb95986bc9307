The proposal raises !$3,312.52.
Winners: 0 households gain $0.00.
Losers: 7 households lose !$3,312.52.
The sample of 2 stands for 7 households.
Rows left out for a weight of zero: 2.

Provisions, each introduced on top of those before it
Provision                           Cost  Winners  Losers  Sample
1. basic bracket changed     !-$9,875.02        0       7       2
2. personal allowance added   !$6,562.50        7       0       2
All                          !-$3,312.52        0       7       2

Revenue, by tenth of income before tax
Tenth  Lowest income  Households  Sample  Current law     Proposal         Cost  Average gain
1                  -           0       0       *$0.00       *$0.00       *$0.00             -
2         $30,000.50           3       1   !$7,500.13   !$7,812.65    !-$312.52     !-$125.01
3                  -           0       0       *$0.00       *$0.00       *$0.00             -
4                  -           0       0       *$0.00       *$0.00       *$0.00             -
5                  -           0       0       *$0.00       *$0.00       *$0.00             -
6                  -           0       0       *$0.00       *$0.00       *$0.00             -
7         $80,000.00           4       1  !$32,000.00  !$35,000.00  !-$3,000.00     !-$750.00
8                  -           0       0       *$0.00       *$0.00       *$0.00             -
9                  -           0       0       *$0.00       *$0.00       *$0.00             -
10                 -           0       0       *$0.00       *$0.00       *$0.00             -
All                            7       2  !$39,500.13  !$42,812.65  !-$3,312.52     !-$509.62

Winners and losers, by the same tenths
Tenth  Winners  Share  Sample   Gains  Losers   Share  Sample      Losses
1           *0      -       0  *$0.00      *0       -       0      *$0.00
2            0   0.0%       0   $0.00       3  100.0%       1    !$312.52
3           *0      -       0  *$0.00      *0       -       0      *$0.00
4           *0      -       0  *$0.00      *0       -       0      *$0.00
5           *0      -       0  *$0.00      *0       -       0      *$0.00
6           *0      -       0  *$0.00      *0       -       0      *$0.00
7            0   0.0%       0   $0.00       4  100.0%       1  !$3,000.00
8           *0      -       0  *$0.00      *0       -       0      *$0.00
9           *0      -       0  *$0.00      *0       -       0      *$0.00
10          *0      -       0  *$0.00      *0       -       0      *$0.00
All          0   0.0%       0   $0.00       7  100.0%       2  !$3,312.52

* Rests on fewer than 1 sample household, or is as weak as if it did.
! Leaving out one sample household would change this by more than half.
