The proposal costs !$108,000.00.
Winners: *1,080 households gain !$108,000.00.
Losers: 0 households lose $0.00.
The sample of 82 stands for 2,080 households.

Provisions, each introduced on top of those before it
Provision                      Cost  Winners  Losers  Sample
1. child credit added  !$108,000.00   *1,080       0      81
All                    !$108,000.00   *1,080       0      81

Revenue, by tenth of income before tax
Tenth  Lowest income  Households  Sample     Current law        Proposal          Cost  Average gain
1                  -           0       0          *$0.00          *$0.00        *$0.00             -
2                  -           0       0          *$0.00          *$0.00        *$0.00             -
3         $30,000.00       1,040      41  !$3,120,000.00  !$3,116,000.00     $4,000.00        *$3.85
4                  -           0       0          *$0.00          *$0.00        *$0.00             -
5                  -           0       0          *$0.00          *$0.00        *$0.00             -
6                  -           0       0          *$0.00          *$0.00        *$0.00             -
7                  -           0       0          *$0.00          *$0.00        *$0.00             -
8         $60,000.00       1,040      41  !$6,240,000.00  !$6,136,000.00  !$104,000.00      !$100.00
9                  -           0       0          *$0.00          *$0.00        *$0.00             -
10                 -           0       0          *$0.00          *$0.00        *$0.00             -
All                        2,080      82  !$9,360,000.00  !$9,252,000.00  !$108,000.00       !$51.92

Winners and losers, by the same tenths
Tenth  Winners    Share  Sample         Gains  Losers  Share  Sample  Losses
1           *0        -       0        *$0.00      *0      -       0  *$0.00
2           *0        -       0        *$0.00      *0      -       0  *$0.00
3           40    *3.8%      40     $4,000.00       0  *0.0%       0   $0.00
4           *0        -       0        *$0.00      *0      -       0  *$0.00
5           *0        -       0        *$0.00      *0      -       0  *$0.00
6           *0        -       0        *$0.00      *0      -       0  *$0.00
7           *0        -       0        *$0.00      *0      -       0  *$0.00
8       *1,040  *100.0%      41  !$104,000.00       0  *0.0%       0   $0.00
9           *0        -       0        *$0.00      *0      -       0  *$0.00
10          *0        -       0        *$0.00      *0      -       0  *$0.00
All     *1,080   *51.9%      81  !$108,000.00       0  *0.0%       0   $0.00

* Rests on fewer than 30 sample households, or is as weak as if it did.
! Leaving out one sample household would change this by more than half.
