The proposal costs !$1,900,000.00.
Winners: 200 households gain !$1,900,000.00.
Losers: 0 households lose $0.00.
The sample of 4 stands for 400 households.

Provisions, each introduced on top of those before it
Provision                             Cost  Winners  Losers  Sample
1. middle bracket changed   !$2,000,000.00      200       0       2
2. top bracket changed       !-$100,000.00        0     100       1
3. bereaved credit changed          *$0.00        0       0       0
All                         !$1,900,000.00      200       0       2
After provision 1 the brackets are out of order, which distorts the costs on either side.

Revenue, by tenth of income before tax
Tenth  Lowest income  Households  Sample     Current law        Proposal            Cost  Average gain
1                  -           0       0          *$0.00          *$0.00          *$0.00             -
2         $30,000.00         100       1    !$350,000.00    !$350,000.00           $0.00         $0.00
3                  -           0       0          *$0.00          *$0.00          *$0.00             -
4         $70,000.00         100       1    !$900,000.00    !$700,000.00    !$200,000.00    !$2,000.00
5                  -           0       0          *$0.00          *$0.00          *$0.00             -
6                  -           0       0          *$0.00          *$0.00          *$0.00             -
7         $90,000.00         100       1    !$900,000.00    !$900,000.00           $0.00         $0.00
8                  -           0       0          *$0.00          *$0.00          *$0.00             -
9        $250,000.00         100       1  !$6,000,000.00  !$4,300,000.00  !$1,700,000.00   !$17,000.00
10                 -           0       0          *$0.00          *$0.00          *$0.00             -
All                          400       4  !$8,150,000.00  !$6,250,000.00  !$1,900,000.00    !$4,750.00

Winners and losers, by the same tenths
Tenth  Winners   Share  Sample           Gains  Losers  Share  Sample  Losses
1           *0       -       0          *$0.00      *0      -       0  *$0.00
2            0    0.0%       0           $0.00       0   0.0%       0   $0.00
3           *0       -       0          *$0.00      *0      -       0  *$0.00
4          100  100.0%       1    !$200,000.00       0   0.0%       0   $0.00
5           *0       -       0          *$0.00      *0      -       0  *$0.00
6           *0       -       0          *$0.00      *0      -       0  *$0.00
7            0    0.0%       0           $0.00       0   0.0%       0   $0.00
8           *0       -       0          *$0.00      *0      -       0  *$0.00
9          100  100.0%       1  !$1,700,000.00       0   0.0%       0   $0.00
10          *0       -       0          *$0.00      *0      -       0  *$0.00
All        200   50.0%       2  !$1,900,000.00       0   0.0%       0   $0.00

* Rests on fewer than 1 sample household, or is as weak as if it did.
! Leaving out one sample household would change this by more than half.
