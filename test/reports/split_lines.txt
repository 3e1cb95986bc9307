The proposal costs $0.00.
Winners: 0 households gain $0.00.
Losers: 0 households lose $0.00.
The sample of 4 stands for 400 households.

The two sets of rules are the same.

Revenue, by tenth of income before tax
Tenth  Lowest income  Households  Sample     Current law        Proposal    Cost  Average gain
1                  -           0       0          *$0.00          *$0.00  *$0.00             -
2         $30,000.00         100       1    !$300,000.00    !$300,000.00   $0.00         $0.00
3                  -           0       0          *$0.00          *$0.00  *$0.00             -
4         $70,000.00         100       1    !$420,000.00    !$420,000.00   $0.00         $0.00
5                  -           0       0          *$0.00          *$0.00  *$0.00             -
6                  -           0       0          *$0.00          *$0.00  *$0.00             -
7         $90,000.00         100       1    !$700,000.00    !$700,000.00   $0.00         $0.00
8                  -           0       0          *$0.00          *$0.00  *$0.00             -
9        $250,000.00         100       1  !$2,020,000.00  !$2,020,000.00   $0.00         $0.00
10                 -           0       0          *$0.00          *$0.00  *$0.00             -
All                          400       4  !$3,440,000.00  !$3,440,000.00   $0.00         $0.00

Winners and losers, by the same tenths
Tenth  Winners  Share  Sample   Gains  Losers  Share  Sample  Losses
1           *0      -       0  *$0.00      *0      -       0  *$0.00
2            0   0.0%       0   $0.00       0   0.0%       0   $0.00
3           *0      -       0  *$0.00      *0      -       0  *$0.00
4            0   0.0%       0   $0.00       0   0.0%       0   $0.00
5           *0      -       0  *$0.00      *0      -       0  *$0.00
6           *0      -       0  *$0.00      *0      -       0  *$0.00
7            0   0.0%       0   $0.00       0   0.0%       0   $0.00
8           *0      -       0  *$0.00      *0      -       0  *$0.00
9            0   0.0%       0   $0.00       0   0.0%       0   $0.00
10          *0      -       0  *$0.00      *0      -       0  *$0.00
All          0   0.0%       0   $0.00       0   0.0%       0   $0.00

* Rests on fewer than 1 sample household, or is as weak as if it did.
! Leaving out one sample household would change this by more than half.
