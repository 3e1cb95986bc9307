The proposal costs *$4,600,000.00.
Winners: *300 households gain *$4,600,000.00.
Losers: *0 households lose *$0.00.
The sample of 4 stands for 400 households.

Provisions, each introduced on top of those before it
Provision                             Cost  Winners  Losers  Sample
1. standard bracket added   *$2,200,000.00     *200      *0       2
2. higher bracket added    *-$1,000,000.00       *0    *100       1
3. mid bracket repealed     *$2,600,000.00     *300      *0       3
4. top bracket repealed       *$800,000.00     *200      *0       2
All                         *$4,600,000.00     *300      *0       3
After provision 1 the brackets are out of order, which distorts the costs on either side.
After provision 2 the brackets are out of order, which distorts the costs on either side.
After provision 3 the brackets are out of order, which distorts the costs on either side.

Revenue, by tenth of income before tax
Tenth  Lowest income  Households  Sample     Current law        Proposal            Cost  Average gain
1                  -           0       0          *$0.00          *$0.00          *$0.00             -
2         $40,000.00         100       1          *$0.00          *$0.00          *$0.00        *$0.00
3                  -           0       0          *$0.00          *$0.00          *$0.00             -
4         $80,000.00         100       1    *$600,000.00          *$0.00    *$600,000.00    *$6,000.00
5                  -           0       0          *$0.00          *$0.00          *$0.00             -
6                  -           0       0          *$0.00          *$0.00          *$0.00             -
7        $130,000.00         100       1  *$2,200,000.00    *$400,000.00  *$1,800,000.00   *$18,000.00
8                  -           0       0          *$0.00          *$0.00          *$0.00             -
9        $200,000.00         100       1  *$5,000,000.00  *$2,800,000.00  *$2,200,000.00   *$22,000.00
10                 -           0       0          *$0.00          *$0.00          *$0.00             -
All                          400       4  *$7,800,000.00  *$3,200,000.00  *$4,600,000.00   *$11,500.00

Winners and losers, by the same tenths
Tenth  Winners    Share  Sample           Gains  Losers  Share  Sample  Losses
1           *0        -       0          *$0.00      *0      -       0  *$0.00
2           *0    *0.0%       0          *$0.00      *0  *0.0%       0  *$0.00
3           *0        -       0          *$0.00      *0      -       0  *$0.00
4         *100  *100.0%       1    *$600,000.00      *0  *0.0%       0  *$0.00
5           *0        -       0          *$0.00      *0      -       0  *$0.00
6           *0        -       0          *$0.00      *0      -       0  *$0.00
7         *100  *100.0%       1  *$1,800,000.00      *0  *0.0%       0  *$0.00
8           *0        -       0          *$0.00      *0      -       0  *$0.00
9         *100  *100.0%       1  *$2,200,000.00      *0  *0.0%       0  *$0.00
10          *0        -       0          *$0.00      *0      -       0  *$0.00
All       *300   *75.0%       3  *$4,600,000.00      *0  *0.0%       0  *$0.00

* Rests on fewer than 30 sample households, or is as weak as if it did.
! Leaving out one sample household would change this by more than half.
