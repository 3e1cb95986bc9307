The proposal costs *$900,000.00.
Winners: *200 households gain *$2,300,000.00.
Losers: *200 households lose *$1,400,000.00.
The sample of 4 stands for 400 households.

Provisions, each introduced on top of those before it
Provision                        Cost  Winners  Losers  Sample
1. a bracket changed   *$2,600,000.00     *400      *0       4
2. b bracket changed  *-$3,000,000.00       *0    *400       4
3. c bracket changed   *$1,300,000.00     *200    *200       4
All                      *$900,000.00     *200    *200       4
After provision 1 the brackets are out of order, which distorts the costs on either side.
After provision 2 the brackets are out of order, which distorts the costs on either side.

Revenue, by tenth of income before tax
Tenth  Lowest income  Households  Sample     Current law        Proposal             Cost  Average gain
1                  -           0       0          *$0.00          *$0.00           *$0.00             -
2         $40,000.00         100       1    *$400,000.00    *$800,000.00    *-$400,000.00   *-$4,000.00
3                  -           0       0          *$0.00          *$0.00           *$0.00             -
4         $80,000.00         100       1  *$1,100,000.00  *$2,100,000.00  *-$1,000,000.00  *-$10,000.00
5                  -           0       0          *$0.00          *$0.00           *$0.00             -
6                  -           0       0          *$0.00          *$0.00           *$0.00             -
7        $130,000.00         100       1  *$2,700,000.00  *$2,600,000.00     *$100,000.00    *$1,000.00
8                  -           0       0          *$0.00          *$0.00           *$0.00             -
9        $200,000.00         100       1  *$5,500,000.00  *$3,300,000.00   *$2,200,000.00   *$22,000.00
10                 -           0       0          *$0.00          *$0.00           *$0.00             -
All                          400       4  *$9,700,000.00  *$8,800,000.00     *$900,000.00    *$2,250.00

Winners and losers, by the same tenths
Tenth  Winners    Share  Sample           Gains  Losers    Share  Sample          Losses
1           *0        -       0          *$0.00      *0        -       0          *$0.00
2           *0    *0.0%       0          *$0.00    *100  *100.0%       1    *$400,000.00
3           *0        -       0          *$0.00      *0        -       0          *$0.00
4           *0    *0.0%       0          *$0.00    *100  *100.0%       1  *$1,000,000.00
5           *0        -       0          *$0.00      *0        -       0          *$0.00
6           *0        -       0          *$0.00      *0        -       0          *$0.00
7         *100  *100.0%       1    *$100,000.00      *0    *0.0%       0          *$0.00
8           *0        -       0          *$0.00      *0        -       0          *$0.00
9         *100  *100.0%       1  *$2,200,000.00      *0    *0.0%       0          *$0.00
10          *0        -       0          *$0.00      *0        -       0          *$0.00
All       *200   *50.0%       2  *$2,300,000.00    *200   *50.0%       2  *$1,400,000.00

* Rests on fewer than 30 sample households, or is as weak as if it did.
! Leaving out one sample household would change this by more than half.
