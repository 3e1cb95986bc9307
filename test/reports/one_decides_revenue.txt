The proposal raises !$50,000.00.
Winners: 200 households gain $200,000.00.
Losers: 201 households lose *$250,000.00.
The sample of 401 stands for 401 households.

Provisions, each introduced on top of those before it
Provision                      Cost  Winners  Losers  Sample
1. a bracket added     -$450,000.00        0     401     401
2. child credit added   $400,000.00      200       0     200
All                    !-$50,000.00      200     201     401

Revenue, by tenth of income before tax
Tenth  Lowest income  Households  Sample  Current law     Proposal          Cost  Average gain
1                  -           0       0       *$0.00       *$0.00        *$0.00             -
2                  -           0       0       *$0.00       *$0.00        *$0.00             -
3                  -           0       0       *$0.00       *$0.00        *$0.00             -
4                  -           0       0       *$0.00       *$0.00        *$0.00             -
5         $10,000.00         400     400        $0.00       !$0.00        !$0.00        !$0.00
6                  -           0       0       *$0.00       *$0.00        *$0.00             -
7                  -           0       0       *$0.00       *$0.00        *$0.00             -
8                  -           0       0       *$0.00       *$0.00        *$0.00             -
9                  -           0       0       *$0.00       *$0.00        *$0.00             -
10       $500,000.00           1       1       *$0.00  *$50,000.00  *-$50,000.00  *-$50,000.00
All                          401     401        $0.00  !$50,000.00  !-$50,000.00     !-$124.69

Winners and losers, by the same tenths
Tenth  Winners  Share  Sample        Gains  Losers    Share  Sample        Losses
1           *0      -       0       *$0.00      *0        -       0        *$0.00
2           *0      -       0       *$0.00      *0        -       0        *$0.00
3           *0      -       0       *$0.00      *0        -       0        *$0.00
4           *0      -       0       *$0.00      *0        -       0        *$0.00
5          200  50.0%     200  $200,000.00     200    50.0%     200   $200,000.00
6           *0      -       0       *$0.00      *0        -       0        *$0.00
7           *0      -       0       *$0.00      *0        -       0        *$0.00
8           *0      -       0       *$0.00      *0        -       0        *$0.00
9           *0      -       0       *$0.00      *0        -       0        *$0.00
10          *0  *0.0%       0       *$0.00      *1  *100.0%       1   *$50,000.00
All        200  49.9%     200  $200,000.00     201    50.1%     201  *$250,000.00

* Rests on fewer than 30 sample households, or is as weak as if it did.
! Leaving out one sample household would change this by more than half.
