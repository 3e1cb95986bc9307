The proposal costs !$30,000.00.
Winners: 6 households gain !$30,000.00.
Losers: 0 households lose $0.00.
The sample of 5 stands for 10 households.

Provisions, each introduced on top of those before it
Provision                      Cost  Winners  Losers  Sample
1. mid bracket changed  !$22,000.00        6       0       2
2. top bracket changed   *$8,000.00       *4       0       1
All                     !$30,000.00        6       0       2

Revenue, by tenth of income before tax
Tenth  Lowest income  Households  Sample   Current law     Proposal         Cost  Average gain
1                  -           0       0        *$0.00       *$0.00       *$0.00             -
2           -$500.00           2       2         $0.00        $0.00        $0.00         $0.00
3                  -           0       0        *$0.00       *$0.00       *$0.00             -
4              $0.00           2       1        *$0.00       *$0.00       *$0.00        *$0.00
5                  -           0       0        *$0.00       *$0.00       *$0.00             -
6         $60,000.00           2       1   *$14,000.00  *$12,000.00   *$2,000.00    *$1,000.00
7                  -           0       0        *$0.00       *$0.00       *$0.00             -
8                  -           0       0        *$0.00       *$0.00       *$0.00             -
9        $120,000.00           4       1   *$92,000.00  *$64,000.00  *$28,000.00    *$7,000.00
10                 -           0       0        *$0.00       *$0.00       *$0.00             -
All                           10       5  !$106,000.00  !$76,000.00  !$30,000.00    !$3,000.00

Winners and losers, by the same tenths
Tenth  Winners    Share  Sample        Gains  Losers  Share  Sample  Losses
1           *0        -       0       *$0.00      *0      -       0  *$0.00
2            0     0.0%       0        $0.00       0   0.0%       0   $0.00
3           *0        -       0       *$0.00      *0      -       0  *$0.00
4           *0    *0.0%       0       *$0.00      *0  *0.0%       0  *$0.00
5           *0        -       0       *$0.00      *0      -       0  *$0.00
6           *2  *100.0%       1   *$2,000.00      *0  *0.0%       0  *$0.00
7           *0        -       0       *$0.00      *0      -       0  *$0.00
8           *0        -       0       *$0.00      *0      -       0  *$0.00
9           *4  *100.0%       1  *$28,000.00      *0  *0.0%       0  *$0.00
10          *0        -       0       *$0.00      *0      -       0  *$0.00
All          6    60.0%       2  !$30,000.00       0   0.0%       0   $0.00

* Rests on fewer than 2 sample households, or is as weak as if it did.
! Leaving out one sample household would change this by more than half.
