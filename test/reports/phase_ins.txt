The proposal costs $5,100.02.
Winners: 7 households gain $5,100.02.
Losers: 0 households lose $0.00.
The sample of 10 stands for 10 households.

Provisions, each introduced on top of those before it
Provision                     Cost  Winners  Losers  Sample
1. family credit added   $5,150.02        7       0       7
2. token credit changed   !-$50.00        0       1       1
All                      $5,100.02        7       0       7

Revenue, by tenth of income before tax
Tenth  Lowest income  Households  Sample  Current law    Proposal        Cost  Average gain
1         -$4,000.00           1       1        $0.00       $0.00       $0.00         $0.00
2          $2,500.00           1       1     !$250.00    !$250.00       $0.00         $0.00
3          $2,500.10           1       1     !$250.01    !$249.99      !$0.02        !$0.02
4          $3,100.00           1       1     !$310.00    !$260.00     !$50.00       !$50.00
5          $4,000.00           1       1     !$400.00       $0.00    !$400.00      !$400.00
6          $8,000.00           1       1     !$800.00    !$200.00    !$600.00      !$600.00
7          $9,000.00           1       1     !$900.00    !-$75.00    !$975.00      !$975.00
8                  -           0       0       *$0.00      *$0.00      *$0.00             -
9         $14,000.00           2       2   !$2,750.00   !-$325.00  !$3,075.00    !$1,537.50
10        $40,000.00           1       1   !$4,000.00  !$4,000.00       $0.00         $0.00
All                           10      10    $9,660.01  !$4,559.99   $5,100.02       $510.00

Winners and losers, by the same tenths
Tenth  Winners   Share  Sample       Gains  Losers  Share  Sample  Losses
1            0    0.0%       0       $0.00       0   0.0%       0   $0.00
2            0    0.0%       0       $0.00       0   0.0%       0   $0.00
3            1  100.0%       1      !$0.02       0   0.0%       0   $0.00
4            1  100.0%       1     !$50.00       0   0.0%       0   $0.00
5            1  100.0%       1    !$400.00       0   0.0%       0   $0.00
6            1  100.0%       1    !$600.00       0   0.0%       0   $0.00
7            1  100.0%       1    !$975.00       0   0.0%       0   $0.00
8           *0       -       0      *$0.00      *0      -       0  *$0.00
9            2  100.0%       2  !$3,075.00       0   0.0%       0   $0.00
10           0    0.0%       0       $0.00       0   0.0%       0   $0.00
All          7   70.0%       7   $5,100.02       0   0.0%       0   $0.00

* Rests on fewer than 1 sample household, or is as weak as if it did.
! Leaving out one sample household would change this by more than half.
