The proposal costs $6,048,899,345.91.
Winners: 1,058,993 households gain $6,048,899,345.91.
Losers: 0 households lose $0.00.
The sample of 6 stands for 1,058,995 households.

Provisions, each introduced on top of those before it
Provision                                    Cost    Winners  Losers  Sample
1. personal allowance changed     $113,899,345.91  1,058,993       0       4
2. child credit added          !$5,935,000,000.00    200,000       0       2
All                             $6,048,899,345.91  1,058,993       0       4

Revenue, by tenth of income before tax
Tenth  Lowest income  Households  Sample         Current law            Proposal                Cost  Average gain
1                  -           0       0              *$0.00              *$0.00              *$0.00             -
2                  -           0       0              *$0.00              *$0.00              *$0.00             -
3                  -           0       0              *$0.00              *$0.00              *$0.00             -
4                  -           0       0              *$0.00              *$0.00              *$0.00             -
5         $50,000.00     858,993       2  !$3,521,873,182.31  !$3,435,973,836.40     !$85,899,345.91      !$100.00
6                  -           0       0              *$0.00              *$0.00              *$0.00             -
7                  -           0       0              *$0.00              *$0.00              *$0.00             -
8                  -           0       0              *$0.00              *$0.00              *$0.00             -
9                  -           0       0              *$0.00              *$0.00              *$0.00             -
10       $320,000.00     200,002       4   $6,052,294,967.30     !$89,294,967.30  !$5,963,000,000.00   !$29,814.70
All                    1,058,995       6   $9,574,168,149.61   $3,525,268,803.70   $6,048,899,345.91     $5,711.92

Winners and losers, by the same tenths
Tenth    Winners   Share  Sample               Gains  Losers  Share  Sample  Losses
1             *0       -       0              *$0.00      *0      -       0  *$0.00
2             *0       -       0              *$0.00      *0      -       0  *$0.00
3             *0       -       0              *$0.00      *0      -       0  *$0.00
4             *0       -       0              *$0.00      *0      -       0  *$0.00
5        858,993  100.0%       2     !$85,899,345.91       0   0.0%       0   $0.00
6             *0       -       0              *$0.00      *0      -       0  *$0.00
7             *0       -       0              *$0.00      *0      -       0  *$0.00
8             *0       -       0              *$0.00      *0      -       0  *$0.00
9             *0       -       0              *$0.00      *0      -       0  *$0.00
10       200,000  100.0%       2  !$5,963,000,000.00       0   0.0%       0   $0.00
All    1,058,993  100.0%       4   $6,048,899,345.91       0   0.0%       0   $0.00

* Rests on fewer than 2 sample households, or is as weak as if it did.
! Leaving out one sample household would change this by more than half.
