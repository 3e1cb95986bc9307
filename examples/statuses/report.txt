The proposal costs $4,769,959.20.
Winners: 3,231 households gain $4,909,936.80.
Losers: 14 households lose !$139,977.60.
The sample of 12 stands for 4,885 households.

Provisions, each introduced on top of those before it
Provision                           Cost  Winners  Losers  Sample
1. top bracket changed     !-$139,977.60        0      14       2
2. earned credit changed   $1,219,936.80    1,951       0       3
3. child credit changed   !$3,690,000.00    1,280       0       3
All                        $4,769,959.20    3,231      14       8

Revenue, by tenth of income before tax
Tenth  Lowest income  Households  Sample      Current law         Proposal            Cost  Average gain
1          $6,000.00         900       1    *-$413,100.00    *-$826,200.00    *$413,100.00      *$459.00
2                  -           0       0           *$0.00           *$0.00          *$0.00             -
3          $9,000.00         700       1  *-$3,202,500.00  *-$5,320,000.00  *$2,117,500.00    *$3,025.00
4                  -           0       0           *$0.00           *$0.00          *$0.00             -
5         $15,000.00       1,131       3     -$552,298.37   -$1,369,135.17    !$816,836.80      !$722.54
6                  -           0       0           *$0.00           *$0.00          *$0.00             -
7         $35,000.00         560       2  !-$5,718,329.60  !-$7,280,829.60  *$1,562,500.00    *$2,790.18
8                  -           0       0           *$0.00           *$0.00          *$0.00             -
9        $120,000.00       1,550       2  !$18,899,475.00  !$18,899,475.00           $0.00         $0.00
10       $400,000.00          44       3   !$5,191,728.00    $5,331,705.60   !-$139,977.60   !-$3,181.31
All                        4,885      12  !$14,204,975.03   !$9,435,015.83   $4,769,959.20       $976.55

Winners and losers, by the same tenths
Tenth  Winners    Share  Sample           Gains  Losers  Share  Sample        Losses
1         *900  *100.0%       1    *$413,100.00      *0  *0.0%       0        *$0.00
2           *0        -       0          *$0.00      *0      -       0        *$0.00
3         *700  *100.0%       1  *$2,117,500.00      *0  *0.0%       0        *$0.00
4           *0        -       0          *$0.00      *0      -       0        *$0.00
5        1,131   100.0%       3    !$816,836.80       0   0.0%       0         $0.00
6           *0        -       0          *$0.00      *0      -       0        *$0.00
7         *500   *89.3%       1  *$1,562,500.00       0  *0.0%       0         $0.00
8           *0        -       0          *$0.00      *0      -       0        *$0.00
9            0     0.0%       0           $0.00       0   0.0%       0         $0.00
10           0     0.0%       0           $0.00      14  31.8%       2  !$139,977.60
All      3,231    66.1%       6   $4,909,936.80      14   0.3%       2  !$139,977.60

* Rests on fewer than 2 sample households, or is as weak as if it did.
! Leaving out one sample household would change this by more than half.
