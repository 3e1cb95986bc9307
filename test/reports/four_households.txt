The proposal costs $4,300.00.
Winners: 5 households gain $5,000.00.
Losers: *7 households lose *$700.00.
The sample of 8 stands for 12 households.

Provisions, each introduced on top of those before it
Provision                     Cost  Winners  Losers  Sample
1. child credit added    $5,500.00        5       0       4
2. old credit repealed  -$1,200.00        0      12       8
All                      $4,300.00        5      *7       8

Revenue, by tenth of income before tax
Tenth  Lowest income  Households  Sample  Current law     Proposal       Cost  Average gain
1                  -           0       0       *$0.00       *$0.00     *$0.00             -
2                  -           0       0       *$0.00       *$0.00     *$0.00             -
3         $20,000.00           5       4    $9,500.00    $4,500.00  $5,000.00     $1,000.00
4                  -           0       0       *$0.00       *$0.00     *$0.00             -
5                  -           0       0       *$0.00       *$0.00     *$0.00             -
6                  -           0       0       *$0.00       *$0.00     *$0.00             -
7                  -           0       0       *$0.00       *$0.00     *$0.00             -
8         $50,000.00           7       4  *$34,300.00  *$35,000.00  *-$700.00     *-$100.00
9                  -           0       0       *$0.00       *$0.00     *$0.00             -
10                 -           0       0       *$0.00       *$0.00     *$0.00             -
All                           12       8   $43,800.00   $39,500.00  $4,300.00       $358.33

Winners and losers, by the same tenths
Tenth  Winners   Share  Sample      Gains  Losers    Share  Sample    Losses
1           *0       -       0     *$0.00      *0        -       0    *$0.00
2           *0       -       0     *$0.00      *0        -       0    *$0.00
3            5  100.0%       4  $5,000.00       0     0.0%       0     $0.00
4           *0       -       0     *$0.00      *0        -       0    *$0.00
5           *0       -       0     *$0.00      *0        -       0    *$0.00
6           *0       -       0     *$0.00      *0        -       0    *$0.00
7           *0       -       0     *$0.00      *0        -       0    *$0.00
8            0   *0.0%       0      $0.00      *7  *100.0%       4  *$700.00
9           *0       -       0     *$0.00      *0        -       0    *$0.00
10          *0       -       0     *$0.00      *0        -       0    *$0.00
All          5   41.7%       4  $5,000.00      *7   *58.3%       4  *$700.00

* Rests on fewer than 4 sample households, or is as weak as if it did.
! Leaving out one sample household would change this by more than half.
