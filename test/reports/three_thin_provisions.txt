The proposal raises *$91,000.00.
Winners: 0 households gain $0.00.
Losers: 1,000 households lose *$91,000.00.
The sample of 100 stands for 1,000 households.

Provisions, each introduced on top of those before it
Provision                         Cost  Winners  Losers  Sample
1. top bracket added      *-$30,000.00        0     *30       3
2. basic credit repealed    -$1,000.00        0   1,000     100
3. low credit repealed    *-$30,000.00        0     *30       3
4. child credit repealed  *-$30,000.00        0     *30       3
All                       *-$91,000.00        0   1,000     100

Revenue, by tenth of income before tax
Tenth  Lowest income  Households  Sample    Current law       Proposal          Cost  Average gain
1          $5,000.00          30       3   *-$15,030.00    *$15,000.00  *-$30,030.00   *-$1,001.00
2                  -           0       0         *$0.00         *$0.00        *$0.00             -
3         $20,000.00         450      45    $899,550.00    $900,000.00      -$450.00        -$1.00
4                  -           0       0         *$0.00         *$0.00        *$0.00             -
5         $30,000.00          30       3    *$59,970.00    *$90,000.00  *-$30,030.00   *-$1,001.00
6                  -           0       0         *$0.00         *$0.00        *$0.00             -
7                  -           0       0         *$0.00         *$0.00        *$0.00             -
8         $50,000.00         460      46  $2,299,540.00  $2,300,000.00      -$460.00        -$1.00
9                  -           0       0         *$0.00         *$0.00        *$0.00             -
10       $200,000.00          30       3   *$599,970.00   *$630,000.00  *-$30,030.00   *-$1,001.00
All                        1,000     100  $3,844,000.00  $3,935,000.00  *-$91,000.00      *-$91.00

Winners and losers, by the same tenths
Tenth  Winners  Share  Sample   Gains  Losers    Share  Sample       Losses
1           *0  *0.0%       0  *$0.00     *30  *100.0%       3  *$30,030.00
2           *0      -       0  *$0.00      *0        -       0       *$0.00
3            0   0.0%       0   $0.00     450   100.0%      45      $450.00
4           *0      -       0  *$0.00      *0        -       0       *$0.00
5           *0  *0.0%       0  *$0.00     *30  *100.0%       3  *$30,030.00
6           *0      -       0  *$0.00      *0        -       0       *$0.00
7           *0      -       0  *$0.00      *0        -       0       *$0.00
8            0   0.0%       0   $0.00     460   100.0%      46      $460.00
9           *0      -       0  *$0.00      *0        -       0       *$0.00
10          *0  *0.0%       0  *$0.00     *30  *100.0%       3  *$30,030.00
All          0   0.0%       0   $0.00   1,000   100.0%     100  *$91,000.00

* Rests on fewer than 30 sample households, or is as weak as if it did.
! Leaving out one sample household would change this by more than half.
