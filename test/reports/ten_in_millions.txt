The proposal raises !$50.4m.
Winners: 496,115 households gain $489.1m.
Losers: 500,260 households lose !$539.5m.
The sample of 10 stands for 996,375 households.

Provisions, each introduced on top of those before it
Provision                       Cost  Winners   Losers  Sample
1. top bracket changed     !-$537.9m        0  204,184       2
2. child credit changed      $595.2m  593,571        0       6
3. energy credit repealed   -$107.7m        0  897,519       9
All                         !-$50.4m  496,115  500,260      10

Revenue, by tenth of income before tax
Tenth  Lowest income  Households  Sample  Current law    Proposal       Cost  Average gain
1          $8,200.00      98,856       1    *-$197.7m   *-$257.0m    *$59.3m      *$600.00
2         $19,500.50     108,655       1     *$101.1m    *$114.1m   *-$13.0m     *-$120.00
3         $28,000.00     101,563       1    *-$316.9m   *-$426.6m   *$109.7m    *$1,080.00
4         $37,250.00      94,167       1     *$254.7m    *$266.0m   *-$11.3m     *-$120.00
5         $46,000.00      99,621       1      *$67.7m     *$19.9m    *$47.8m      *$480.00
6         $58,900.00     100,829       1    *-$204.7m   *-$374.1m   *$169.4m    *$1,680.00
7         $72,000.00      93,253       1     *$576.3m    *$587.5m   *-$11.2m     *-$120.00
8         $95,400.00      95,246       1     *$344.8m    *$241.9m   *$102.9m    *$1,080.00
9        $141,000.00      97,456       1   *$1,440.4m  *$1,460.9m   *-$20.5m     *-$210.00
10       $265,000.25     106,728       1   *$5,761.2m  *$6,244.7m  *-$483.5m   *-$4,530.00
All                      996,375      10   !$7,826.9m  !$7,877.3m   !-$50.4m      !-$50.58

Winners and losers, by the same tenths
Tenth   Winners    Share  Sample     Gains    Losers    Share  Sample    Losses
1       *98,856  *100.0%       1   *$59.3m        *0    *0.0%       0    *$0.0m
2            *0    *0.0%       0    *$0.0m  *108,655  *100.0%       1   *$13.0m
3      *101,563  *100.0%       1  *$109.7m        *0    *0.0%       0    *$0.0m
4            *0    *0.0%       0    *$0.0m   *94,167  *100.0%       1   *$11.3m
5       *99,621  *100.0%       1   *$47.8m        *0    *0.0%       0    *$0.0m
6      *100,829  *100.0%       1  *$169.4m        *0    *0.0%       0    *$0.0m
7            *0    *0.0%       0    *$0.0m   *93,253  *100.0%       1   *$11.2m
8       *95,246  *100.0%       1  *$102.9m        *0    *0.0%       0    *$0.0m
9            *0    *0.0%       0    *$0.0m   *97,456  *100.0%       1   *$20.5m
10           *0    *0.0%       0    *$0.0m  *106,728  *100.0%       1  *$483.5m
All     496,115    49.8%       5   $489.1m   500,260    50.2%       5  !$539.5m

* Rests on fewer than 2 sample households, or is as weak as if it did.
! Leaving out one sample household would change this by more than half.
