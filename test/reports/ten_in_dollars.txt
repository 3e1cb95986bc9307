The proposal raises !$50,395,137.60.
Winners: 496,115 households gain $489,078,186.00.
Losers: 500,260 households lose !$539,473,323.60.
The sample of 10 stands for 996,375 households.

Provisions, each introduced on top of those before it
Provision                               Cost  Winners   Losers  Sample
1. top bracket changed     !-$537,915,733.20        0  204,184       2
2. child credit changed      $595,222,842.00  593,571        0       6
3. energy credit repealed   -$107,702,246.40        0  897,519       9
All                         !-$50,395,137.60  496,115  500,260      10

Revenue, by tenth of income before tax
Tenth  Lowest income  Households  Sample         Current law            Proposal               Cost  Average gain
1          $8,200.00      98,856       1   *-$197,712,620.00   *-$257,026,406.00    *$59,313,786.00      *$600.00
2         $19,500.50     108,655       1    *$101,054,461.84    *$114,093,046.24   *-$13,038,584.40     *-$120.00
3         $28,000.00     101,563       1   *-$316,877,090.40   *-$426,565,314.00   *$109,688,223.60    *$1,080.00
4         $37,250.00      94,167       1    *$254,722,627.65    *$266,022,707.25   *-$11,300,079.60     *-$120.00
5         $46,000.00      99,621       1     *$67,742,511.20     *$19,924,268.00    *$47,818,243.20      *$480.00
6         $58,900.00     100,829       1   *-$204,682,606.10   *-$374,075,107.70   *$169,392,501.60    *$1,680.00
7         $72,000.00      93,253       1    *$576,305,332.20    *$587,495,727.00   *-$11,190,394.80     *-$120.00
8         $95,400.00      95,246       1    *$344,789,687.40    *$241,924,255.80   *$102,865,431.60    *$1,080.00
9        $141,000.00      97,456       1  *$1,440,398,645.40  *$1,460,864,390.70   *-$20,465,745.30     *-$210.00
10       $265,000.25     106,728       1  *$5,761,194,075.25  *$6,244,672,594.75  *-$483,478,519.50   *-$4,530.00
All                      996,375      10  !$7,826,935,024.44  !$7,877,330,162.04   !-$50,395,137.60      !-$50.58

Winners and losers, by the same tenths
Tenth   Winners    Share  Sample             Gains    Losers    Share  Sample            Losses
1       *98,856  *100.0%       1   *$59,313,786.00        *0    *0.0%       0            *$0.00
2            *0    *0.0%       0            *$0.00  *108,655  *100.0%       1   *$13,038,584.40
3      *101,563  *100.0%       1  *$109,688,223.60        *0    *0.0%       0            *$0.00
4            *0    *0.0%       0            *$0.00   *94,167  *100.0%       1   *$11,300,079.60
5       *99,621  *100.0%       1   *$47,818,243.20        *0    *0.0%       0            *$0.00
6      *100,829  *100.0%       1  *$169,392,501.60        *0    *0.0%       0            *$0.00
7            *0    *0.0%       0            *$0.00   *93,253  *100.0%       1   *$11,190,394.80
8       *95,246  *100.0%       1  *$102,865,431.60        *0    *0.0%       0            *$0.00
9            *0    *0.0%       0            *$0.00   *97,456  *100.0%       1   *$20,465,745.30
10           *0    *0.0%       0            *$0.00  *106,728  *100.0%       1  *$483,478,519.50
All     496,115    49.8%       5   $489,078,186.00   500,260    50.2%       5  !$539,473,323.60

* Rests on fewer than 2 sample households, or is as weak as if it did.
! Leaving out one sample household would change this by more than half.
