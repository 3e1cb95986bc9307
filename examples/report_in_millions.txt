The proposal costs $1,868.3m.
Winners: 1,585,941 households gain $2,054.1m.
Losers: 682,851 households lose !$185.8m.
The sample of 1,000 stands for 2,430,011 households.

Provisions, each introduced on top of those before it
Provision                           Cost    Winners     Losers  Sample
1. personal allowance changed    $266.6m  1,747,999          0     725
2. child credit changed        $2,018.8m  1,154,901          0     472
3. millionaire bracket added   *-$164.8m          0     *2,635       5
4. energy credit repealed       -$252.3m          0  2,111,896     875
All                            $1,868.3m  1,585,941    682,851     938

Revenue, by tenth of income before tax
Tenth  Lowest income  Households  Sample  Current law    Proposal       Cost  Average gain
1            $617.33     242,477      94       *$3.5m    -$388.9m    $392.4m     $1,618.44
2         $14,662.80     244,015      97      *$41.5m    -$359.4m    $401.0m     $1,643.14
3         $22,852.76     242,342      98      $119.8m    -$138.6m    $258.4m     $1,066.35
4         $31,183.92     242,797      98      $212.1m     -$26.7m    $238.7m       $983.24
5         $39,374.31     242,734      96      $368.8m     $175.0m   *$193.8m      *$798.44
6         $48,312.22     244,055      96      $630.7m     $512.7m   *$118.0m      *$483.38
7         $60,653.24     243,533     102    $1,319.3m   $1,189.6m    $129.6m       $532.28
8         $84,124.12     243,010      97    $2,641.7m   $2,520.8m    $120.9m       $497.55
9        $112,387.65     241,389      99    $4,738.9m   $4,628.7m    $110.1m       $456.31
10       $164,392.45     243,658     123   $15,508.5m  $15,603.2m   *-$94.7m     *-$388.54
All                    2,430,011   1,000   $25,584.8m  $23,716.4m  $1,868.3m       $768.86

Winners and losers, by the same tenths
Tenth    Winners  Share  Sample      Gains   Losers   Share  Sample    Losses
1        118,853  49.0%      48    $394.2m  *25,912  *10.7%       9    *$1.8m
2        125,658  51.5%      50    $404.3m  *67,942  *27.8%      27    *$3.4m
3        132,839  54.8%      56    $262.8m   96,412   39.8%      37    *$4.3m
4        148,746  61.3%      62    $242.0m   94,051   38.7%      36    *$3.3m
5        152,536  62.8%      58   *$196.9m   90,197   37.2%      38    *$3.1m
6        139,720  57.2%      56   *$120.8m  104,335   42.8%      40    *$2.9m
7        192,081  78.9%      83    $130.2m  *51,451  *21.1%      19    *$0.5m
8        181,848  74.8%      75    $121.5m  *61,162  *25.2%      22    *$0.6m
9        180,550  74.8%      76    $110.8m  *60,839  *25.2%      23    *$0.6m
10       213,109  87.5%     108    *$70.5m  *30,549  *12.5%      15  *$165.2m
All    1,585,941  65.3%     672  $2,054.1m  682,851   28.1%     266  !$185.8m

* Rests on fewer than 30 sample households, or is as weak as if it did.
! Leaving out one sample household would change this by more than half.
