The proposal costs $1,868,330,455.31.
Winners: 1,585,941 households gain $2,054,091,685.94.
Losers: 682,851 households lose !$185,761,230.63.
The sample of 1,000 stands for 2,430,011 households.

Provisions, each introduced on top of those before it
Provision                                   Cost    Winners     Losers  Sample
1. personal allowance changed    $266,602,682.25  1,747,999          0     725
2. child credit changed        $2,018,805,537.34  1,154,901          0     472
3. millionaire bracket added   *-$164,797,768.79          0     *2,635       5
4. energy credit repealed       -$252,279,995.49          0  2,111,896     875
All                            $1,868,330,455.31  1,585,941    682,851     938

Revenue, by tenth of income before tax
Tenth  Lowest income  Households  Sample         Current law            Proposal               Cost  Average gain
1            $617.33     242,477      94      *$3,530,917.64    -$388,904,850.51    $392,435,768.15     $1,618.44
2         $14,662.80     244,015      97     *$41,511,042.56    -$359,439,935.34    $400,950,977.90     $1,643.14
3         $22,852.76     242,342      98     $119,847,547.17    -$138,573,290.39    $258,420,837.56     $1,066.35
4         $31,183.92     242,797      98     $212,072,410.48     -$26,654,714.23    $238,727,124.71       $983.24
5         $39,374.31     242,734      96     $368,790,954.77     $174,983,283.60   *$193,807,671.17      *$798.44
6         $48,312.22     244,055      96     $630,720,103.21     $512,748,224.29   *$117,971,878.92      *$483.38
7         $60,653.24     243,533     102   $1,319,275,748.50   $1,189,647,500.09    $129,628,248.41       $532.28
8         $84,124.12     243,010      97   $2,641,682,657.23   $2,520,772,516.13    $120,910,141.10       $497.55
9        $112,387.65     241,389      99   $4,738,854,364.49   $4,628,706,327.49    $110,148,037.00       $456.31
10       $164,392.45     243,658     123  $15,508,489,832.33  $15,603,160,061.94   *-$94,670,229.61     *-$388.54
All                    2,430,011   1,000  $25,584,775,578.38  $23,716,445,123.07  $1,868,330,455.31       $768.86

Winners and losers, by the same tenths
Tenth    Winners  Share  Sample              Gains   Losers   Share  Sample            Losses
1        118,853  49.0%      48    $394,249,611.65  *25,912  *10.7%       9    *$1,813,843.50
2        125,658  51.5%      50    $404,337,793.10  *67,942  *27.8%      27    *$3,386,815.20
3        132,839  54.8%      56    $262,752,220.16   96,412   39.8%      37    *$4,331,382.60
4        148,746  61.3%      62    $242,010,983.21   94,051   38.7%      36    *$3,283,858.50
5        152,536  62.8%      58   *$196,937,554.17   90,197   37.2%      38    *$3,129,883.00
6        139,720  57.2%      56   *$120,842,482.32  104,335   42.8%      40    *$2,870,603.40
7        192,081  78.9%      83    $130,167,761.01  *51,451  *21.1%      19      *$539,512.60
8        181,848  74.8%      75    $121,521,760.80  *61,162  *25.2%      22      *$611,619.70
9        180,550  74.8%      76    $110,756,423.80  *60,839  *25.2%      23      *$608,386.80
10       213,109  87.5%     108    *$70,515,095.72  *30,549  *12.5%      15  *$165,185,325.33
All    1,585,941  65.3%     672  $2,054,091,685.94  682,851   28.1%     266  !$185,761,230.63

* Rests on fewer than 30 sample households, or is as weak as if it did.
! Leaving out one sample household would change this by more than half.
