id,weight,income,adults,children
1,2056.20,47533.42,2,0
2,1972.15,38001.82,2,0
3,3623.92,38918.94,3,1
4,2093.98,9343.42,2,0
5,2420.38,11913.55,3,1
6,2063.09,4180.94,2,0
7,2670.03,169851.00,1,1
8,2296.95,73576.41,2,0
9,3144.10,11038.23,3,0
10,1574.34,57892.36,2,0
11,2179.16,15517.21,2,2
12,2201.01,36463.87,1,3
13,3211.33,67916.54,3,0
14,1491.60,143465.75,1,1
15,3101.60,23883.35,1,1
16,1854.27,4372.27,2,2
17,1743.48,51815.41,1,1
18,1763.22,12793.81,2,0
19,1925.95,29671.62,1,0
20,1350.52,43919.12,3,0
21,409.66,624777.91,2,1
22,1420.52,122483.85,1,2
23,1463.56,35378.00,1,1
24,3000.45,12286.10,1,0
25,1748.24,173467.29,2,0
26,2085.77,27048.66,1,0
27,1571.73,5805.45,1,2
28,3612.80,174434.11,2,0
29,1483.27,46641.92,3,1
30,3259.59,11487.94,1,2
31,3515.21,60153.48,1,0
32,1727.47,80915.02,1,1
33,2428.24,27575.61,1,0
34,1298.00,102423.12,1,0
35,3330.77,77471.53,1,0
36,3037.71,19432.96,1,1
37,3180.26,451909.94,3,3
38,2397.50,20514.98,2,0
39,2502.90,88468.69,2,3
40,2917.51,33635.92,2,0
41,2895.24,42808.46,1,3
42,3239.46,21705.17,2,1
43,2621.01,37755.67,2,1
44,1577.28,69272.37,2,1
45,2771.86,18291.78,1,2
46,2552.14,52071.13,2,0
47,1314.09,99414.32,2,0
48,2981.22,22817.63,2,1
49,3465.77,52057.24,2,2
50,3042.41,95915.44,3,0
51,2228.54,113414.07,2,1
52,3085.79,19136.43,1,0
53,2209.08,43588.52,2,0
54,2618.89,155194.21,2,0
55,2073.24,34741.07,2,0
56,3347.30,35574.79,1,0
57,2544.18,40080.10,2,2
58,3662.28,118170.15,3,1
59,3073.52,51711.27,3,3
60,1972.53,67236.12,1,1
61,2390.78,40412.16,1,0
62,3638.25,40679.20,2,1
63,1457.46,9712.55,2,3
64,2171.26,121945.36,2,2
65,2232.20,56414.24,3,2
66,2815.24,13996.64,2,0
67,2533.38,74610.20,1,2
68,3198.05,18815.47,2,0
69,2054.77,153226.42,1,1
70,1889.64,217696.38,1,1
71,2733.67,106095.03,2,0
72,1688.27,98155.97,3,0
73,2097.93,82675.91,3,0
74,1393.92,54719.37,3,3
75,2792.45,60731.02,3,2
76,3316.25,244776.67,2,0
77,1911.72,46852.18,1,0
78,3081.00,178918.28,1,0
79,1690.38,312361.87,3,1
80,3333.89,214297.11,3,0
81,1433.43,74457.67,2,3
82,3186.10,24342.17,1,2
83,1700.88,21516.45,2,1
84,3186.78,33719.19,3,0
85,3558.07,38230.67,1,0
86,2236.95,42010.18,1,1
87,1488.52,62272.37,3,0
88,2209.39,14268.33,3,1
89,3192.63,139344.68,2,1
90,2768.63,31274.64,2,0
91,3198.55,51512.42,2,1
92,1739.64,35544.85,1,0
93,2384.60,36949.21,2,0
94,647.55,312615.75,1,0
95,2320.00,15857.70,2,1
96,3069.92,103517.42,2,1
97,705.57,425791.00,2,2
98,3617.87,16959.45,2,0
99,2104.87,42433.61,1,1
100,3731.69,70651.83,2,1
101,1983.22,104209.21,2,0
102,2363.78,51535.44,1,3
103,2034.45,53925.42,1,1
104,1717.96,80124.09,2,3
105,2685.82,31286.81,2,0
106,1287.18,84890.63,2,1
107,1652.63,93813.66,2,2
108,3205.08,105031.78,1,1
109,3717.25,52005.39,2,0
110,2514.37,76115.46,3,2
111,2293.66,80326.73,3,0
112,2680.87,34841.71,3,1
113,2433.41,98587.89,3,0
114,1367.80,18878.79,3,0
115,2539.28,104497.89,1,0
116,2186.01,38713.03,1,3
117,1652.19,321521.83,1,1
118,3292.74,201939.88,1,3
119,2638.27,47678.43,1,2
120,1374.95,39508.75,2,0
121,3485.26,17787.32,2,0
122,2702.96,94621.25,2,2
123,1702.04,270904.51,2,0
124,2124.40,84475.68,1,2
125,2933.91,10739.80,1,0
126,1801.16,166596.07,1,1
127,2063.57,28994.36,2,1
128,2463.20,361720.10,1,1
129,2467.60,8844.25,2,2
130,2953.20,32679.71,1,1
131,2571.31,32273.30,1,0
132,2096.29,24072.18,1,1
133,1958.20,19390.68,2,0
134,3103.95,10780.87,1,0
135,2075.42,158349.34,2,1
136,1858.04,24272.72,2,1
137,2726.34,123933.92,2,0
138,2323.68,70641.54,2,1
139,656.99,614240.53,2,1
140,3492.06,731542.47,1,2
141,3189.96,91340.94,1,0
142,3399.88,54575.14,2,1
143,3704.24,33666.33,2,1
144,2737.78,26847.67,2,2
145,2289.89,27343.35,1,1
146,2253.24,21116.06,2,0
147,3373.09,7113.68,1,2
148,3398.18,39938.12,1,0
149,3426.86,53818.98,3,2
150,2837.08,55397.95,3,2
151,2210.41,17155.99,3,0
152,2039.74,44890.95,2,2
153,3553.76,5287.94,3,0
154,599.74,473208.36,2,0
155,1785.01,139996.77,2,1
156,1323.36,95963.93,2,0
157,3295.95,22568.49,2,0
158,2778.53,36917.27,2,0
159,2273.75,22686.46,1,2
160,1970.17,201379.68,1,3
161,275.27,499602.72,2,2
162,1536.52,23321.35,1,0
163,2094.41,4101.54,1,3
164,2109.76,7657.49,1,2
165,2856.37,18425.45,1,0
166,2549.84,174751.70,3,0
167,1259.14,23159.04,2,0
168,3396.42,11332.23,2,0
169,3635.64,42170.77,2,1
170,1574.69,44171.12,1,3
171,2155.33,88256.55,2,1
172,2717.44,129228.29,3,0
173,2799.43,37016.90,1,3
174,1872.85,98716.20,1,2
175,2303.71,136240.08,2,1
176,1918.34,36013.54,3,1
177,3325.71,134539.58,1,3
178,2229.88,69444.03,1,1
179,2426.72,33493.03,2,3
180,1731.75,43638.47,2,0
181,2733.83,3546.88,1,1
182,1453.91,32943.42,2,2
183,3211.95,21953.95,3,1
184,1534.49,70900.35,2,3
185,3692.64,32656.61,2,0
186,2501.38,26016.14,1,1
187,2735.22,50056.97,2,1
188,3588.25,286406.35,2,0
189,3740.77,62858.08,3,2
190,2120.10,21299.22,2,0
191,1392.61,25107.60,3,2
192,1415.11,188266.65,2,0
193,3349.78,6885.87,1,0
194,1399.15,119051.40,3,3
195,1725.45,44552.66,2,0
196,2780.61,138168.57,1,0
197,538.11,309585.74,1,3
198,960.40,4056945.89,1,3
199,1961.93,31203.45,1,2
200,1424.59,38882.62,1,0
201,1977.94,88509.31,2,0
202,2798.13,141436.49,2,0
203,3688.87,45842.79,2,3
204,2546.81,77089.54,1,2
205,3177.70,14684.69,2,1
206,1510.70,194602.35,2,0
207,2164.04,6076.45,1,3
208,2583.84,114385.74,3,0
209,2377.73,31084.17,2,0
210,3655.51,99197.50,1,0
211,3650.64,26749.23,1,0
212,2511.00,102469.73,1,1
213,2599.97,42436.74,3,0
214,2731.18,96272.32,1,1
215,1268.92,33648.42,1,0
216,3666.14,78095.27,2,3
217,268.46,454984.64,3,0
218,1263.79,34368.24,2,1
219,1988.02,80320.66,1,0
220,3404.17,37560.26,1,1
221,1863.43,151161.93,2,2
222,907.94,311253.04,2,1
223,1719.17,85340.75,2,2
224,2623.31,62578.39,1,0
225,2737.48,9322.17,1,0
226,1606.63,15826.05,2,0
227,2079.73,64813.00,2,0
228,2417.98,59103.25,1,2
229,2741.12,71301.53,1,0
230,2485.51,111423.97,2,1
231,2902.20,8026.07,3,0
232,2117.82,70600.92,2,2
233,1320.62,61139.51,3,0
234,1406.56,57539.85,2,0
235,3427.32,54561.87,2,0
236,2225.62,27492.89,3,0
237,2289.82,13903.37,2,0
238,1721.28,30173.23,3,3
239,2053.82,86824.64,2,1
240,3104.34,84995.51,1,0
241,3007.84,43856.27,2,2
242,2841.20,30953.61,3,0
243,3294.10,221283.76,3,0
244,1897.00,65369.57,2,3
245,1718.47,81330.86,2,2
246,3398.35,10187.47,3,1
247,3206.92,22277.24,2,0
248,2030.67,9589.14,2,1
249,3667.63,84385.14,1,1
250,3539.83,12013.46,3,0
251,3611.40,154379.19,1,0
252,2775.25,35191.33,1,1
253,1767.29,117808.51,3,0
254,1427.14,41867.13,3,0
255,2426.29,31183.92,3,1
256,3739.56,19226.00,3,3
257,1959.42,8577.62,1,0
258,1649.04,197367.32,2,1
259,3367.93,142646.29,1,0
260,1448.69,111848.20,2,3
261,3289.60,25270.51,2,0
262,1888.15,146065.93,3,3
263,1328.67,366175.16,2,0
264,2804.90,12678.06,3,2
265,3640.13,33000.35,2,0
266,3256.92,41224.59,2,0
267,3133.71,53135.40,2,2
268,1308.21,24341.35,2,1
269,3148.43,26203.14,2,0
270,1856.41,82057.11,2,1
271,1408.72,55854.07,2,0
272,2396.44,24744.41,3,3
273,3439.07,14471.92,2,0
274,2096.84,58627.95,3,0
275,2986.35,40906.64,2,3
276,2194.16,70513.64,2,0
277,2321.77,18991.92,2,1
278,2340.69,11441.53,2,0
279,3556.02,12628.07,2,0
280,1320.48,97622.08,2,2
281,3432.37,164392.45,1,0
282,3515.06,52921.96,2,0
283,3628.27,102110.34,1,0
284,1775.24,114351.24,1,0
285,1261.38,20496.91,1,2
286,1380.25,380285.04,2,0
287,3529.50,63621.90,1,0
288,2089.40,75498.01,2,2
289,3157.67,176695.92,3,0
290,2743.71,23607.55,2,0
291,1385.74,59507.86,1,2
292,1839.98,9857.70,1,2
293,2203.57,35867.86,2,0
294,1372.85,42783.09,1,0
295,1746.41,35576.24,1,2
296,2228.39,121993.51,2,3
297,1355.17,30050.50,1,1
298,3331.13,37275.32,1,0
299,2920.76,43495.61,2,0
300,2911.01,15104.69,2,1
301,1735.72,38504.03,2,3
302,2033.73,12318.71,2,3
303,2427.38,67214.41,3,3
304,1885.65,164014.44,1,3
305,3170.30,60011.20,1,0
306,2115.25,28643.34,2,2
307,1752.76,42416.84,2,3
308,1380.60,22052.06,1,1
309,2551.41,39374.31,1,3
310,2379.80,15627.86,2,2
311,2615.47,89581.65,2,0
312,3077.01,45923.88,2,3
313,3467.06,40999.07,3,0
314,2800.40,303995.29,2,3
315,1620.35,44389.00,1,1
316,3693.28,44053.74,2,3
317,1756.97,208940.35,2,1
318,1354.45,2045.12,1,3
319,3660.74,173633.41,2,0
320,1877.53,59532.51,1,0
321,2856.41,173389.44,1,0
322,3275.87,25782.27,2,0
323,3090.06,40150.25,3,0
324,2939.14,72709.49,1,0
325,2166.56,30074.28,1,3
326,1264.31,22852.76,1,0
327,2210.69,32788.30,1,3
328,2532.71,18959.80,2,0
329,3527.15,59958.64,1,2
330,2731.89,77021.97,1,2
331,2203.73,83969.20,3,3
332,2081.65,6818.74,1,1
333,3597.00,54360.10,2,1
334,3379.70,116593.35,2,0
335,1303.80,119254.93,1,0
336,2987.03,49565.95,3,2
337,3385.26,271295.19,2,1
338,1411.86,82692.57,3,0
339,2819.55,55507.61,2,1
340,2962.18,20704.37,1,1
341,3099.19,42617.25,2,0
342,3728.48,89647.65,1,0
343,3329.25,34400.12,2,0
344,1350.09,54572.00,2,1
345,2587.71,26821.83,2,2
346,3662.12,66443.75,1,1
347,518.89,826527.67,2,2
348,1405.58,148907.84,1,0
349,1830.13,79043.16,2,1
350,2158.40,97085.69,2,0
351,1842.27,29685.83,2,3
352,3195.89,275909.21,1,1
353,2899.38,149331.88,3,0
354,3556.42,42558.97,1,0
355,2793.44,55554.59,1,1
356,3045.57,80297.95,1,2
357,1687.07,67551.31,2,0
358,594.74,324459.51,1,3
359,3177.46,54552.67,1,1
360,3164.44,5047.59,2,0
361,3250.08,13337.68,2,1
362,3099.46,65778.46,2,0
363,3314.95,39365.47,2,0
364,2702.05,25547.70,2,0
365,1320.94,6529.29,3,1
366,2768.58,87008.83,1,2
367,1686.46,95088.24,1,3
368,2326.16,10981.29,2,0
369,2185.91,26782.38,1,1
370,3670.54,33594.64,1,0
371,3687.06,163595.41,1,1
372,2721.98,57794.83,1,0
373,1760.28,21402.19,2,3
374,1637.58,30887.98,3,0
375,1442.76,57376.28,2,1
376,1335.62,47257.46,2,0
377,2207.26,197781.69,2,0
378,3745.42,33619.33,1,1
379,3180.96,10049.48,3,0
380,2637.53,80264.46,3,0
381,3734.57,64483.17,2,1
382,1538.27,15078.39,1,0
383,3257.07,20903.65,2,3
384,3687.62,37526.22,1,2
385,3187.85,32969.00,1,1
386,3471.99,24727.30,3,0
387,1743.02,17994.95,2,0
388,1347.60,45509.47,2,3
389,3214.93,98442.69,3,1
390,1770.12,18420.66,2,0
391,2680.92,423589.09,2,0
392,3182.25,490706.40,2,0
393,2865.82,54012.18,3,0
394,1575.96,57901.12,2,1
395,3416.35,109823.17,1,2
396,2227.51,23889.71,3,0
397,1836.53,19036.79,2,2
398,2953.48,238411.90,3,2
399,2866.43,41909.23,2,0
400,287.46,663770.97,1,1
401,2293.82,98971.37,2,3
402,1930.59,154441.06,2,0
403,2335.74,19632.28,2,2
404,2685.31,5067.93,1,0
405,1608.17,54577.90,1,1
406,1817.05,111679.12,1,0
407,3043.17,44164.93,1,1
408,1533.88,79157.11,2,0
409,3290.30,221865.75,3,0
410,1436.07,77626.05,1,0
411,1566.16,19038.10,1,0
412,1982.96,4720.05,1,1
413,811.89,359431.17,1,0
414,2299.35,156270.30,3,0
415,2430.58,117384.05,1,1
416,3235.48,102155.14,1,0
417,1736.95,137377.90,1,0
418,2657.43,202457.37,2,1
419,2812.48,37805.69,1,2
420,2255.20,43791.42,1,0
421,2813.59,49729.67,2,2
422,1474.89,121673.23,2,1
423,2595.59,196032.11,2,1
424,2601.19,118110.37,2,3
425,1967.24,11767.84,1,3
426,2799.32,79637.53,2,0
427,1265.22,22050.53,2,0
428,1819.85,117561.41,1,0
429,2590.90,117228.67,2,0
430,1500.51,107965.22,3,1
431,1541.56,37364.18,3,3
432,1618.73,159190.83,1,1
433,1342.96,217983.71,2,3
434,2835.38,31444.32,2,1
435,1885.15,22101.29,2,2
436,2758.02,39226.18,3,1
437,1974.90,74774.05,2,3
438,3250.38,26625.76,1,1
439,2900.27,64829.35,2,0
440,1543.07,98428.65,3,1
441,2949.53,46058.93,3,1
442,2934.07,59034.03,2,2
443,2970.16,115461.67,1,0
444,3101.99,84031.24,3,1
445,1969.84,59878.65,1,0
446,3585.83,106371.23,2,3
447,3238.66,22963.82,1,3
448,3451.45,19933.67,1,3
449,1767.41,85800.54,1,2
450,492.79,314793.31,2,0
451,3324.65,17360.66,3,3
452,1777.03,59257.31,2,0
453,2195.54,76061.39,2,0
454,3442.09,34473.00,1,0
455,2736.86,56875.95,2,0
456,3113.05,12277.33,1,0
457,1822.14,12041.51,2,3
458,2608.72,42466.37,1,3
459,2670.64,106022.55,1,3
460,3591.12,38187.46,2,2
461,614.29,310467.30,1,0
462,2968.86,72174.23,1,0
463,1976.65,172768.77,3,0
464,3269.77,28007.46,2,0
465,1870.80,24558.89,1,3
466,2645.32,3125.73,2,1
467,3362.53,115465.29,1,0
468,1820.55,54281.43,2,0
469,1263.48,45906.50,2,3
470,1790.53,58146.49,3,1
471,3574.98,226030.59,2,2
472,2268.39,118533.08,3,0
473,2568.54,47033.95,2,3
474,2166.21,15425.38,2,0
475,3258.58,48076.76,1,1
476,2369.11,15926.08,1,0
477,3562.13,15132.15,2,1
478,2730.15,16288.44,2,3
479,1830.89,11326.48,1,0
480,3172.77,39816.36,2,1
481,1363.54,48847.67,2,1
482,2502.36,6595.80,2,1
483,2759.89,20712.55,1,0
484,1261.39,94766.68,3,0
485,1320.84,33824.17,3,0
486,2931.13,138461.92,1,0
487,1382.12,119759.34,2,0
488,2363.76,27974.60,2,1
489,3378.02,14250.67,3,3
490,3661.57,80781.70,1,2
491,3190.32,31809.63,2,1
492,2663.00,23511.42,1,1
493,1689.26,88453.19,1,0
494,1334.17,34350.91,2,0
495,2597.24,162634.09,1,0
496,3400.17,87911.57,3,2
497,3041.47,5970.90,2,2
498,1829.50,14628.32,1,0
499,2190.74,40278.19,1,0
500,2234.84,65439.64,2,1
501,2700.45,87172.02,2,1
502,3441.29,44244.56,2,1
503,3577.40,19938.83,2,1
504,2051.34,13112.45,2,0
505,1949.39,39135.42,2,2
506,1638.21,134302.11,3,3
507,2397.58,41097.67,3,0
508,2407.71,88685.22,3,1
509,2272.32,158443.27,1,0
510,3152.67,56729.94,2,0
511,2376.60,27900.44,1,2
512,602.99,300496.46,1,0
513,2642.47,158567.78,2,1
514,2737.68,142081.81,1,0
515,2038.89,22726.15,1,3
516,2238.60,132974.76,2,2
517,2302.62,122326.15,3,0
518,1866.77,148800.64,1,3
519,2241.79,112515.82,2,1
520,1919.83,42742.22,1,3
521,1958.27,79595.67,1,0
522,2921.88,52858.10,1,0
523,2814.13,15845.98,2,0
524,2349.08,24077.20,1,0
525,3276.84,266020.79,2,2
526,3221.23,45003.48,3,3
527,1845.34,120491.88,2,0
528,2351.26,84124.12,2,3
529,3602.09,27102.34,1,3
530,2689.19,47334.68,1,0
531,2667.90,100803.52,2,2
532,1795.82,20421.22,1,0
533,2268.69,39128.75,3,3
534,468.88,852649.79,2,1
535,2476.51,27766.56,2,0
536,3161.87,19130.15,1,2
537,1908.30,219838.69,1,2
538,2945.22,21286.67,2,0
539,3588.08,105799.85,1,0
540,3118.06,61448.38,1,2
541,2969.07,5345.98,2,0
542,1693.48,245272.49,2,0
543,3472.71,25864.89,1,1
544,3452.64,21435.23,3,2
545,3248.13,39642.17,2,3
546,2803.21,99072.36,1,0
547,1402.11,54642.41,2,0
548,3034.68,47152.30,2,0
549,3270.93,113479.96,3,1
550,3612.33,58314.39,2,0
551,3447.18,23236.89,1,0
552,2937.42,19100.57,3,0
553,2565.06,32424.45,1,3
554,1468.11,111805.58,3,3
555,3106.15,21840.54,1,0
556,3541.16,263639.30,2,3
557,1750.15,98342.16,2,0
558,2346.16,259298.77,3,0
559,2174.49,52981.77,1,2
560,1871.61,30992.47,2,0
561,2598.40,90639.71,1,0
562,1405.26,18278.55,2,1
563,1267.79,27178.71,1,0
564,3700.38,23740.81,2,1
565,2102.87,52556.40,1,1
566,2043.03,13887.02,3,0
567,2051.55,38014.05,2,0
568,2293.24,352172.09,1,0
569,2816.40,28326.44,3,0
570,2431.50,36160.17,3,1
571,1793.44,38698.55,2,1
572,2946.91,29580.24,1,2
573,2716.01,47279.57,3,0
574,3696.35,54349.33,1,1
575,2223.81,23042.29,1,0
576,1598.65,15371.71,3,0
577,1487.80,78498.59,2,2
578,3564.76,153321.36,1,0
579,3748.99,39476.40,2,1
580,2104.93,26208.74,2,0
581,1682.18,174092.48,1,0
582,1528.06,33184.41,2,1
583,3286.40,94229.89,3,2
584,2423.68,74628.08,3,0
585,3494.41,46576.79,2,0
586,3336.43,67749.14,3,0
587,3611.56,54659.76,3,3
588,1295.42,31716.31,1,3
589,2839.64,16901.15,1,0
590,1262.59,36171.17,2,2
591,2038.31,31143.78,1,0
592,3604.81,226281.30,2,0
593,1994.49,90902.69,2,0
594,381.22,1021297.98,3,0
595,2050.06,46458.00,2,0
596,2062.67,69787.00,1,3
597,3231.76,132141.28,3,0
598,1767.44,161075.82,1,0
599,2126.73,16262.79,2,1
600,2186.36,25609.22,2,1
601,1383.26,72615.06,2,2
602,862.93,357595.61,1,0
603,3312.35,6452.36,1,1
604,1669.66,22257.52,3,3
605,3199.31,89456.34,3,0
606,1459.04,33637.97,3,0
607,2359.54,62432.13,1,0
608,3392.32,16761.27,2,0
609,3411.98,23997.35,2,0
610,2809.23,60456.56,3,1
611,2418.29,41533.58,1,0
612,3309.79,7387.26,2,2
613,3160.19,170842.59,2,1
614,2533.38,25449.35,2,2
615,276.64,508677.22,1,0
616,3087.24,48945.18,3,1
617,1346.28,122899.08,3,0
618,2999.25,11996.18,1,0
619,2135.48,37913.58,1,1
620,3273.38,170876.29,2,1
621,3428.49,30990.62,3,0
622,2688.30,113126.73,2,3
623,3513.47,174152.91,2,0
624,1752.88,22019.97,1,1
625,3047.30,90353.34,1,0
626,2771.80,30339.07,2,0
627,1657.61,71749.06,1,1
628,1985.56,79085.04,1,0
629,2256.28,63837.96,1,1
630,1453.86,54436.98,3,0
631,1322.64,92582.25,2,2
632,3034.62,42310.29,1,3
633,2522.99,12319.40,2,0
634,1548.03,90053.12,2,1
635,2888.71,112188.71,1,0
636,595.37,826173.52,2,1
637,3682.58,57807.50,2,0
638,3588.69,68567.82,2,0
639,3112.40,87037.49,1,0
640,3447.92,17971.33,1,0
641,1992.36,181061.26,2,2
642,3065.77,39447.19,2,0
643,1365.52,79463.41,2,2
644,2902.40,20241.97,2,1
645,3391.36,15887.87,3,0
646,1333.27,82471.84,1,1
647,1487.55,10359.13,2,0
648,3158.25,296228.88,2,1
649,2154.95,50658.41,2,1
650,2494.87,21362.41,2,3
651,3381.32,84971.78,2,0
652,3506.59,105023.44,1,0
653,3490.44,98930.35,1,1
654,2970.24,845.48,2,0
655,2016.80,16148.82,3,1
656,3491.00,148023.07,1,0
657,3624.22,18200.64,1,0
658,1881.82,4837.84,2,0
659,2499.78,62966.54,2,0
660,1743.18,172339.60,2,1
661,3376.83,34525.89,2,0
662,1335.51,8239.32,1,0
663,1684.46,33007.52,2,0
664,1772.30,115971.29,1,1
665,1320.59,23377.82,2,1
666,2546.04,3248.05,1,2
667,2254.32,94009.01,1,0
668,2823.23,32860.53,1,2
669,2679.43,92028.67,3,0
670,1622.14,76343.50,1,2
671,3074.88,51740.69,2,2
672,2172.36,95374.50,3,2
673,3121.11,47685.50,2,0
674,3603.39,24856.18,1,0
675,3351.88,158389.75,1,0
676,2874.66,123357.89,1,0
677,2402.79,17174.52,2,3
678,2747.19,172487.21,2,0
679,2165.19,48592.15,3,0
680,2033.15,75677.39,2,1
681,3627.09,491524.05,2,1
682,1911.90,55688.60,1,0
683,2648.10,8303.10,1,0
684,2997.27,40862.90,2,0
685,2040.29,39062.00,2,3
686,2967.95,26252.67,1,1
687,2661.71,114368.49,1,3
688,3098.02,15753.26,2,1
689,2271.38,53906.35,3,0
690,1901.66,62299.20,1,0
691,2092.42,96764.32,1,0
692,2983.12,109721.85,2,0
693,2078.80,134092.75,2,1
694,1595.19,120272.72,2,0
695,2656.68,36585.94,2,2
696,3725.69,113962.11,2,0
697,2655.79,44454.85,1,1
698,3059.05,27358.10,2,1
699,2461.74,53199.33,2,0
700,2246.72,159747.72,2,0
701,2088.18,51318.43,2,0
702,2366.87,28414.83,1,1
703,2955.16,22347.97,2,2
704,3078.57,38364.68,2,1
705,2988.06,17247.74,2,0
706,2825.73,3013.17,1,0
707,3667.49,85066.71,1,2
708,3158.02,65839.69,1,0
709,1308.42,112918.41,1,1
710,2528.20,15068.01,1,0
711,1400.34,42854.11,1,0
712,1673.04,24904.17,2,2
713,1659.55,96974.55,2,0
714,1861.19,125253.16,3,0
715,2409.35,60106.98,2,0
716,2434.15,137088.30,3,0
717,1324.62,40247.26,2,0
718,2332.16,43043.44,2,0
719,1778.93,47068.01,2,0
720,3574.64,49569.89,2,0
721,3695.55,44038.56,3,0
722,2357.81,14639.69,1,2
723,3413.68,25549.82,1,0
724,2939.65,38356.86,2,2
725,3104.24,168376.69,2,1
726,1831.84,20686.01,2,0
727,2822.93,94389.91,1,0
728,3257.37,43032.06,1,2
729,2652.51,36844.52,2,0
730,1763.69,133439.18,2,1
731,2158.75,204217.12,3,0
732,2782.45,149743.80,1,1
733,3250.90,22197.66,1,0
734,1987.45,36621.68,1,0
735,2920.07,29636.82,1,0
736,2357.66,218130.23,2,0
737,3473.83,83533.29,1,0
738,3145.26,89918.47,3,3
739,1416.63,64286.02,1,1
740,2442.98,26178.49,1,1
741,1851.69,14662.80,2,0
742,3325.73,6894.26,2,0
743,277.24,304942.94,1,2
744,1456.45,33433.56,3,3
745,2512.69,165258.60,2,1
746,2294.15,160746.99,3,2
747,3453.90,102349.15,2,0
748,2612.76,46192.50,1,2
749,2246.56,197159.60,2,1
750,2165.25,112387.65,2,2
751,1655.77,73289.35,1,2
752,3039.05,67070.48,1,2
753,1380.54,171022.45,2,0
754,2153.38,103228.30,3,0
755,3336.98,58547.31,1,0
756,2781.14,60421.15,1,0
757,3119.25,126429.55,2,0
758,2012.49,50222.23,2,1
759,1480.28,53382.68,2,0
760,2788.24,193380.06,2,0
761,3497.39,64975.84,1,1
762,2724.20,148699.14,1,2
763,2270.86,45938.79,2,0
764,2522.12,174233.30,1,0
765,1689.82,31934.45,2,3
766,2698.43,50183.05,1,0
767,2269.06,14619.50,1,1
768,2034.75,50889.60,1,0
769,1691.19,71854.11,3,0
770,2672.15,95030.94,2,0
771,1301.72,176109.74,2,1
772,3090.71,46916.25,3,0
773,3417.03,58237.58,2,2
774,3710.13,240695.42,1,2
775,1572.21,21215.57,1,0
776,1790.71,54960.88,2,1
777,1688.67,87347.58,3,1
778,3114.73,74671.10,1,0
779,1756.67,51434.77,1,0
780,3670.68,120417.60,1,0
781,3275.86,25907.31,2,0
782,3247.13,50058.36,2,0
783,3049.08,125741.36,3,2
784,2725.95,20879.94,2,0
785,3044.46,46903.94,3,0
786,3215.64,314541.06,2,0
787,3576.81,61084.16,1,0
788,2792.89,25565.24,2,2
789,2541.13,40554.01,2,0
790,2728.03,124637.19,1,0
791,3014.65,38360.39,2,0
792,2294.53,61579.90,1,3
793,1769.85,15002.32,2,1
794,1932.66,174573.94,1,0
795,3294.19,43164.39,1,3
796,2418.27,24381.59,2,0
797,803.24,572888.60,2,1
798,3460.84,11278.35,2,2
799,3161.62,48022.07,3,0
800,1785.47,39896.26,2,0
801,3473.49,11115.92,1,2
802,3438.89,70532.78,2,0
803,3156.98,24614.03,2,2
804,2064.99,38767.22,1,1
805,2073.97,152978.21,1,2
806,3187.93,45618.22,2,0
807,2410.80,34503.55,2,0
808,1498.93,8740.92,2,0
809,3099.96,9548.42,2,2
810,2694.04,70239.29,2,3
811,1258.03,327851.78,2,0
812,1331.40,49193.47,2,1
813,2609.70,43414.28,1,2
814,1607.74,17545.05,1,0
815,585.76,554074.67,2,3
816,2128.13,93844.22,2,2
817,3706.97,147362.50,1,1
818,3261.44,180466.53,2,0
819,2720.80,122956.88,2,0
820,2125.80,8498.90,1,1
821,3009.07,25604.38,1,3
822,3018.45,39110.55,1,1
823,2459.84,91074.15,2,0
824,3153.85,60653.24,1,0
825,3039.17,81320.93,2,0
826,1604.42,27317.46,3,0
827,2904.93,154694.15,2,2
828,2266.50,35900.67,3,2
829,3568.37,18029.94,2,3
830,2833.72,52156.36,3,1
831,738.24,305884.73,1,1
832,1904.05,17609.15,1,3
833,1950.50,30429.31,2,0
834,2727.00,106380.56,2,0
835,1932.34,52322.15,1,0
836,1525.32,65902.79,1,2
837,1453.70,38198.73,2,1
838,2560.55,199926.32,1,0
839,2044.14,29791.09,1,1
840,1271.55,107349.03,2,1
841,3551.29,33468.28,2,0
842,2018.60,50624.49,2,1
843,1801.26,32149.31,2,0
844,2474.90,34993.00,2,0
845,3060.45,92664.67,3,1
846,1691.92,47787.64,2,0
847,2082.47,84580.75,1,0
848,609.00,591292.57,3,0
849,3609.33,25834.79,1,0
850,3516.08,168709.51,2,1
851,3354.40,23733.04,1,1
852,3082.40,88967.13,1,1
853,3220.63,160306.19,2,2
854,2498.21,30472.79,1,2
855,2834.76,12294.37,1,1
856,2620.62,1246.35,3,0
857,3310.99,48637.64,2,0
858,2804.09,105081.37,1,1
859,2965.19,161795.20,3,1
860,1715.95,83505.50,3,3
861,1447.64,44920.02,2,0
862,1332.02,16433.30,1,1
863,723.11,1823153.33,2,1
864,1267.24,25016.14,1,0
865,2795.07,195424.02,1,0
866,1336.39,57356.33,2,1
867,3549.49,23003.96,1,0
868,2639.82,43632.30,2,0
869,1426.30,150050.83,2,0
870,3230.97,49452.06,1,0
871,2400.80,11742.11,3,1
872,3060.41,101131.72,2,0
873,2494.80,77610.29,2,2
874,3382.51,22671.74,2,0
875,2359.54,296917.88,2,0
876,1344.23,195641.41,1,0
877,1742.99,67958.26,2,0
878,2145.20,120859.30,3,0
879,1441.17,267996.72,1,3
880,3398.89,116197.07,1,0
881,1621.84,13228.77,2,1
882,1390.00,54265.68,1,1
883,1896.23,47540.32,1,1
884,1904.51,21792.68,2,1
885,2857.74,30801.04,2,1
886,3313.67,102647.51,2,1
887,2507.42,187485.49,2,3
888,1752.53,81349.75,2,0
889,3729.71,16109.25,1,2
890,3220.17,90052.66,1,2
891,1318.92,114393.15,1,0
892,2546.16,28013.77,1,0
893,2588.14,184492.71,1,0
894,2380.71,39621.31,3,0
895,3454.26,50216.33,2,1
896,1455.42,27448.73,2,3
897,3711.28,221381.22,1,0
898,3677.55,2990.98,3,0
899,1414.07,28079.26,1,1
900,2505.40,48312.22,2,0
901,1528.24,20721.20,3,1
902,3286.02,216584.80,1,0
903,2879.45,33767.48,2,1
904,3301.38,27787.22,2,0
905,2265.19,86990.39,1,3
906,2150.16,72147.09,3,0
907,3447.93,11344.94,1,1
908,1250.10,72739.37,2,0
909,2091.65,55557.91,2,1
910,1845.51,11199.04,1,1
911,3332.03,14979.62,3,0
912,2286.37,26381.30,2,1
913,3427.49,58240.65,2,0
914,2053.20,26315.24,3,1
915,1594.10,44905.44,2,1
916,2187.52,25835.86,2,2
917,1270.51,19347.58,3,0
918,2699.56,23349.90,2,0
919,2156.08,197180.01,2,3
920,2477.01,31300.96,2,0
921,1711.96,37828.40,3,2
922,2338.57,43299.75,2,0
923,2368.28,41779.79,1,1
924,3731.45,148148.97,2,1
925,3425.82,10267.90,1,0
926,1259.54,32920.37,3,0
927,3235.25,59047.49,2,2
928,3500.09,32856.58,3,0
929,2611.07,21031.39,1,0
930,2090.56,9550.90,1,1
931,3341.23,11579.63,3,0
932,1880.78,63478.78,1,1
933,2444.80,66810.17,3,0
934,2479.51,93303.31,1,0
935,2353.99,31200.72,1,3
936,982.44,379506.52,1,3
937,3562.52,26754.60,3,0
938,3656.87,158557.98,2,0
939,2008.10,209303.49,2,1
940,3140.77,17072.47,3,0
941,3425.65,73291.15,2,1
942,2641.24,7189.59,1,1
943,2717.73,33062.09,2,0
944,1280.19,23407.74,2,1
945,2755.09,84838.53,2,0
946,1517.96,64013.52,2,1
947,3234.97,79992.78,3,1
948,2233.52,65357.77,1,1
949,2412.61,45327.91,3,0
950,3531.35,133754.01,2,1
951,2514.77,38960.98,2,3
952,3675.23,11128.51,1,0
953,1762.32,152897.16,2,1
954,2685.84,33474.81,2,0
955,840.55,654574.82,2,0
956,1374.07,30821.40,3,0
957,2712.64,69838.14,1,0
958,2757.75,18160.05,2,1
959,3588.64,35447.47,1,1
960,1520.16,26864.85,1,3
961,1888.89,29667.65,3,2
962,2845.09,44708.21,1,3
963,1852.07,120047.66,3,1
964,1530.07,233791.79,2,3
965,1709.46,7769.90,1,2
966,2291.49,49135.71,1,0
967,2837.95,51457.28,3,2
968,2219.61,7015.97,3,0
969,2934.99,42866.75,1,0
970,311.59,1005471.07,2,1
971,2936.02,29412.83,1,0
972,256.09,526841.07,2,0
973,1715.79,31637.74,1,0
974,2440.53,21049.99,2,1
975,336.65,716084.27,3,0
976,2531.35,38115.84,2,1
977,2353.77,56968.41,1,0
978,1991.82,617.33,1,0
979,2705.64,14037.78,2,1
980,1415.69,123274.74,3,0
981,1789.99,139918.50,2,0
982,2698.53,79319.63,3,1
983,3241.79,39170.38,2,2
984,258.33,1188981.26,2,1
985,1674.63,16946.99,1,2
986,853.40,938187.49,1,0
987,1733.85,43497.47,3,0
988,3539.22,51711.87,1,0
989,1948.08,45771.59,3,0
990,2364.25,49789.74,3,1
991,2966.30,89023.54,2,0
992,1574.01,38171.41,1,2
993,913.63,315604.48,2,1
994,2296.82,182675.54,2,2
995,3016.40,44923.18,3,0
996,3419.26,51938.15,2,1
997,2883.86,14503.39,1,1
998,3546.84,4962.47,2,3
999,1875.01,43862.52,2,1
1000,2959.48,203308.13,1,1
