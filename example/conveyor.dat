1,0,9456,-17954,8499,25,-401,377,0
2,1000,13713,-16902,3192,162,-445,281,0
3,2000,16628,-14197,-2428,284,-446,160,0
4,3000,17911,-10106,-7809,377,-400,22,0
5,4000,17446,-5022,-12424,435,-317,-117,0
6,5000,15273,553,-15826,451,-205,-245,0
7,6000,11602,6075,-17677,421,-70,-349,0
8,7000,6796,10998,-17797,348,71,-421,0
9,8000,1325,14850,-16177,244,206,-450,0
10,9000,-4275,17246,-12973,114,319,-433,0
11,10000,-9456,17951,-8498,-25,401,-376,0
12,11000,-13712,16903,-3192,-161,443,-283,0
13,12000,-16626,14200,2427,-286,446,-161,0
14,13000,-17913,10105,7807,-379,401,-24,0
15,14000,-17447,5022,12425,-435,317,117,0
16,15000,-15271,-553,15824,-451,203,247,0
17,16000,-11600,-6074,17677,-418,70,349,0
18,17000,-6796,-11000,17795,-351,-71,421,0
19,18000,-1325,-14851,16176,-242,-205,449,0
20,19000,4274,-17246,12974,-113,-319,436,0
21,20000,9456,-17953,8499,25,-401,378,0
22,21000,13713,-16903,3193,163,-446,281,0
23,22000,16628,-14199,-2426,282,-444,162,0
24,23000,17913,-10104,-7810,378,-399,23,0
25,24000,17447,-5020,-12424,435,-318,-117,0
26,25000,15271,554,-15823,450,-204,-243,0
27,26000,11601,6074,-17676,420,-70,-350,0
28,27000,6795,11001,-17797,349,70,-420,0
29,28000,1326,14849,-16176,245,204,-449,0
30,29000,-4275,17247,-12972,115,317,-435,0
31,30000,-9456,17953,-8497,-22,402,-376,0
32,31000,-13713,16905,-3192,-162,446,-281,0
33,32000,-16627,14201,2426,-283,446,-159,0
34,33000,-17913,10104,7808,-378,401,-21,0
35,34000,-17445,5020,12425,-435,316,117,0
36,35000,-15273,-554,15825,-447,204,246,0
37,36000,-11602,-6074,17677,-419,70,352,0
38,37000,-6794,-11000,17797,-350,-73,420,0
39,38000,-1324,-14850,16178,-245,-205,449,0
40,39000,4274,-17247,12972,-116,-320,434,0
41,40000,9457,-17954,8498,25,-402,376,0
42,41000,13712,-16903,3190,162,-446,284,0
43,42000,16628,-14200,-2427,284,-444,160,0
44,43000,17912,-10106,-7808,378,-401,22,0
45,44000,17445,-5021,-12424,434,-317,-117,0
46,45000,15272,553,-15825,449,-203,-244,0
47,46000,11603,6075,-17676,418,-70,-349,0
48,47000,6796,11002,-17796,348,72,-423,0
49,48000,1326,14850,-16177,245,204,-452,0
50,49000,-4273,17245,-12972,114,318,-434,0
51,50000,-9457,17954,-8499,-25,400,-376,0
52,51000,-13712,16904,-3191,-162,444,-282,0
53,52000,-16627,14199,2428,-285,445,-160,0
54,53000,-17914,10105,7809,-377,400,-22,0
55,54000,-17445,5021,12425,-435,320,117,0
56,55000,-15273,-554,15825,-450,204,247,0
57,56000,-11600,-6075,17676,-420,68,349,0
58,57000,-6797,-11001,17796,-351,-72,420,0
59,58000,-1325,-14851,16176,-244,-205,449,0
60,59000,4272,-17247,12973,-115,-319,435,0
61,60000,9456,-17953,8498,23,-400,376,0
62,61000,13712,-16904,3191,162,-447,281,0
63,62000,16627,-14200,-2427,283,-444,159,0
64,63000,17913,-10104,-7808,377,-399,23,0
65,64000,17444,-5022,-12426,435,-318,-115,0
66,65000,15272,553,-15825,450,-203,-244,0
67,66000,11601,6075,-17676,419,-69,-350,0
68,67000,6797,11002,-17796,348,72,-421,0
69,68000,1327,14850,-16175,245,205,-450,0
70,69000,-4273,17245,-12970,117,320,-435,0
71,69250,-5630,17586,-11956,81,343,-423,0
72,69500,-6951,17821,-10870,46,365,-411,0
73,69750,-8230,17942,-9713,10,385,-394,0
74,70000,-9456,17954,-8497,-24,399,-377,0
75,70250,-10625,17856,-7229,-59,417,-355,0
76,70500,-11730,17648,-5917,-94,427,-333,0
77,70750,-12759,17327,-4567,-130,439,-308,0
78,71000,-13714,16903,-3192,-163,445,-283,0
79,71250,-14581,16374,-1795,-194,448,-254,0
80,71500,-15358,15743,-388,-224,452,-224,0
81,71750,-16040,15021,1024,-257,449,-192,0
82,72000,-16626,14200,2426,-282,444,-160,0
83,72250,-17108,13292,3816,-311,437,-127,0
84,72500,-17484,12306,5180,-336,427,-92,0
85,72750,-17755,11237,6514,-357,416,-56,0
86,73000,-17914,10106,7808,-378,401,-22,0
87,73250,-17961,8909,9054,-397,382,13,0
88,73500,-17902,7658,10243,-413,365,47,0
89,73750,-17726,6361,11369,-424,341,83,0
90,74000,-17444,5021,12426,-436,318,117,0
91,74250,-17058,3653,13404,-442,292,151,0
92,74500,-16562,2263,14300,-446,264,183,0
93,74750,-15966,858,15110,-449,234,216,0
94,75000,-15270,-553,15823,-449,205,247,0
95,75250,-14482,-1961,16444,-444,172,275,0
96,75500,-13606,-3356,16961,-440,139,303,0
97,75750,-12642,-4729,17371,-432,105,328,0
98,76000,-11601,-6074,17676,-419,71,352,0
99,76250,-10491,-7383,17872,-406,35,371,0
100,76500,-9314,-8645,17958,-390,-1,391,0
101,76750,-8081,-9851,17932,-370,-35,407,0
102,77000,-6796,-11000,17798,-349,-72,420,0
103,77250,-5471,-12081,17551,-326,-105,431,0
104,77500,-4113,-13087,17199,-301,-139,440,0
105,77750,-2728,-14013,16739,-273,-174,449,0
106,78000,-1325,-14848,16175,-244,-205,449,0
107,78250,84,-15599,15515,-212,-235,449,0
108,78500,1494,-16249,14755,-182,-264,447,0
109,78750,2891,-16798,13904,-148,-294,441,0
110,79000,4274,-17246,12971,-116,-316,436,0
111,79250,5628,-17587,11957,-81,-344,423,0
112,79500,6951,-17818,10869,-45,-364,411,0
113,79750,8231,-17942,9713,-10,-385,396,0
114,80000,9457,-17953,8497,24,-401,376,0
115,80250,10625,-17855,7230,61,-417,356,0
116,80500,11728,-17647,5915,94,-429,334,0
117,80750,12760,-17329,4568,128,-437,309,0
118,81000,13713,-16903,3189,163,-445,282,0
119,81250,2199,-3990,1794,822,-1074,252,0
120,81500,2916,-3304,389,1885,-2109,224,0
121,81750,3617,-2593,-1023,2926,-3120,192,0
122,82000,4295,-1868,-2428,3942,-4103,159,0
123,82250,4949,-1132,-3818,4922,-5046,126,0
124,82500,5569,-387,-5184,5859,-5953,93,0
125,82750,6158,357,-6516,6752,-6811,57,0
126,83000,6706,1102,-7810,7597,-7619,23,0
127,83250,7213,1839,-9054,8381,-8372,-13,0
128,83500,7678,2566,-10243,9112,-9064,-49,0
129,83750,8093,3273,-11367,9773,-9689,-82,0
130,84000,8458,3967,-12425,10366,-10250,-119,0
131,84250,8772,4631,-13404,10886,-10736,-149,0
132,84500,9032,5266,-14301,11334,-11151,-184,0
133,84750,9237,5874,-15110,11701,-11485,-217,0
134,85000,9384,6439,-15824,11990,-11744,-246,0
135,85250,9474,6969,-16443,12198,-11922,-274,0
136,85500,9505,7455,-16959,12320,-12018,-301,0
137,85750,9476,7892,-17371,12363,-12036,-326,0
138,86000,9390,8286,-17674,12318,-11969,-352,0
139,86250,9247,8627,-17873,12194,-11822,-371,0
140,86500,9045,8912,-17958,11987,-11596,-390,0
141,86750,8790,9144,-17933,11699,-11293,-406,0
142,87000,8478,9318,-17797,11332,-10912,-419,0
143,87250,8114,9439,-17552,10891,-10459,-430,0
144,87500,7701,9495,-17197,10374,-9932,-438,0
145,87750,7240,9498,-16739,9787,-9341,-446,0
146,88000,6736,9441,-16176,9135,-8686,-448,0
147,88250,6188,9326,-15513,8421,-7968,-450,0
148,88500,5604,9152,-14755,7649,-7202,-448,0
149,88750,4985,8920,-13907,6823,-6382,-442,0
150,89000,4333,8638,-12973,5951,-5516,-435,0
151,89250,3657,8300,-11957,5037,-4613,-425,0
152,89500,2958,7913,-10870,4086,-3676,-411,0
153,89750,2240,7472,-9713,3107,-2710,-395,0
154,90000,1504,6988,-8498,2097,-1722,-378,0
155,90250,769,6464,-7230,1079,-720,-356,0
156,90500,20,5896,-5919,42,293,-335,0
157,90750,-724,5293,-4569,-998,1305,-310,0
158,91000,-1467,4657,-3190,-2035,2318,-282,0
159,91250,-2198,3993,-1794,-3065,3319,-254,0
160,91500,-2919,3304,-386,-4079,4304,-223,0
161,91750,-3619,2594,1022,-5075,5267,-194,0
162,92000,-4296,1869,2427,-6041,6202,-160,0
163,92250,-4948,1131,3815,-6976,7103,-127,0
164,92500,-5569,388,5181,-7871,7965,-93,0
165,92750,-6156,-359,6515,-8722,8780,-58,0
166,93000,-6705,-1101,7808,-9522,9545,-21,0
167,93250,-7214,-1840,9053,-10268,10255,12,0
168,93500,-7677,-2565,10243,-10954,10906,48,0
169,93750,-8093,-3275,11367,-11575,11494,84,0
170,94000,-8458,-3966,12424,-12131,12014,117,0
171,94250,-8772,-4630,13403,-12613,12464,151,0
172,94500,-9033,-5268,14301,-13022,12839,182,0
173,94750,-9236,-5873,15109,-13356,13142,216,0
174,95000,-9385,-6440,15826,-13607,13361,245,0
175,95250,-9473,-6968,16442,-13778,13506,273,0
176,95500,-9503,-7454,16959,-13870,13568,302,0
177,95750,-9474,-7893,17371,-13876,13550,328,0
178,96000,-9391,-8284,17676,-13802,13450,350,0
179,96250,-9247,-8625,17873,-13644,13274,372,0
180,96500,-9045,-8911,17957,-13406,13016,389,0
181,96750,-8788,-9145,17934,-13086,12683,406,0
182,97000,-8478,-9319,17797,-12690,12271,419,0
183,97250,-8113,-9436,17552,-12219,11787,430,0
184,97500,-7700,-9498,17199,-11676,11234,441,0
185,97750,-7241,-9499,16737,-11060,10614,447,0
186,98000,-6737,-9441,16176,-10380,9930,450,0
187,98250,-6189,-9325,15512,-9642,9188,449,0
188,98500,-5604,-9152,14757,-8841,8391,447,0
189,98750,-4982,-8923,13907,-7990,7548,443,0
190,99000,-4334,-8639,12971,-7092,6658,434,0
191,99250,-3658,-8300,11957,-6152,5729,423,0
192,99500,-2958,-7911,10869,-5179,4768,410,0
193,99750,-2239,-7473,9713,-4175,3778,395,0
194,100000,-1505,-6991,8499,-3146,2771,377,0
195,100250,-766,-6463,7228,-2101,1744,358,0
196,100500,-20,-5896,5917,-1043,710,334,0
197,100750,723,-5293,4568,18,-326,309,0
198,101000,1465,-4656,3192,1078,-1358,283,0
199,101250,2198,-3993,1794,2128,-2380,253,0
200,101500,2919,-3302,384,3161,-3386,225,0
201,101750,3617,-2595,-1024,4175,-4370,194,0
202,102000,4295,-1867,-2427,5164,-5323,160,0
203,102250,4947,-1130,-3815,6119,-6243,127,0
204,102500,5569,-388,-5180,7031,-7124,92,0
205,102750,6157,357,-6515,7899,-7956,58,0
206,103000,6707,1101,-7808,8717,-8741,22,0
207,103250,7213,1840,-9054,9483,-9469,-12,0
208,103500,7675,2564,-10244,10185,-10137,-50,0
209,103750,8093,3274,-11368,10823,-10739,-83,0
210,104000,8461,3967,-12424,11394,-11276,-119,0
211,104250,8774,4630,-13403,11893,-11742,-150,0
212,104500,9033,5268,-14301,12318,-12133,-182,0
213,104750,9238,5872,-15110,12665,-12448,-215,0
214,105000,9386,6441,-15825,12931,-12686,-247,0
215,105250,9473,6969,-16441,13120,-12841,-277,0
216,105500,9504,7455,-16959,13221,-12921,-301,0
217,105750,9478,7894,-17371,13243,-12915,-327,0
218,106000,9390,8285,-17676,13184,-12831,-348,0
219,106250,9247,8626,-17872,13036,-12667,-371,0
220,106500,9045,8913,-17958,12811,-12422,-390,0
221,106750,8787,9142,-17934,12507,-12100,-406,0
222,107000,8478,9320,-17796,12123,-11704,-419,0
223,107250,8115,9437,-17553,11664,-11231,-431,0
224,107500,7702,9497,-17199,11130,-10692,-442,0
225,107750,7241,9498,-16739,10529,-10082,-446,0
226,108000,6735,9441,-16177,9859,-9411,-447,0
227,108250,6187,9324,-15513,9130,-8680,-451,0
228,108500,5604,9153,-14756,8343,-7894,-448,0
229,108750,4986,8922,-13907,7500,-7060,-442,0
230,109000,4334,8638,-12970,6616,-6183,-435,0
231,109250,3657,8300,-11958,5688,-5263,-424,0
232,109500,2957,7910,-10868,4720,-4311,-410,0
233,109750,2240,7473,-9712,3727,-3333,-396,0
234,110000,1508,6990,-8497,2707,-2331,-376,0
235,110250,765,6464,-7228,1673,-1314,-356,0
236,110500,20,5896,-5917,626,-291,-334,0
237,110750,-724,5294,-4569,-427,736,-311,0
238,111000,-1466,4658,-3191,-1478,1759,-283,0
239,111250,-2199,3993,-1795,-2519,2772,-254,0
240,111500,-2917,3305,-387,-3544,3771,-225,0
241,111750,-3617,2595,1023,-4550,4744,-192,0
242,112000,-4297,1870,2427,-5530,5690,-161,0
243,112250,-4949,1133,3818,-6476,6604,-126,0
244,112500,-5571,389,5182,-7382,7475,-93,0
245,112750,-6157,-359,6516,-8245,8301,-59,0
246,113000,-6708,-1102,7808,-9053,9075,-21,0
247,113250,-7212,-1840,9054,-9810,9796,12,0
248,113500,-7676,-2565,10241,-10504,10457,47,0
249,113750,-8093,-3276,11369,-11139,11055,84,0
250,114000,-8459,-3966,12424,-11702,11585,118,0
251,114250,-8773,-4630,13403,-12194,12041,151,0
252,114500,-9032,-5269,14302,-12614,12428,186,0
253,114750,-9237,-5873,15108,-12952,12736,217,0
254,115000,-9386,-6441,15824,-13215,12968,245,0
255,115250,-9475,-6969,16444,-13394,13117,275,0
256,115500,-9505,-7454,16960,-13492,13191,303,0
257,115750,-9478,-7894,17371,-13509,13181,327,0
258,116000,-9391,-8287,17676,-13442,13093,352,0
259,116250,-9248,-8626,17872,-13292,12920,372,0
260,116500,-9045,-8913,17957,-13061,12670,390,0
261,116750,-8789,-9143,17933,-12749,12343,408,0
262,117000,-8478,-9320,17797,-12362,11939,419,0
263,117250,-8114,-9437,17551,-11896,11464,432,0
264,117500,-7703,-9495,17197,-11359,10919,441,0
265,117750,-7242,-9497,16738,-10752,10304,445,0
266,118000,-6735,-9440,16175,-10078,9627,450,0
267,118250,-6188,-9324,15514,-9342,8892,451,0
268,118500,-5602,-9153,14755,-8552,8103,448,0
269,118750,-4985,-8921,13905,-7707,7264,443,0
270,119000,-4334,-8638,12971,-6816,6382,433,0
271,119250,-3657,-8298,11957,-5882,5458,424,0
272,119500,-2957,-7911,10867,-4914,4501,410,0
273,119750,-2240,-7472,9712,-3913,3520,396,0
274,120000,-1508,-6990,8497,-2893,2516,377,0
275,120250,-768,-6461,7229,-1852,1496,358,0
276,120500,-20,-5895,5916,-800,466,332,0
277,120750,725,-5292,4567,256,-565,312,0
278,121000,1468,-4657,3190,1311,-1592,282,0
279,121250,2199,-3993,1794,2354,-2608,254,0
280,121500,2917,-3304,388,3386,-3611,223,0
281,121750,3617,-2595,-1023,4395,-4587,194,0
282,122000,4297,-1870,-2427,5378,-5538,162,0
283,122250,4949,-1133,-3816,6326,-6452,127,0
284,122500,5570,-390,-5181,7235,-7329,93,0
285,122750,6158,356,-6515,8099,-8156,59,0
286,123000,6706,1103,-7807,8913,-8937,23,0
287,123250,7213,1840,-9052,9671,-9658,-14,0
288,123500,7677,2566,-10244,10372,-10323,-48,0
289,123750,8092,3273,-11367,11006,-10923,-84,0
290,124000,8460,3965,-12424,11573,-11456,-117,0
291,124250,8773,4631,-13403,12069,-11916,-151,0
292,124500,9032,5270,-14301,12488,-12303,-185,0
293,124750,9236,5875,-15110,12831,-12618,-214,0
294,125000,9384,6441,-15825,13097,-12849,-247,0
295,125250,9474,6970,-16442,13280,-13003,-274,0
296,125500,9506,7455,-16959,13378,-13078,-302,0
297,125750,9474,7894,-17371,13398,-13070,-328,0
298,126000,9390,8287,-17676,13334,-12982,-350,0
299,126250,9248,8626,-17872,13186,-12815,-371,0
300,126500,9046,8913,-17958,12959,-12567,-390,0
301,126750,8791,9145,-17934,12648,-12242,-406,0
302,127000,8477,9318,-17798,12262,-11840,-418,0
303,127250,8114,9437,-17551,11797,-11365,-431,0
304,127500,7703,9495,-17201,11263,-10822,-441,0
305,127750,7242,9499,-16741,10658,-10212,-446,0
306,128000,6735,9440,-16176,9987,-9537,-449,0
307,128250,6189,9325,-15512,9253,-8803,-451,0
308,128500,5603,9152,-14755,8465,-8015,-446,0
309,128750,4985,8923,-13907,7619,-7177,-441,0
310,129000,4334,8638,-12973,6731,-6297,-434,0
311,129250,3657,8300,-11958,5800,-5375,-424,0
312,129500,2957,7913,-10869,4831,-4422,-411,0
313,129750,2239,7473,-9714,3835,-3441,-394,0
314,130000,1509,6990,-8497,2815,-2438,-378,0
315,130250,768,6462,-7229,1778,-1421,-357,0
316,130500,20,5897,-5916,727,-392,-332,0
317,130750,-726,5292,-4568,-326,636,-310,0
318,131000,-1465,4658,-3193,-1381,1663,-282,0
319,131250,-2198,3993,-1794,-2424,2678,-254,0
320,131500,-2916,3304,-389,-3453,3677,-226,0
321,131750,-3617,2594,1026,-4461,4655,-191,0
322,132000,-4297,1870,2427,-5439,5602,-161,0
323,132250,-4946,1132,3817,-6388,6516,-127,0
324,132500,-5569,388,5180,-7297,7391,-93,0
325,132750,-6157,-356,6514,-8158,8217,-58,0
326,133000,-6704,-1104,7808,-8971,8995,-22,0
327,133250,-7214,-1840,9054,-9730,9716,14,0
328,133500,-7677,-2564,10243,-10427,10380,48,0
329,133750,-8094,-3275,11369,-11060,10979,82,0
330,134000,-8458,-3965,12424,-11627,11508,117,0
331,134250,-8773,-4631,13403,-12122,11968,151,0
332,134500,-9034,-5268,14302,-12540,12357,182,0
333,134750,-9237,-5874,15108,-12881,12668,216,0
334,135000,-9386,-6440,15825,-13145,12899,247,0
335,135250,-9474,-6968,16442,-13328,13051,275,0
336,135500,-9502,-7454,16959,-13426,13124,302,0
337,135750,-9477,-7895,17369,-13444,13116,328,0
338,136000,-9390,-8283,17678,-13378,13028,350,0
339,136250,-9247,-8626,17871,-13229,12856,372,0
340,136500,-9046,-8912,17958,-13000,12610,388,0
341,136750,-8790,-9144,17935,-12691,12285,407,0
342,137000,-8479,-9320,17796,-12302,11882,419,0
343,137250,-8116,-9438,17552,-11840,11409,432,0
344,137500,-7700,-9496,17199,-11301,10861,440,0
345,137750,-7244,-9499,16738,-10696,10250,448,0
346,138000,-6736,-9439,16176,-10023,9576,451,0
347,138250,-6187,-9325,15512,-9292,8841,450,0
348,138500,-5603,-9151,14753,-8499,8052,445,0
349,138750,-4982,-8921,13906,-7656,7214,441,0
350,139000,-4334,-8639,12970,-6767,6333,433,0
351,139250,-3656,-8301,11957,-5835,5409,423,0
352,139500,-2957,-7911,10869,-4869,4457,412,0
353,139750,-2238,-7473,9713,-3870,3473,395,0
354,140000,-1509,-6988,8496,-2847,2471,377,0
355,140250,-766,-6462,7231,-1809,1452,356,0
356,140500,-20,-5897,5918,-758,424,335,0
357,140750,723,-5291,4568,297,-606,309,0
358,141000,1466,-4657,3192,1351,-1633,283,0
359,141250,2199,-3994,1795,2394,-2649,255,0
360,141500,2917,-3304,389,3425,-3648,224,0
361,141750,3617,-2593,-1023,4432,-4624,194,0
362,142000,4294,-1868,-2427,5414,-5575,161,0
363,142250,4950,-1132,-3816,6362,-6491,128,0
364,142500,5570,-388,-5182,7270,-7363,92,0
365,142750,6155,359,-6516,8134,-8192,59,0
366,143000,6706,1104,-7808,8948,-8970,23,0
367,143250,17962,-8908,-9054,0,0,0,1
368,143500,17902,-7658,-10242,0,0,0,1
369,143750,17727,-6360,-11368,0,0,-1,1
370,144000,17448,-5020,-12424,-1,0,1,1
371,144250,17057,-3652,-13404,1,0,0,1
372,144500,16563,-2260,-14301,0,0,-1,1
373,144750,15966,-855,-15110,1,1,1,1
374,145000,15270,554,-15826,0,1,-1,1
375,145250,14481,1960,-16443,1,-1,-1,1
376,145500,13604,3355,-16959,-2,1,-1,1
377,145750,12642,4730,-17371,-1,-1,0,1
378,146000,11602,6075,-17675,0,0,1,1
379,146250,10490,7381,-17873,0,0,-2,1
380,146500,9314,8644,-17956,-1,0,-1,1
381,146750,8079,9852,-17931,0,0,-1,1
382,147000,6797,11001,-17798,0,1,0,1
383,147250,5473,12080,-17553,1,1,0,1
384,147500,4111,13085,-17199,-1,0,-1,1
385,147750,2730,14012,-16737,0,1,0,1
386,148000,1326,14850,-16175,-1,1,1,1
387,148250,-82,15595,-15513,0,0,0,1
388,148500,-1492,16249,-14755,0,-1,1,1
389,148750,-2893,16799,-13906,0,-1,-2,1
390,149000,-4277,17244,-12971,-1,1,1,1
391,149250,-5631,17587,-11958,0,0,1,1
392,149500,-6951,17818,-10867,0,1,1,1
393,149750,-8228,17942,-9714,-1,2,1,1
394,150000,-9457,17955,-8498,1,-1,1,1
395,150250,-10626,17855,-7229,-1,0,-1,1
396,150500,-11728,17644,-5918,1,0,0,1
397,150750,-12759,17328,-4569,0,1,2,1
398,151000,-13713,16904,-3192,-1,0,1,1
399,151250,-14581,16374,-1794,-1,1,2,1
400,151500,-15358,15744,-385,-2,0,-1,1
401,151750,-16042,15019,1022,1,3,0,1
402,152000,-16627,14200,2427,1,1,-2,1
403,152250,-17107,13292,3818,1,0,0,1
404,152500,-17488,12303,5182,-2,0,0,1
405,152750,-17752,11239,6516,0,1,0,1
406,153000,-17911,10105,7808,1,0,0,1
407,153250,-17961,8909,9055,0,0,-1,1
408,153500,-17901,7656,10243,-1,1,1,1
409,153750,-17728,6360,11367,1,-1,1,1
410,154000,-17445,5022,12426,-2,-2,1,1
411,154250,-17056,3654,13403,-1,2,0,1
412,154500,-16564,2261,14299,-1,0,-1,1
413,154750,-15966,856,15111,-1,0,1,1
414,155000,-15271,-555,15824,3,1,-1,1
415,155250,-14482,-1960,16442,0,-1,-1,1
416,155500,-13604,-3356,16958,1,-1,0,1
417,155750,-12643,-4729,17369,0,-1,1,1
418,156000,-11601,-6075,17678,0,0,1,1
419,156250,-10491,-7383,17874,1,0,1,1
420,156500,-9314,-8645,17956,0,0,1,1
421,156750,-8080,-9854,17935,-1,-2,0,1
422,157000,-6797,-10999,17799,0,-1,0,1
423,157250,-5473,-12079,17553,-1,0,-1,1
424,157500,-4111,-13088,17197,1,-1,0,1
425,157750,-2727,-14012,16736,1,2,0,1
426,158000,-1327,-14850,16176,0,0,-1,1
427,158250,82,-15596,15514,0,2,1,1
428,158500,1492,-16248,14755,0,1,-1,1
429,158750,2892,-16799,13907,1,1,1,1
430,159000,4273,-17245,12972,-1,-1,1,1
431,159250,5632,-17587,11958,0,0,2,1
432,159500,6949,-17817,10868,0,-1,0,1
433,159750,8228,-17942,9713,0,1,1,1
434,160000,9456,-17952,8497,-1,0,1,1
435,160250,10625,-17855,7232,0,1,1,1
436,160500,11729,-17647,5919,-1,-2,-2,1
437,160750,12759,-17329,4568,-1,-2,0,1
438,161000,13712,-16904,3192,0,-1,-2,1
439,161250,14581,-16376,1793,-1,0,0,1
440,161500,15359,-15745,387,1,1,-1,1
441,161750,16042,-15018,-1025,1,1,1,1
442,162000,16629,-14201,-2427,0,-1,0,1
443,162250,17109,-13292,-3815,0,0,0,1
444,162500,17485,-12303,-5181,0,2,0,1
445,162750,17754,-11241,-6515,0,0,-1,1
446,163000,17914,-10106,-7808,0,0,-1,1
447,163250,17963,-8908,-9053,1,-1,1,1
448,163500,17899,-7659,-10241,1,-1,0,1
449,163750,17729,-6360,-11367,-1,-1,-2,1
450,164000,17446,-5021,-12425,-1,-1,1,1
451,164250,17057,-3653,-13405,0,0,-2,1
452,164500,16562,-2260,-14300,0,-1,1,1
453,164750,15966,-857,-15108,0,0,0,1
454,165000,15273,554,-15824,0,1,0,1
455,165250,14481,1960,-16443,1,2,0,1
456,165500,13604,3356,-16960,-1,1,1,1
457,165750,12640,4729,-17371,0,0,1,1
458,166000,11601,6077,-17677,0,1,-1,1
459,166250,10489,7380,-17873,-2,1,0,1
460,166500,9315,8643,-17958,0,0,0,1
461,166750,8080,9851,-17933,0,0,-2,1
462,167000,6797,11001,-17795,-1,1,0,1
463,167250,5472,12079,-17550,1,0,0,1
464,167500,4112,13086,-17197,0,-1,1,1
465,167750,2728,14010,-16738,1,-1,-2,1
466,168000,1327,14851,-16178,0,0,0,1
467,168250,-82,15596,-15514,1,0,-3,1
468,168500,-1492,16247,-14756,-2,-1,2,1
469,168750,-2891,16800,-13905,0,1,1,1
470,169000,-4273,17246,-12973,-1,2,1,1
471,169250,-5631,17586,-11957,1,1,1,1
472,169500,-6950,17820,-10868,2,-1,1,1
473,169750,-8229,17943,-9712,1,1,1,1
474,170000,-9457,17953,-8499,0,1,1,1
475,170250,-10626,17853,-7229,0,0,-2,1
476,170500,-11729,17645,-5917,-1,2,-1,1
477,170750,-12760,17327,-4567,1,-1,3,1
478,171000,-13713,16904,-3191,-1,0,1,1
479,171250,-14579,16375,-1793,0,0,-1,1
480,171500,-15358,15743,-386,0,1,1,1
481,171750,-2,0,0,-1,-2,1,1
482,172000,0,0,0,0,0,0,1
483,172250,0,0,0,-1,0,0,1
484,172500,-2,0,0,-1,0,1,1
485,172750,0,1,1,1,-2,0,1
486,173000,1,1,-1,-1,0,-2,1
487,173250,-1,0,0,0,-1,1,1
488,173500,-2,0,-1,-1,0,0,1
489,173750,0,0,1,1,0,2,1
490,174000,0,-1,-2,1,1,0,1
491,174250,-2,0,1,0,1,-1,1
492,174500,1,-1,0,1,1,0,1
493,174750,0,2,0,0,-1,0,1
494,175000,0,-1,0,0,-1,0,1
495,175250,-1,1,0,1,0,0,1
496,175500,1,0,0,0,0,-1,1
497,175750,0,-2,0,1,1,1,1
498,176000,-2,-1,2,-1,-1,0,1
499,176250,1,0,2,0,-1,-1,1
500,176500,0,1,-1,1,0,-1,1
501,176750,1,0,1,0,0,0,1
502,177000,1,1,0,0,0,0,1
503,177250,3,1,0,-1,1,0,1
504,177500,-1,1,0,0,1,1,1
505,177750,1,1,1,2,-1,-1,1
506,178000,1,-2,1,1,-1,-1,1
507,178250,1,0,-2,-1,-3,0,1
508,178500,0,-1,1,1,0,0,1
509,178750,-2,1,0,0,1,-1,1
510,179000,2,-1,-1,0,-1,1,1
