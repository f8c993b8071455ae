1,0,6480,-8625,2149,362,-1171,810,1,0
2,500,7371,-8128,755,538,-1198,661,1,0
3,1000,8083,-7432,-652,695,-1193,497,1,0
4,1500,8595,-6550,-2046,840,-1161,322,1,0
5,2000,8898,-5507,-3387,966,-1101,137,1,0
6,2500,8979,-4331,-4647,1064,-1012,-54,1,0
7,3000,8839,-3047,-5793,1139,-899,-239,1,0
8,3500,8483,-1687,-6793,1185,-763,-420,1,0
9,4000,7916,-288,-7631,1200,-609,-591,1,0
10,4500,7158,1123,-8277,1187,-439,-747,1,0
11,5000,6220,2499,-8720,1143,-257,-885,1,0
12,5500,5129,3819,-8951,1074,-74,-1001,1,0
13,6000,3913,5044,-8956,975,116,-1092,1,0
14,6500,2602,6145,-8743,856,300,-1158,1,0
15,7000,1223,7092,-8317,712,477,-1192,1,0
16,7500,-183,7868,-7685,552,645,-1199,1,0
17,8000,-1585,8447,-6862,380,792,-1176,1,0
18,8500,-2947,8821,-5874,197,926,-1125,1,0
19,9000,-4241,8974,-4739,11,1036,-1045,1,0
20,9500,-5426,8911,-3484,-177,1116,-939,1,0
21,10000,-6478,8624,-2148,-361,1172,-810,1,0
22,10500,-7372,8128,-756,-536,1196,-664,1,0
23,11000,-8086,7431,652,-697,1196,-497,1,0
24,11500,-8595,6551,2045,-841,1161,-322,1,0
25,12000,-8897,5508,3388,-965,1099,-136,1,0
26,12500,-8980,4332,4649,-1067,1012,52,1,0
27,13000,-8840,3049,5794,-1139,898,241,1,0
28,13500,-8482,1689,6795,-1184,763,422,1,0
29,14000,-7917,287,7629,-1200,609,590,1,0
30,14500,-7157,-1120,8276,-1186,441,747,1,0
31,15000,-6221,-2499,8721,-1144,259,885,1,0
32,15500,-5130,-3819,8948,-1073,71,1000,1,0
33,16000,-3913,-5045,8956,-977,-115,1093,1,0
34,16500,-2601,-6143,8746,-855,-301,1157,1,0
35,17000,-1225,-7093,8318,-713,-478,1192,1,0
36,17500,185,-7868,7683,-553,-644,1201,1,0
37,18000,1588,-8447,6864,-382,-794,1176,1,0
38,18500,2949,-8823,5872,-198,-927,1125,1,0
39,19000,4241,-8978,4736,-12,-1034,1044,1,0
40,19500,5424,-8910,3486,177,-1118,938,1,0
41,20000,6479,-8625,2147,363,-1174,813,1,0
42,20500,7371,-8128,757,536,-1196,661,1,0
43,21000,8083,-7431,-651,696,-1194,498,1,0
44,21500,8595,-6552,-2047,841,-1160,322,1,0
45,22000,8896,-5509,-3388,964,-1101,136,1,0
46,22500,8979,-4331,-4648,1063,-1013,-51,1,0
47,23000,8841,-3046,-5793,1138,-898,-241,1,0
48,23500,8484,-1688,-6794,1184,-761,-420,1,0
49,24000,7917,-286,-7629,1201,-609,-594,1,0
50,24500,7156,1121,-8276,1185,-440,-748,1,0
51,25000,6221,2500,-8722,1145,-260,-885,1,0
52,25500,5130,3818,-8947,1074,-72,-1000,1,0
53,26000,3913,5043,-8956,977,116,-1092,1,0
54,26500,2600,6144,-8745,856,300,-1158,1,0
55,27000,1225,7091,-8317,713,480,-1192,1,0
56,27500,-182,7868,-7685,554,645,-1199,1,0
57,28000,-1586,8448,-6863,381,794,-1174,1,0
58,28500,-2947,8819,-5873,196,927,-1124,1,0
59,29000,-4238,8976,-4737,10,1035,-1045,1,0
60,29500,-5426,8910,-3485,-177,1116,-939,1,0
61,30000,-6478,8626,-2148,-361,1173,-810,1,0
62,30500,-7372,8130,-756,-536,1197,-663,1,0
63,31000,-8084,7431,653,-699,1194,-497,1,0
64,31500,-8594,6551,2046,-842,1162,-322,1,0
65,32000,-8897,5509,3389,-965,1100,-137,1,0
66,32500,-8979,4332,4650,-1066,1013,52,1,0
67,33000,-8841,3046,5792,-1137,900,240,1,0
68,33500,-8483,1690,6796,-1185,760,421,1,0
69,34000,-7919,288,7630,-1201,609,590,1,0
70,34500,-7157,-1119,8277,-1186,439,748,1,0
71,35000,-6220,-2500,8720,-1144,260,884,1,0
72,35500,-5129,-3820,8949,-1072,72,1001,1,0
73,36000,-3913,-5044,8959,-978,-114,1091,1,0
74,36500,-2600,-6145,8744,-854,-300,1157,1,0
75,37000,-1225,-7092,8318,-713,-479,1191,1,0
76,37500,184,-7869,7684,-552,-645,1199,1,0
77,38000,1584,-8447,6864,-379,-797,1175,1,0
78,38500,2946,-8822,5873,-197,-927,1123,1,0
79,39000,4240,-8976,4737,-9,-1035,1043,1,0
80,39500,5425,-8910,3485,177,-1116,938,1,0
81,40000,6478,-8627,2148,360,-1172,811,1,0
82,40500,7372,-8129,756,537,-1197,662,1,0
83,41000,8083,-7431,-653,698,-1195,496,1,0
84,41500,8596,-6551,-2047,841,-1161,321,1,0
85,42000,8896,-5508,-3388,966,-1102,137,1,0
86,42500,8978,-4332,-4648,1064,-1011,-54,1,0
87,43000,8839,-3046,-5793,1137,-899,-240,1,0
88,43500,8483,-1690,-6795,1182,-764,-423,1,0
89,44000,7916,-287,-7631,1198,-606,-591,1,0
90,44500,7158,1122,-8279,1187,-440,-748,1,0
91,45000,6219,2499,-8722,1144,-259,-886,1,0
92,45500,5131,3819,-8947,1075,-74,-1001,1,0
93,46000,3914,5045,-8956,975,117,-1092,1,0
94,46500,2601,6145,-8744,857,300,-1158,1,0
95,47000,1224,7093,-8317,715,480,-1194,1,0
96,47500,-184,7866,-7685,553,645,-1200,1,0
97,48000,-1585,8449,-6864,381,795,-1176,1,0
98,48500,-2950,8822,-5873,197,926,-1122,1,0
99,49000,-4238,8976,-4736,9,1033,-1046,1,0
100,49500,-5425,8912,-3486,-178,1116,-939,1,0
101,50000,-6479,8626,-2148,-362,1171,-810,1,0
102,50500,-7370,8129,-758,-537,1196,-662,1,0
103,51000,-8083,7430,653,-697,1194,-496,1,0
104,51500,-8596,6552,2044,-842,1161,-318,1,0
105,52000,-8897,5507,3389,-964,1100,-137,1,0
106,52500,-8982,4332,4648,-1064,1011,53,1,0
107,53000,-8839,3045,5793,-1138,898,240,1,0
108,53500,-8484,1690,6794,-1184,763,420,1,0
109,54000,-7918,286,7630,-1200,608,593,1,0
110,54500,-7156,-1120,8278,-1188,441,746,1,0
111,55000,-6219,-2502,8721,-1146,260,883,1,0
112,55500,-5131,-3818,8951,-1072,72,1000,1,0
113,56000,-3913,-5042,8956,-978,-114,1090,1,0
114,56500,-2599,-6142,8742,-856,-300,1157,1,0
115,57000,-1223,-7092,8317,-715,-479,1192,1,0
116,57500,183,-7868,7685,-552,-645,1198,1,0
117,58000,1586,-8446,6863,-381,-796,1176,1,0
118,58500,2949,-8822,5873,-198,-928,1122,1,0
119,59000,4238,-8977,4737,-10,-1033,1045,1,0
120,59500,5425,-8909,3485,178,-1117,940,1,0
121,60000,6479,-8626,2147,360,-1171,811,1,0
122,60500,4273,-5028,757,1203,-1866,662,1,0
123,61000,4980,-4329,-654,2994,-3490,498,1,0
124,61500,5567,-3522,-2045,4677,-4999,320,1,0
125,62000,6016,-2628,-3390,6217,-6354,135,1,0
126,62500,6318,-1670,-4648,7573,-7521,-53,1,0
127,63000,6461,-669,-5794,8714,-8474,-240,1,0
128,63500,6447,347,-6794,9615,-9194,-422,1,0
129,64000,6276,1354,-7630,10253,-9661,-591,1,0
130,64500,5950,2328,-8276,10613,-9868,-747,1,0
131,65000,5478,3244,-8721,10690,-9803,-884,1,0
132,65500,4866,4080,-8948,10480,-9479,-1003,1,0
133,66000,4138,4818,-8958,9989,-8898,-1090,1,0
134,66500,3309,5436,-8744,9233,-8077,-1158,1,0
135,67000,2398,5920,-8317,8230,-7037,-1192,1,0
136,67500,1429,6257,-7684,7005,-5805,-1198,1,0
137,68000,420,6441,-6861,5590,-4415,-1175,1,0
138,68500,-595,6467,-5871,4018,-2894,-1122,1,0
139,69000,-1596,6333,-4738,2333,-1288,-1044,1,0
140,69500,-2559,6044,-3485,572,366,-940,1,0
141,70000,-3459,5605,-2147,-1216,2027,-811,1,0
142,70500,-4271,5029,-755,-2990,3653,-662,1,0
143,71000,-4981,4328,652,-4704,5202,-497,1,0
144,71500,-5567,3522,2045,-6314,6637,-321,1,0
145,72000,-6014,2627,3389,-7785,7920,-136,1,0
146,72500,-6317,1670,4648,-9073,9020,52,1,0
147,73000,-6463,669,5792,-10151,9914,241,1,0
148,73500,-6449,-347,6794,-10991,10569,419,1,0
149,74000,-6278,-1351,7630,-11569,10976,593,1,0
150,74500,-5950,-2328,8277,-11873,11126,748,1,0
151,75000,-5476,-3242,8722,-11896,11011,885,1,0
152,75500,-4869,-4083,8947,-11633,10632,1001,1,0
153,76000,-4141,-4819,8958,-11095,10003,1093,1,0
154,76500,-3310,-5434,8745,-10291,9135,1155,1,0
155,77000,-2399,-5921,8317,-9244,8052,1193,1,0
156,77500,-1427,-6256,7684,-7975,6776,1196,1,0
157,78000,-422,-6441,6862,-6519,5342,1176,1,0
158,78500,594,-6468,5872,-4906,3783,1124,1,0
159,79000,1596,-6332,4737,-3182,2140,1044,1,0
160,79500,2558,-6043,3487,-1388,450,941,1,0
161,80000,3455,-5605,2147,437,-1244,807,1,0
162,80500,4270,-5029,757,2245,-2906,661,1,0
163,81000,4978,-4327,-653,3989,-4487,498,1,0
164,81500,5568,-3521,-2044,5630,-5951,322,1,0
165,82000,6017,-2628,-3391,7129,-7264,135,1,0
166,82500,6316,-1668,-4648,8445,-8393,-52,1,0
167,83000,6463,-669,-5792,9551,-9312,-239,1,0
168,83500,6449,346,-6796,10416,-9993,-419,1,0
169,84000,6276,1354,-7631,11018,-10427,-591,1,0
170,84500,5948,2327,-8277,11347,-10597,-748,1,0
171,85000,5474,3246,-8721,11393,-10505,-884,1,0
172,85500,4870,4081,-8948,11150,-10152,-1001,1,0
173,86000,4140,4818,-8959,10634,-9541,-1092,1,0
174,86500,3310,5436,-8746,9849,-8694,-1158,1,0
175,87000,2397,5920,-8316,8818,-7626,-1193,1,0
176,87500,1428,6258,-7685,7571,-6370,-1200,1,0
177,88000,421,6443,-6865,6130,-4954,-1175,1,0
178,88500,-593,6467,-5871,4537,-3413,-1123,1,0
179,89000,-1596,6332,-4739,2829,-1783,-1045,1,0
180,89500,-2559,6045,-3484,1046,-108,-939,1,0
181,90000,-3458,5604,-2147,-764,1572,-811,1,0
182,90500,-4272,5026,-757,-2555,3218,-661,1,0
183,91000,-4978,4328,653,-4288,4787,-498,1,0
184,91500,-5567,3523,2047,-5919,6237,-320,1,0
185,92000,-6016,2626,3387,-7404,7537,-136,1,0
186,92500,-6317,1668,4649,-8710,8656,53,1,0
187,93000,-6463,668,5793,-9802,9561,240,1,0
188,93500,-6450,-346,6794,-10657,10237,421,1,0
189,94000,-6276,-1354,7631,-11248,10657,591,1,0
190,94500,-5949,-2328,8277,-11568,10818,748,1,0
191,95000,-5477,-3245,8720,-11605,10719,884,1,0
192,95500,-4868,-4082,8947,-11350,10352,1000,1,0
193,96000,-4141,-4817,8958,-10826,9734,1095,1,0
194,96500,-3309,-5435,8745,-10033,8878,1155,1,0
195,97000,-2398,-5918,8318,-8996,7804,1193,1,0
196,97500,-1427,-6259,7685,-7737,6540,1201,1,0
197,98000,-422,-6442,6863,-6291,5115,1176,1,0
198,98500,597,-6468,5871,-4691,3569,1124,1,0
199,99000,1597,-6333,4736,-2978,1930,1043,1,0
200,99500,2557,-6043,3486,-1191,251,939,1,0
201,100000,3456,-5604,2148,626,-1435,810,1,0
202,100500,4272,-5027,757,2423,-3089,664,1,0
203,101000,4981,-4327,-653,4163,-4660,496,1,0
204,101500,5565,-3520,-2046,5798,-6118,320,1,0
205,102000,6016,-2629,-3389,7289,-7424,135,1,0
206,102500,6315,-1667,-4646,8599,-8545,-53,1,0
207,103000,6462,-670,-5792,9697,-9457,-238,1,0
208,103500,6451,346,-6794,10555,-10135,-420,1,0
209,104000,6277,1354,-7632,11154,-10560,-591,1,0
210,104500,5948,2329,-8277,11474,-10728,-746,1,0
211,105000,5477,3244,-8722,11513,-10629,-883,1,0
212,105500,4868,4081,-8950,11268,-10268,-1001,1,1
213,106000,4141,4815,-8957,10746,-9654,-1094,1,1
214,106500,3308,5435,-8744,9958,-8800,-1156,1,1
215,107000,2398,5919,-8317,8923,-7731,-1191,1,1
216,107500,1427,6259,-7687,7667,-6468,-1201,1,1
217,108000,422,6443,-6863,6223,-5049,-1178,1,1
218,108500,-595,6467,-5872,4625,-3502,-1123,1,1
219,109000,-1596,6335,-4736,2913,-1871,-1044,1,1
220,109500,-2558,6043,-3485,1129,-191,-937,1,1
221,110000,-3457,5603,-2147,-683,1494,-812,1,1
222,110500,-4272,5027,-757,-2479,3143,-663,1,1
223,111000,-4983,4327,652,-4215,4713,-495,1,1
224,111500,-5569,3522,2045,-5848,6169,-320,1,1
225,112000,-6016,2627,3389,-7336,7472,-136,1,1
226,112500,-6317,1670,4648,-8646,8592,53,1,1
227,113000,-6463,669,5792,-9740,9501,240,1,1
228,113500,-6449,-346,6796,-10597,10176,420,1,1
229,114000,-6277,-1355,7630,-11194,10600,593,1,1
230,114500,-5950,-2329,8277,-11514,10767,748,1,1
231,115000,-5475,-3244,8719,-11550,10664,885,1,1
232,115500,-4867,-4080,8948,-11304,10304,1000,1,1
233,116000,-4137,-4818,8956,-10779,9687,1092,1,1
234,116500,-3310,-5437,8744,-9990,8832,1157,1,1
235,117000,-2398,-5920,8318,-8953,7761,1193,1,1
236,117500,-1428,-6258,7686,-7697,6499,1200,1,1
237,118000,-419,-6442,6863,-6253,5079,1176,1,1
238,118500,595,-6469,5871,-4652,3529,1124,1,1
239,119000,1595,-6334,4738,-2942,1896,1045,1,1
240,119500,2560,-6043,3485,-1154,217,937,1,1
241,120000,3458,-5605,2146,659,-1470,810,1,1
242,120500,4272,-5028,755,2458,-3120,660,1,1
243,121000,4978,-4328,-652,4192,-4690,496,1,1
244,121500,5567,-3521,-2045,5827,-6146,320,1,1
245,122000,6015,-2628,-3389,7316,-7454,137,1,1
246,122500,8979,-4332,-4648,1066,-1013,-53,1,1
247,123000,8840,-3048,-5794,1137,-899,-240,1,1
248,123500,8483,-1688,-6795,1184,-764,-420,1,1
249,124000,7918,-287,-7631,1201,-612,-591,1,1
250,124500,7157,1121,-8276,1187,-439,-746,1,1
251,125000,6222,2501,-8717,1145,-259,-885,1,1
252,125500,5130,3821,-8949,1075,-73,-1000,1,1
253,126000,3913,5044,-8957,975,115,-1092,1,1
254,126500,2601,6146,-8745,856,301,-1157,1,1
255,127000,1224,7093,-8315,713,477,-1194,1,1
256,127500,-184,7864,-7685,554,644,-1198,1,1
257,128000,-1584,8447,-6865,380,794,-1177,1,1
258,128500,-2948,8820,-5873,197,926,-1123,1,1
259,129000,-4240,8977,-4736,9,1036,-1044,1,1
260,129500,-5425,8912,-3485,-178,1117,-938,1,1
261,130000,-6478,8626,-2147,-362,1171,-811,1,1
262,130500,-7372,8129,-756,-537,1198,-663,1,1
263,131000,-8082,7429,650,-697,1194,-499,1,1
264,131500,-8596,6549,2044,-842,1161,-321,1,1
265,132000,-8898,5509,3389,-965,1100,-135,1,1
266,132500,-8981,4333,4649,-1064,1011,54,1,1
267,133000,-8841,3048,5793,-1137,896,238,1,1
268,133500,-8482,1689,6796,-1183,761,423,1,1
269,134000,-7916,289,7632,-1201,609,591,1,1
270,134500,-7156,-1121,8279,-1185,440,748,1,1
271,135000,-6220,-2500,8720,-1146,258,884,1,1
272,135500,-5130,-3819,8948,-1073,72,1002,1,1
273,136000,-3913,-5043,8958,-979,-114,1091,1,1
274,136500,-2601,-6143,8745,-856,-302,1158,1,1
275,137000,-1224,-7094,8317,-714,-478,1193,1,1
276,137500,182,-7868,7687,-554,-644,1199,1,1
277,138000,1586,-8449,6863,-380,-795,1176,1,1
278,138500,2949,-8821,5871,-199,-925,1123,1,1
279,139000,4239,-8975,4736,-10,-1035,1046,1,1
280,139500,5423,-8911,3486,179,-1118,939,1,1
281,140000,6479,-8627,2147,361,-1172,810,1,1
282,140500,7372,-8126,756,536,-1197,660,1,1
283,141000,8083,-7432,-652,697,-1194,499,1,1
284,141500,8595,-6551,-2044,842,-1161,322,1,1
285,142000,8897,-5510,-3389,964,-1101,135,1,1
286,142500,8979,-4329,-4647,1066,-1011,-52,1,1
287,143000,8840,-3047,-5793,1138,-897,-239,1,1
288,143500,8483,-1688,-6793,1184,-763,-419,1,1
289,144000,7917,-287,-7631,1200,-608,-591,1,1
290,144500,7158,1122,-8277,1188,-438,-748,1,1
291,145000,6220,2501,-8720,1145,-259,-884,1,1
292,145500,5129,3819,-8950,1073,-73,-1000,1,1
293,146000,3914,5043,-8960,977,115,-1093,1,1
294,146500,2601,6144,-8745,857,299,-1158,1,1
295,147000,1225,7093,-8319,714,479,-1193,1,1
296,147500,-184,7868,-7686,554,646,-1199,1,1
297,148000,-1586,8448,-6864,379,796,-1175,1,1
298,148500,-2948,8821,-5872,198,926,-1123,1,1
299,149000,-4238,8976,-4738,9,1032,-1045,1,1
300,149500,-5425,8911,-3486,-179,1118,-939,1,1
301,150000,-6478,8626,-2149,-360,1172,-811,1,1
302,150500,-7373,8129,-755,-536,1199,-662,1,1
303,151000,2,-1,0,1,0,2,0,1
304,151500,1,0,-1,1,1,1,0,1
305,152000,0,0,0,-2,0,0,0,1
306,152500,1,0,0,-1,0,0,0,1
307,153000,1,-1,0,-2,-1,-1,0,1
308,153500,-1,-1,0,-1,0,-2,0,1
309,154000,-2,1,1,0,-1,0,0,1
310,154500,2,-1,0,-1,1,1,0,1
311,155000,1,-1,1,-1,0,-1,0,1
312,155500,0,0,0,0,-1,0,0,1
313,156000,0,1,-1,-2,1,0,0,1
314,156500,1,-1,0,-1,-1,0,0,1
315,157000,0,1,0,1,-1,-1,0,1
316,157500,-3,0,0,-1,0,0,0,1
317,158000,1,0,-2,0,-1,1,0,1
318,158500,0,0,-1,-1,0,-1,0,1
319,159000,1,1,0,0,-2,0,0,1
320,159500,1,0,-1,0,1,2,0,1
321,160000,-1,-1,1,-1,2,0,0,1
322,160500,0,1,1,0,1,0,0,1
323,161000,-3,-2,1,1,-1,1,0,1
324,161500,-1,2,1,0,1,-1,0,1
325,162000,-2,-1,2,0,0,-1,0,1
326,162500,-2,-2,0,1,2,-1,0,1
327,163000,0,0,-1,-1,0,2,0,1
328,163500,-1,-1,-1,1,-1,0,0,1
329,164000,-1,2,1,0,1,2,0,1
330,164500,-1,-2,-2,0,1,0,0,1
331,165000,1,1,-2,0,0,1,0,1
332,165500,1,-1,0,0,0,2,0,1
333,166000,0,0,-1,-1,0,1,0,1
334,166500,0,1,0,0,1,0,0,1
335,167000,0,0,0,-1,0,1,0,1
336,167500,0,0,-1,0,1,0,0,1
337,168000,-1,0,-1,0,2,1,0,1
338,168500,-1,-3,-1,2,0,-2,0,1
339,169000,1,0,-1,-2,-1,0,0,1
340,169500,0,-1,-1,1,0,1,0,1
