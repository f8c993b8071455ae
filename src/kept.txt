0 -4096 144 1736
1 -4490 508 1557
2 -6627 869 3265
3 -5177 4305 6247
4 -1419 149 546
5 -11176 -115 4830
6 -864 156 462
7 -6945 1589 3398
8 -2589 183 1016
9 -17520 321 2571
11 -7397 505 2994
12 -1663 -172 243
14 -4371 -759 7
15 -4178 663 2084
16 -5952 1018 3102
17 -1722 431 1062
18 -2374 659 2174
19 -4585 319 1483
20 -5339 1511 3509
21 -1716 112 647
23 -6754 -994 736
26 -3299 1371 2746
27 -12877 -1171 3405
28 -4342 821 2022
29 -11545 -1812 244
30 blurred
31 -4009 824 1874
32 -9572 1206 2707
33 -2794 494 1361
34 blurred
35 -2945 281 1164
36 -986 5 281
37 -2912 -151 1607
38 -7803 536 2931
40 -12289 -1516 982
41 -3031 -155 644
42 -4380 1624 3435
43 -748 280 570
44 -1539 965 1609
45 -9910 -129 2371
46 -3150 370 1159
47 -3079 -66 786
48 -7994 1372 5386
49 blurred
50 -10245 -464 1581
51 -1762 128 712
52 -6768 2502 4584
53 -8152 -899 1175
54 -21328 -1833 641
55 -7083 -1109 617
56 -2227 402 1111
59 -5796 941 2519
60 -2651 925 1938
61 -3873 991 2070
62 -4637 1182 2607
63 -6690 -224 3507
65 -1029 85 416
66 -2284 -345 1079
67 -1380 -64 316
68 -1196 120 527
69 blurred
70 -1420 105 497
71 -1931 611 1324
73 -9266 -305 1253
74 -2158 267 931
75 -7150 491 2476
76 -8880 -750 328
78 -1868 -27 434
80 -3913 -189 1219
81 -5959 416 3374
83 -13591 521 6716
84 -1190 226 649
85 -7212 -134 864
87 -10758 784 2139
88 -3251 -561 101
90 -13932 -948 821
91 -7346 172 1985
92 blurred
93 -9638 -1340 1156
94 -7193 3140 5617
95 -4657 1478 3455
96 -8297 -253 2119
97 -8357 -626 1307
98 -7126 -265 1480
100 blurred
101 -2043 -11 557
102 -1402 259 695
103 -6413 356 3478
104 -1887 162 669
106 -1207 -26 325
107 -10675 -1272 811
108 -1584 525 1100
111 -1265 -154 170
112 -2320 -252 216
114 blurred
115 -11231 323 2721
118 -7985 -400 1711
119 -3357 1120 2903
120 -3184 1625 3287
123 -3957 -23 1671
124 -1902 -319 143
125 -8190 -1070 3651
127 -8093 -229 2270
128 -6932 -803 514
130 -1311 65 473
131 -1513 259 774
132 -18488 -427 1651
133 -1517 118 619
136 -4981 1507 3557
137 -4369 -489 541
139 -3021 -562 20
140 -16664 2114 4518
143 -1836 -72 352
144 -1503 124 577
145 -7688 -556 1100
147 -3015 -258 333
149 -1030 -96 167
150 -22090 -1214 580
151 -5874 -132 1550
152 -2637 854 1774
153 -6227 -1189 48
154 -14893 3715 5855
155 -7124 84 1621
156 -5721 -321 1143
157 -5910 357 3908
158 -989 379 764
159 -7171 1927 4427
160 -7506 -192 1837
161 blurred
162 -8541 825 2901
163 -5998 -563 1186
164 -3630 293 1226
165 blurred
167 -8002 -1400 325
168 -1680 276 759
169 -2522 716 1447
170 -1597 37 455
171 -6036 267 2312
172 -11296 -940 1539
174 -2515 228 1011
176 -10816 -295 2205
177 -4942 -205 397
178 -946 327 662
179 -3800 791 1898
180 -3667 -803 33
181 blurred
182 -16874 3483 7476
183 -9120 -1198 842
184 -9634 -411 2082
185 -3133 -511 1143
186 -10965 -287 2070
187 -2173 91 710
188 -5602 -331 1576
189 -5655 -906 483
190 -8542 935 3406
191 -2420 451 1120
192 -6279 -216 1163
193 -7574 -519 1508
194 -3594 405 2630
196 -20766 393 7893
197 -1933 -330 79
198 -1193 402 838
199 -28710 -19 2364
201 -3434 76 1015
202 -1754 451 1084
203 -8980 -1158 1333
204 -1755 38 539
205 -6455 2068 4151
207 -9208 -577 5429
208 -2924 320 1268
209 -6710 1394 3460
211 -1154 -229 47
212 -1564 396 857
213 -13712 367 6874
215 -7465 43 2107
216 -2343 -417 58
217 -7597 45 3217
218 -1830 -233 168
219 -3193 219 681
220 -10464 -1686 391
221 -1914 504 1058
222 -8882 -912 1171
223 -6655 530 5507
224 -5957 -348 442
225 -4091 928 2080
226 -3834 108 2670
227 -2748 518 1418
228 -1994 573 1170
229 -24443 1185 3459
231 -6634 97 2081
232 -4516 3424 5495
233 -25877 632 6878
234 -2258 307 897
235 -10615 1421 3849
236 blurred
237 -1187 -56 233
238 -10318 643 3039
239 -19614 -1454 960
240 -29143 -345 2058
241 -8526 106 2181
242 -5049 -959 265
243 -3723 805 1913
244 -4905 627 2204
245 -7092 100 2183
246 -4518 1707 3710
247 -8716 -1875 18
248 -7634 -475 1612
249 -8151 -1445 70
250 -20620 -1599 686
251 -7034 -161 1752
252 -7987 -721 4116
253 blurred
254 -10561 -1217 1282
255 -2131 -335 172
256 -4469 71 1045
257 -1463 -203 147
258 -2189 -128 439
259 -2721 -53 291
260 -8179 -976 1102
261 -6934 859 2915
262 -8567 -1884 83
263 -2070 2109 4500
265 blurred
267 -6365 -1111 244
268 -12042 1895 4324
269 -11913 -1191 2776
271 -13982 1942 3996
272 -6948 626 2682
273 -3691 -197 800
274 -1328 -237 81
275 -1275 346 757
276 -1468 382 909
277 -7371 1293 3755
278 -7808 1215 3661
279 -7433 -1188 766
280 -1265 -101 197
281 -1025 -122 145
282 -4063 -77 808
283 -2837 185 954
284 -5508 2181 4157
285 -1050 -78 208
286 -4499 1492 3420
288 -2080 212 745
289 -9784 1743 3338
290 blurred
291 -5662 684 2651
292 -2068 38 593
293 -1367 -62 286
295 -4462 355 2176
297 -3977 -782 140
298 -5011 -917 231
299 -4143 -615 381
301 -8824 -1218 717
303 -6310 -160 1552
305 -3603 550 1716
306 -2252 134 1083
307 -6530 -497 1458
308 -12130 4006 6037
309 -2624 665 1381
310 -8284 -1154 731
311 -3510 -338 341
312 -1982 352 866
313 -19425 2303 4198
314 blurred
315 -2386 181 809
316 -1180 8 354
319 -1702 -102 329
320 -2232 532 1119
321 -6828 -94 3471
322 -1757 182 1003
323 -5469 591 2096
325 -11138 -807 3235
326 -7883 -724 868
328 -2348 464 1191
329 -3678 635 1696
330 -1549 698 1389
331 -5709 894 2789
332 -3724 1393 2553
335 -9552 502 2545
336 -4613 75 3096
337 -7723 -364 1542
338 -2240 -276 193
339 -4105 684 1909
341 -13857 1548 3691
342 -5450 1237 3292
343 -10209 115 2183
344 -896 342 663
345 -3716 1117 2254
346 -7296 -800 871
347 -5945 1318 3389
348 -1762 -244 152
350 -1241 481 977
351 -3385 356 1444
352 -6157 616 2677
353 -11826 3546 4815
354 -6911 -140 2386
355 -2519 672 1697
356 -6324 -872 333
357 -15964 1111 5348
358 -1056 355 743
359 -2506 -255 365
360 -12761 -2216 265
361 -2817 -439 234
363 -8713 -424 2031
364 -5250 1233 2883
365 -6046 -1038 341
366 -4376 -1055 452
367 -12969 -2189 289
369 -6161 -205 1260
370 -4185 -852 79
371 -1793 316 912
372 -3125 -78 771
373 -6387 1180 3657
374 -2078 610 1350
375 -21756 7277 9711
376 -9018 -1824 263
379 -6064 -257 1172
380 -6289 834 2892
381 -6238 548 3286
382 -2073 793 1523
383 -17218 2168 4609
384 -7838 -179 2422
386 -3550 -686 139
387 -6673 1003 3041
388 -1676 -260 87
389 -4795 -57 3225
390 -3361 -549 200
391 -1779 321 892
392 -5353 -875 1927
394 -1602 117 537
395 -11899 530 8028
396 -7350 -247 1407
398 -2735 817 1783
399 -1744 504 1162
400 -7128 768 2408
401 -3719 -241 786
402 -1691 323 959
403 -14577 -304 5189
404 -1826 286 950
405 -8550 -1355 937
406 -3049 -281 114
407 -9338 -1658 400
408 -8137 -1532 104
409 -4444 -328 1284
413 -7818 -46 1636
415 -5803 1041 3023
416 -8133 -1030 1053
418 -9756 -1009 1045
420 -9414 -911 1586
421 -8110 408 2447
422 -3696 -359 618
423 -1293 254 623
424 -23596 335 6490
425 -5443 5467 7857
426 -2659 -309 387
427 -8256 622 2663
429 -10721 -108 5875
430 -5218 -117 1228
431 -3138 196 1100
432 -2512 176 757
433 -9492 -1747 475
434 -15974 -4622 2508
435 -10476 262 2716
436 -1905 327 1045
437 -6559 427 3305
438 -7430 -1096 582
439 -4361 42 1190
440 blurred
441 -2069 -213 901
442 -19047 1758 11032
445 -7002 174 2258
446 -3590 623 1678
447 -1919 -378 51
448 -7888 533 2849
450 -6869 1493 3985
451 -8732 -643 2670
453 -8911 412 2912
454 -1587 151 633
455 -1904 659 1406
456 -6420 1261 3211
458 -6440 -309 2508
459 -2698 -129 623
461 -3335 -199 665
462 -6279 -295 2989
463 -20002 -1494 686
465 -6835 571 2520
466 -2703 -312 353
467 -6195 1415 3885
469 -1160 411 850
470 -3028 75 778
471 -6255 -1152 263
472 blurred
473 -3387 226 1149
474 -7627 495 5175
475 -15759 -1630 374
478 -5930 142 1638
480 -9714 376 2844
481 -7655 2156 4656
482 -4347 560 1844
483 -6759 1554 3301
