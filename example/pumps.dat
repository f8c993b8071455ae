1,0,-11296,17742,-6446,0
2,1000,-15061,16009,-950,0
3,2000,-17347,12706,4637,0
4,3000,-17938,8165,9774,0
5,4000,-16773,2820,13952,0
6,5000,-13966,-2800,16765,0
7,6000,-9791,-8145,17935,0
8,7000,-4659,-12695,17353,0
9,8000,930,-15999,15070,0
10,9000,6426,-17740,11311,0
11,10000,11295,-17742,6448,0
12,11000,15059,-16009,951,0
13,12000,17347,-12709,-4638,0
14,13000,17938,-8163,-9774,0
15,14000,16772,-2820,-13951,0
16,15000,13965,2799,-16766,0
17,16000,9792,8146,-17937,0
18,17000,4660,12696,-17356,0
19,18000,-930,16000,-15068,0
20,19000,-6428,17741,-11312,0
21,20000,-11296,17741,-6446,0
22,21000,-15059,16009,-951,0
23,22000,-17347,12709,4639,0
24,23000,-17936,8163,9772,0
25,24000,-16773,2820,13955,0
26,25000,-13966,-2801,16765,0
27,26000,-9793,-8146,17937,0
28,27000,-4660,-12694,17352,0
29,28000,929,-16002,15073,0
30,29000,6428,-17740,11311,0
31,30000,11296,-17742,6447,0
32,31000,15059,-16010,950,0
33,32000,17346,-12709,-4639,0
34,33000,17940,-8164,-9775,0
35,34000,16774,-2819,-13953,0
36,35000,13965,2800,-16765,0
37,36000,9793,8144,-17937,0
38,37000,4661,12692,-17353,0
39,38000,-930,15999,-15070,0
40,39000,-6426,17738,-11312,0
41,40000,-11296,17741,-6446,0
42,41000,-15058,16012,-950,0
43,42000,-17347,12708,4639,0
44,43000,-17937,8164,9773,0
45,44000,-16772,2820,13953,0
46,45000,-13965,-2800,16766,0
47,46000,-9792,-8145,17936,0
48,47000,-4658,-12695,17354,0
49,48000,929,-16000,15071,0
50,49000,6426,-17741,11312,0
51,50000,11296,-17743,6447,0
52,51000,15060,-16008,951,0
53,52000,17348,-12710,-4640,0
54,53000,17940,-8164,-9773,0
55,54000,16772,-2820,-13953,0
56,55000,13967,2801,-16765,0
57,56000,9792,8145,-17938,0
58,57000,4660,12693,-17352,0
59,58000,-930,15999,-15070,0
60,59000,-6429,17738,-11311,0
61,60000,-11296,17744,-6446,0
62,61000,-15059,16008,-950,0
63,62000,-17347,12707,4638,0
64,63000,-17938,8164,9772,0
65,64000,-16773,2819,13952,0
66,65000,-13967,-2800,16765,0
67,66000,-9793,-8145,17937,0
68,67000,-4659,-12696,17351,0
69,68000,929,-16001,15069,0
70,69000,6429,-17739,11313,0
71,70000,11295,-17743,6446,0
72,71000,2632,-3583,949,0
73,72000,5325,-687,-4638,0
74,73000,7495,2278,-9773,0
75,74000,8935,5018,-13953,0
76,75000,9499,7266,-16764,0
77,76000,9133,8804,-17938,0
78,77000,7872,9480,-17352,0
79,78000,5843,9229,-15070,0
80,79000,3238,8071,-11312,0
81,80000,321,6127,-6448,0
82,81000,-2632,3584,-950,0
83,82000,-5325,687,4636,0
84,83000,-7498,-2277,9773,0
85,84000,-8935,-5017,13953,0
86,85000,-9499,-7264,16765,0
87,86000,-9133,-8804,17936,0
88,87000,-7875,-9482,17354,0
89,88000,-5842,-9228,15071,0
90,89000,-3238,-8072,11313,0
91,90000,-321,-6126,6447,0
92,91000,2631,-3583,951,0
93,92000,5326,-688,-4640,0
94,93000,7497,2275,-9775,0
95,94000,8936,5018,-13952,0
96,95000,9500,7267,-16766,0
97,96000,9132,8805,-17937,0
98,97000,7873,9479,-17352,0
99,98000,5841,9228,-15069,0
100,99000,3239,8072,-11312,0
101,100000,320,6128,-6447,0
102,101000,-2631,3583,-950,0
103,102000,-5325,687,4637,0
104,103000,-7498,-2277,9775,0
105,104000,-8937,-5017,13952,0
106,105000,-9499,-7266,16766,0
107,106000,-9132,-8804,17937,0
108,107000,-7874,-9478,17353,0
109,108000,-5843,-9227,15070,0
110,109000,-3240,-8070,11312,0
111,110000,-320,-6126,6446,0
112,111000,2631,-3581,950,0
113,112000,5324,-686,-4639,0
114,113000,7496,2275,-9774,0
115,114000,8936,5017,-13953,0
116,115000,9501,7266,-16765,0
117,116000,9134,8803,-17936,0
118,117000,7872,9481,-17355,0
119,118000,5842,9228,-15068,0
120,119000,3239,8074,-11313,0
121,120000,320,6128,-6447,0
122,121000,-2632,3581,-950,0
123,122000,-5327,687,4638,0
124,123000,-7498,-2276,9773,0
125,124000,-8934,-5016,13952,0
126,125000,-9500,-7265,16763,0
127,126000,-9132,-8804,17937,0
128,127000,-7872,-9481,17351,0
129,128000,-5842,-9228,15069,0
130,129000,-3239,-8073,11313,0
131,130000,-320,-6126,6446,0
132,131000,2631,-3582,951,0
133,132000,5327,-686,-4639,0
134,133000,17937,-8164,-9774,0
135,134000,16773,-2821,-13952,1
136,135000,13966,2800,-16766,1
137,136000,9792,8146,-17935,1
138,137000,4659,12692,-17352,1
139,138000,-929,16000,-15072,1
140,139000,-6427,17740,-11310,1
141,140000,-11297,17743,-6447,1
142,141000,-15059,16010,-951,1
143,142000,-17349,12710,4637,1
144,143000,-17939,8163,9773,1
145,144000,-16773,2820,13951,1
146,145000,-13965,-2800,16765,1
147,146000,-9791,-8145,17938,1
148,147000,-4658,-12695,17351,1
149,148000,930,-16000,15071,1
150,149000,6426,-17741,11311,1
151,150000,11295,-17742,6447,1
152,151000,15058,-16010,950,1
153,152000,17346,-12708,-4638,1
154,153000,17938,-8165,-9773,1
155,154000,16773,-2821,-13952,1
156,155000,13965,2800,-16764,1
157,156000,9793,8146,-17937,1
158,157000,4660,12692,-17353,1
159,158000,-930,16000,-15069,1
160,159000,-6425,17738,-11312,1
161,160000,-11295,17744,-6446,1
162,161000,-15058,16010,-951,1
163,162000,0,-1,0,1
164,163000,-1,1,1,1
165,164000,1,0,-1,1
166,165000,1,0,1,1
167,166000,1,1,0,1
168,167000,0,0,1,1
169,168000,-2,0,1,1
170,169000,0,0,-1,1
171,170000,0,0,-1,1
172,171000,1,0,-1,1
173,172000,0,1,0,1
174,173000,1,0,2,1
175,174000,0,0,0,1
176,175000,0,-1,1,1
177,176000,-1,-1,1,1
178,177000,-1,1,0,1
179,178000,0,0,-1,1
180,179000,1,0,0,1
181,180000,1,0,2,1
182,181000,0,0,1,1
183,182000,-1,1,1,1
184,183000,-1,0,-1,1
185,184000,1,-1,0,1
186,185000,0,1,0,1
187,186000,0,0,0,1
188,187000,1,1,0,1
189,188000,2,-1,1,1
190,189000,1,1,0,1
191,190000,0,-1,0,1
192,191000,0,-1,1,1
193,192000,2,0,2,1
194,193000,-1,1,-2,1
195,194000,-1,2,2,1
196,195000,0,1,1,1
197,196000,-1,1,0,1
198,197000,-1,0,-2,1
199,198000,0,0,0,1
200,199000,-2,-1,1,1
