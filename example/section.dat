1,0,-82,290,-209,-1,1
2,1000,-166,301,-135,1,1
3,2000,-236,280,-43,0,1
4,3000,-281,230,52,-1,1
5,4000,-298,161,141,0,1
6,5000,-289,75,215,0,1
7,6000,-249,-18,268,1,1
8,7000,-187,-110,298,-1,1
9,8000,-104,-190,297,-2,1
10,9000,-12,-253,265,-1,1
11,10000,82,-291,209,1,1
12,11000,166,-298,134,-1,1
13,12000,236,-278,42,0,1
14,13000,280,-229,-50,-1,1
15,14000,300,-162,-140,0,1
16,15000,290,-76,-216,-1,1
17,16000,250,19,-270,1,1
18,17000,187,111,-296,0,1
19,18000,105,192,-297,0,1
20,19000,13,252,-263,-1,1
21,20000,-82,292,-210,0,1
22,21000,-166,300,-133,1,1
23,22000,-235,280,-45,-1,1
24,23000,-282,232,52,1,1
25,24000,-301,160,138,0,1
26,25000,-287,75,213,-1,1
27,26000,-249,-20,269,-2,1
28,27000,-186,-111,296,0,1
29,28000,-105,-191,296,-1,1
30,29000,-12,-255,267,1,1
31,30000,81,-290,210,-1,1
32,31000,165,-300,134,0,1
33,32000,234,-276,44,1,1
34,33000,281,-230,-50,2,1
35,34000,300,-160,-139,-1,1
36,35000,290,-73,-215,0,1
37,36000,249,19,-270,1,1
38,37000,187,112,-295,0,1
39,38000,102,194,-295,-1,1
40,39000,13,253,-267,1,1
41,40000,-81,290,-209,1,1
42,41000,-168,300,-133,1,1
43,42000,-236,278,-45,1,1
44,43000,-280,232,51,0,1
45,44000,-301,159,139,1,1
46,45000,-290,74,214,0,1
47,46000,-249,-21,268,0,1
48,47000,-187,-110,299,1,1
49,48000,-103,-193,296,0,1
50,49000,-11,-255,265,-1,1
51,50000,81,-290,209,0,1
52,51000,167,-301,132,1,1
53,52000,235,-279,42,1,1
54,53000,282,-230,-50,0,1
55,54000,300,-161,-140,-1,1
56,55000,289,-75,-216,1,1
57,56000,249,20,-270,-2,1
58,57000,187,111,-298,0,1
59,58000,104,192,-297,-1,1
60,59000,14,254,-267,-1,1
61,60000,-80,290,-209,2,1
62,61000,-164,298,-131,-1240,1
63,62000,-235,279,-42,-1381,1
64,63000,-282,232,49,-1385,1
65,64000,-300,159,140,-1256,1
66,65000,-289,75,216,-1000,1
67,66000,-249,-18,270,-650,1
68,67000,-185,-112,297,-234,1
69,68000,-104,-191,296,204,1
70,69000,-12,-253,266,623,1
71,70000,82,-290,209,978,1
72,71000,167,-301,131,1241,1
73,72000,235,-278,44,1380,1
74,73000,281,-230,-51,1385,1
75,74000,302,-161,-139,1252,1
76,75000,289,-73,-215,1001,1
77,76000,251,20,-270,650,1
78,77000,186,110,-296,235,1
79,78000,104,192,-296,-204,1
80,79000,11,252,-266,-621,1
81,80000,-82,289,-210,-978,1
82,81000,-165,300,-132,-1239,1
83,82000,-237,279,-43,-1379,1
84,83000,-280,231,52,-1386,1
85,84000,-300,160,142,-1255,1
86,85000,-289,74,216,-1001,1
87,86000,-248,-21,270,-648,1
88,87000,-186,-111,297,-235,1
89,88000,-105,-192,295,203,1
90,89000,-12,-252,263,621,1
91,90000,80,-290,210,979,1
92,91000,1156,-1288,132,1240,1
93,92000,2724,-2769,43,1381,1
94,93000,3971,-3921,-51,1385,1
95,94000,4772,-4633,-138,1255,1
96,95000,5058,-4845,-214,1000,1
97,96000,4806,-4537,-269,648,1
98,97000,4038,-3742,-299,235,1
99,98000,2838,-2544,-297,-205,1
100,99000,1326,-1062,-266,-622,1
101,100000,-348,559,-210,-979,1
102,101000,-2018,2150,-132,-1239,1
103,102000,-3517,3559,-42,-1379,1
104,103000,-4697,4644,51,-1386,1
105,104000,-5438,5297,140,-1255,1
106,105000,-5669,5454,214,-1001,1
107,106000,-5364,5094,269,-649,1
108,107000,-4549,4253,298,-235,1
109,108000,-3309,3012,296,203,1
110,109000,-1756,1490,265,621,1
111,110000,-46,-166,209,978,1
112,111000,1657,-1791,133,1242,1
113,112000,3186,-3229,43,1381,1
114,113000,4393,-4343,-52,1385,1
115,114000,5161,-5023,-139,1254,1
116,115000,5412,-5200,-215,1001,1
117,116000,5128,-4863,-268,648,1
118,117000,4336,-4040,-297,235,1
119,118000,3110,-2816,-294,-204,1
120,119000,1576,-1310,-265,-622,1
121,120000,-119,327,-208,-979,1
122,121000,-1807,1942,-134,-1239,1
123,122000,-3325,3369,-43,-1380,1
124,123000,-4519,4470,50,-1385,1
125,124000,-5276,5137,140,-1255,1
126,125000,-5520,5307,214,-1001,1
127,126000,-5227,4959,269,-651,1
128,127000,-4425,4128,298,-235,1
129,128000,-3191,2898,298,204,1
130,129000,-1651,1386,267,620,1
131,130000,51,-261,209,980,1
132,131000,1745,-1878,132,1240,1
133,132000,3264,-3309,44,1381,1
134,133000,4468,-4416,-50,1385,1
135,134000,5227,-5088,-141,1254,1
136,135000,5475,-5261,-214,1001,1
137,136000,5187,-4916,-270,650,1
138,137000,4390,-4092,-299,234,1
139,138000,3159,-2863,-296,-205,1
140,139000,1620,-1352,-265,-622,1
141,140000,-79,288,-211,-980,1
142,141000,-1769,1903,-133,-1239,1
143,142000,-3291,3333,-42,-1380,1
144,143000,-4487,4438,49,-1386,1
145,144000,-5247,5107,141,-1255,1
146,145000,-5493,5278,214,-1000,1
147,146000,-5204,4933,268,-649,1
148,147000,-4403,4106,296,-234,1
149,148000,-3175,2879,295,204,1
150,149000,-1631,1367,265,621,1
151,150000,67,-276,209,979,1
152,151000,1759,-1893,132,1239,1
153,152000,3281,-3324,43,1381,1
154,153000,280,-231,-51,1,1
155,154000,299,-162,-139,-1,1
156,155000,289,-74,-214,0,1
157,156000,251,21,-270,-1,1
158,157000,187,111,-297,1,1
159,158000,102,193,-294,0,1
160,159000,12,251,-266,2,1
161,160000,-81,291,-209,0,1
162,161000,-166,298,-131,-1,1
163,162000,-236,280,-42,-1,1
164,163000,-280,230,50,0,1
165,164000,-300,159,138,1,1
166,165000,-290,74,216,0,1
167,166000,-249,-18,268,1,1
168,167000,-187,-111,297,0,1
169,168000,-104,-191,294,0,1
170,169000,-11,-253,266,2,1
171,170000,80,-289,211,-1,1
172,171000,167,-299,132,0,1
173,172000,235,-279,43,-1,1
174,173000,279,-230,-50,-1,1
175,174000,300,-161,-140,-1,1
176,175000,290,-75,-215,-1,1
177,176000,250,20,-270,2,1
178,177000,185,113,-296,1,1
179,178000,103,191,-294,0,1
180,179000,13,254,-266,1,1
181,180000,-81,291,-209,0,1
182,181000,-2,-2,0,1,1
183,182000,-1,-1,0,-1,1
184,183000,0,-1,2,0,1
185,184000,1,1,0,0,1
186,185000,0,0,1,1,1
187,186000,-1,-1,-1,0,1
188,187000,0,0,-1,0,0
189,188000,0,0,0,0,0
190,189000,1,0,0,-2,0
191,190000,-2,-1,0,0,0
192,191000,0,-1,1,2,0
193,192000,1,-1,0,0,0
194,193000,1,0,-1,0,0
195,194000,0,0,2,-1,0
196,195000,0,-1,0,0,0
197,196000,-1,0,0,-3,0
198,197000,0,0,1,-2,0
199,198000,-1,-1,1,1,0
200,199000,0,0,1,0,0
