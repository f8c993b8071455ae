1,0,176,-448,272,1
2,1667,359,-414,56,1
3,3333,445,-271,-177,1
4,5000,415,-55,-360,1
5,6667,272,174,-449,1
6,8333,56,359,-415,1
7,10000,-176,446,-271,1
8,11667,-357,414,-57,1
9,13333,-447,271,174,1
10,15000,-416,55,358,1
11,16667,-270,-176,447,1
12,18333,-56,-358,415,1
13,20000,175,-446,270,1
14,21667,356,-415,56,1
15,23333,446,-270,-175,1
16,25000,412,-58,-359,1
17,26667,271,175,-447,1
18,28333,55,359,-415,1
19,30000,-176,447,-274,1
20,31667,-358,416,-55,1
21,33333,-446,271,176,1
22,35000,-415,56,360,1
23,36667,-270,-176,446,1
24,38333,-55,-359,416,1
25,40000,175,-449,270,1
26,41667,359,-414,58,1
27,43333,444,-270,-174,1
28,45000,415,-56,-360,1
29,46667,272,177,-447,1
30,48333,55,359,-415,1
31,50000,-174,447,-272,1
32,51667,-358,413,-56,1
33,53333,-445,270,172,1
34,55000,-414,56,359,1
35,56667,-272,-175,445,1
36,58333,-56,-359,414,1
37,60000,176,-448,270,1
38,61667,359,-416,56,1
39,63333,446,-272,-175,1
40,65000,415,-55,-360,1
41,66667,272,175,-444,1
42,68333,55,359,-415,1
43,70000,-175,446,-271,1
44,71667,-357,416,-55,1
45,73333,-444,271,174,1
46,75000,-417,54,358,1
47,76667,-271,-174,447,1
48,78333,-56,-359,414,1
49,80000,175,-445,270,1
50,81667,360,-415,55,1
51,83333,447,-271,-176,1
52,85000,414,-54,-360,1
53,86667,271,175,-446,1
54,88333,55,358,-412,1
55,90000,-175,446,-271,1
56,91667,-359,413,-53,1
57,93333,-448,272,174,1
58,95000,-413,57,358,1
59,96667,-272,-176,447,1
60,98333,-54,-358,414,1
61,100000,175,-446,271,1
62,101667,359,-416,54,1
63,103333,446,-271,-176,1
64,105000,416,-55,-359,1
65,106667,272,177,-448,1
66,108333,55,359,-414,1
67,110000,-175,446,-270,1
68,111667,-361,414,-55,1
69,113333,-447,270,176,1
70,115000,-413,55,360,1
71,116667,-272,-177,445,1
72,118333,-54,-358,414,1
73,120000,174,-444,271,1
74,121667,361,-413,56,1
75,123333,447,-272,-176,1
76,125000,415,-57,-357,1
77,126667,272,175,-446,1
78,128333,55,358,-414,1
79,130000,-176,447,-270,1
80,131667,-360,416,-56,1
81,133333,-445,270,176,1
82,135000,-415,56,359,1
83,136667,-271,-173,447,1
84,138333,-56,-360,414,1
85,140000,176,-446,273,1
86,141667,358,-414,54,1
87,143333,447,-270,-176,1
88,145000,416,-54,-358,1
89,146667,272,174,-448,1
90,148333,55,358,-416,1
91,150000,-175,447,-271,1
92,151667,1,-1,0,1
93,153333,-1,-2,2,1
94,155000,1,-2,-1,1
95,156667,0,1,0,1
96,158333,-1,1,0,1
97,160000,0,-1,0,1
98,161667,0,2,0,1
99,163333,1,-2,1,1
100,165000,-1,1,-2,1
101,166667,0,1,-1,1
102,168333,-2,0,1,1
103,170000,0,-1,-1,1
104,171667,-1,-2,1,1
105,173333,1,-1,0,1
106,175000,1,-1,0,1
107,176667,0,0,1,1
108,178333,0,1,-1,0
109,180000,0,-2,-1,0
110,181667,1,1,-2,0
111,183333,3,0,0,0
112,185000,0,-1,0,0
113,186667,1,1,-3,0
114,188333,1,0,0,0
115,190000,0,0,0,0
116,191667,0,-1,1,0
117,193333,1,-1,1,0
118,195000,2,0,0,0
119,196667,0,0,0,0
120,198333,0,0,0,0
