Level 4,SC-2,1999
5,4A,1D
1,IA,,,A,1,0,0,-32767,32767,1,1,P
2,IB,,,A,1,0,0,-32767,32767,1,1,P
3,IC,,,A,1,0,0,-32767,32767,1,1,P
4,IN,,,A,0.01,0,0,-32767,32767,1,1,P
1,52A,,,0
50
1
1000,200
03/11/2026,02:14:41.659600
03/11/2026,02:14:41.762000
ASCII
1
