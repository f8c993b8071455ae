Main sub,IN-1,1999
8,6A,2D
1,VA,,,kV,0.001,0,0,-32767,32767,1,1,P
2,VB,,,kV,0.001,0,0,-32767,32767,1,1,P
3,VC,,,kV,0.001,0,0,-32767,32767,1,1,P
4,IA,,,kA,0.0005,0,0,-32767,32767,1,1,P
5,IB,,,kA,0.0005,0,0,-32767,32767,1,1,P
6,IC,,,kA,0.0005,0,0,-32767,32767,1,1,P
1,52A,,,0
2,TRIP,,,0
50
1
2000,340
03/11/2026,02:14:30.439700
03/11/2026,02:14:30.512000
ASCII
1
