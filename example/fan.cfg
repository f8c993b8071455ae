Vent shaft,FD-2,1999
4,3A,1D
1,IA,,,A,0.001,0,0,-32767,32767,200,1,S
2,IB,,,A,0.001,0,0,-32767,32767,200,1,S
3,IC,,,A,0.001,0,0,-32767,32767,200,1,S
1,52A,,,0
50
1
600,120
03/11/2026,02:14:30.471000
03/11/2026,02:14:30.543000
ASCII
1
