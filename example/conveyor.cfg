Level 4,FD-7,1999
7,6A,1D
1,VA,,,V,0.005,0,0,-32767,32767,100,1,S
2,VB,,,V,0.005,0,0,-32767,32767,100,1,S
3,VC,,,V,0.005,0,0,-32767,32767,100,1,S
4,IA,,,A,0.001,0,0,-32767,32767,400,1,S
5,IB,,,A,0.001,0,0,-32767,32767,400,1,S
6,IC,,,A,0.001,0,0,-32767,32767,400,1,S
1,52B,,,0
50
2
1000,70
4000,510
03/11/2026,02:15:53.836100
03/11/2026,02:15:53.929200
ASCII
1
