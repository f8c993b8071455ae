Level 4,FD-9,1999
4,3A,1D
1,VA,,,V,0.005,0,0,-32767,32767,100,1,S
2,VB,,,V,0.005,0,0,-32767,32767,100,1,S
3,VC,,,V,0.005,0,0,-32767,32767,100,1,S
1,CB OPEN,,,0
50
1
1000,200
03/11/2026,01:14:30.179300
03/11/2026,01:14:30.262000
ASCII
1
