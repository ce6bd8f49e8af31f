Roll,Note,Z,Y,X,Pitch
0,calm,-23.0,-1.5,11.37,0
0,calm,-23.0,-4.3,10.38,0
0,calm,-23.0,-6.6,8.6,0
0,calm,-23.0,-8.26,6.34,0

0,calm,-23.0,-9.29,3.85,0
0,calm,-23.0,-9.71,1.28,0
0,calm,-23.0,-9.56,-1.25,0
4,calm,-22.34,-11.09,0.48,3
4.1,"wake, to port",-23.0,2.0,40.0,3
0,calm,0,0,0,0
0,calm,-23.0,-8.84,-3.65,0
0,calm,-23.0,-7.55,-5.79,0
0,calm,-23.0,-5.74,-7.47,0
0,calm,-23.0,-3.54,-8.54,0
0,calm,-23.0,-1.16,-8.88,0
0,calm,-23.0,1.13,-8.53,0
0,calm,-23.0,3.15,-7.63,0
0,calm,-23.0,4.86,-6.33,0
0,calm,-23.0,6.21,-4.77,0
0,calm,-23.0,7.24,-3.0,0
0,calm,-23.0,7.95,-1.04,0
0,calm,-23.0,8.3,1.09,0
0,calm,-23.0,8.23,3.4,0
0,calm,-23.0,7.61,5.85,0
0,calm,-23.0,6.29,8.21,0
0,calm,-23.0,4.21,10.16,0
0,calm,-23.0,1.49,11.31,0
