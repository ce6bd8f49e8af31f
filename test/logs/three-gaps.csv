x,y,z,pitch,roll
8.6,-6.6,-23.0,0,0
6.34,-8.26,-23.0,0,0
3.85,-9.29,-23.0,0,0
1.28,-9.71,-23.0,0,0
-3.65,-8.84,-23.0,0,0
-5.79,-7.55,-23.0,0,0
-7.47,-5.74,-23.0,0,0
-8.54,-3.54,-23.0,0,0
-8.88,-1.16,-23.0,0,0
-6.33,4.86,-23.0,0,0
-4.77,6.21,-23.0,0,0
-3.0,7.24,-23.0,0,0
-1.04,7.95,-23.0,0,0
1.09,8.3,-23.0,0,0
3.4,8.23,-23.0,0,0
5.85,7.61,-23.0,0,0
8.21,6.29,-23.0,0,0
10.16,4.21,-23.0,0,0
