x,y,z,pitch,roll
11.95,-1.58,-23.0,0,0
10.69,-4.43,-23.0,0,0
8.68,-6.65,-23.0,0,0
6.27,-8.15,-23.0,0,0
3.73,-8.99,-23.0,0,0
1.22,-9.23,-23.0,0,0
-1.18,-8.93,-23.0,0,0
-3.37,-8.14,-23.0,0,0
-5.29,-6.88,-23.0,0,0
-6.79,-5.21,-23.0,0,0
-7.78,-3.22,-23.0,0,0
-8.17,-1.07,-23.0,0,0
-7.98,1.05,-23.0,0,0
-7.28,3.02,-23.0,0,0
-6.17,4.74,-23.0,0,0
-4.74,6.19,-23.0,0,0
-3.04,7.36,-23.0,0,0
-1.07,8.23,-23.0,0,0
1.15,8.74,-23.0,0,0
3.63,8.78,-23.0,0,0
6.29,8.2,-23.0,0,0
8.88,6.81,-23.0,0,0
10.97,4.55,-23.0,0,0
12.08,1.59,-23.0,0,0
