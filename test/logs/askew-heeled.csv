x,y,z,pitch,roll
11.35,-2.53,-19.91,0,3
10.38,-5.35,-19.76,0,3
8.62,-7.66,-19.63,0,3
6.38,-9.34,-19.54,0,3
3.88,-10.39,-19.49,0,3
1.3,-10.83,-19.47,0,3
-1.27,-10.68,-19.48,0,3
-3.69,-9.96,-19.52,0,3
-5.85,-8.65,-19.6,0,3
-7.54,-6.83,-19.7,0,3
-8.59,-4.61,-19.83,0,3
-8.91,-2.21,-19.96,0,3
-8.54,0.07,-20.09,0,3
-7.61,2.1,-20.2,0,3
-6.31,3.78,-20.29,0,3
-4.75,5.11,-20.37,0,3
-2.97,6.13,-20.42,0,3
-1.04,6.81,-20.45,0,3
1.09,7.16,-20.47,0,3
3.37,7.09,-20.46,0,3
5.78,6.48,-20.42,0,3
8.13,5.18,-20.35,0,3
10.09,3.12,-20.23,0,3
11.25,0.43,-20.08,0,3
