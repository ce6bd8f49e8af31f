x,y,z,pitch,roll
10.9,-0.83,-13.0,0,0.5
10.83,-2.51,-12.96,0,1.6
10.59,-4.18,-12.87,0,2.6
10.16,-5.8,-12.73,0,3.5
9.55,-7.37,-12.56,0,4.4
8.75,-8.85,-12.34,0,5.3
7.76,-10.17,-12.13,0,6.0
6.6,-11.33,-11.91,0,6.7
5.27,-12.26,-11.72,0,7.2
3.83,-12.92,-11.57,0,7.6
2.3,-13.28,-11.49,0,7.8
0.76,-13.39,-11.44,0,8.0
-0.75,-13.19,-11.47,0,8.0
-2.19,-12.68,-11.57,0,7.8
-3.5,-11.98,-11.7,0,7.6
-4.66,-11.05,-11.88,0,7.2
-5.66,-9.95,-12.07,0,6.7
-6.47,-8.72,-12.28,0,6.0
-7.11,-7.43,-12.47,0,5.3
-7.59,-6.07,-12.66,0,4.4
-7.94,-4.71,-12.8,0,3.5
-8.16,-3.36,-12.9,0,2.6
-8.28,-2.01,-12.97,0,1.6
-8.3,-0.65,-13.0,0,0.5
-8.23,0.65,-12.99,0,-0.5
-8.08,1.97,-12.93,0,-1.6
-7.85,3.24,-12.84,0,-2.6
-7.52,4.49,-12.73,0,-3.5
-7.09,5.72,-12.57,0,-4.4
-6.55,6.92,-12.39,0,-5.3
-5.89,8.03,-12.21,0,-6.0
-5.1,9.09,-12.01,0,-6.7
-4.17,10.01,-11.83,0,-7.2
-3.1,10.8,-11.67,0,-7.6
-1.94,11.38,-11.56,0,-7.8
-0.66,11.81,-11.47,0,-8.0
0.68,11.99,-11.44,0,-8.0
2.04,11.9,-11.49,0,-7.8
3.39,11.63,-11.56,0,-7.6
4.71,11.09,-11.69,0,-7.2
5.94,10.33,-11.86,0,-6.7
7.05,9.35,-12.07,0,-6.0
8.04,8.23,-12.27,0,-5.3
8.9,6.92,-12.48,0,-4.4
9.6,5.52,-12.66,0,-3.5
10.16,4.03,-12.81,0,-2.6
10.56,2.46,-12.92,0,-1.6
10.81,0.82,-12.99,0,-0.5
