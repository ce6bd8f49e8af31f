x,y,z,pitch,roll
11.48,-0.3,-23.0,0,0
11.45,-0.9,-23.0,0,0
11.37,-1.5,-23.0,0,0
3732,-1280,-23.0,0,0
11.08,-2.67,-23.0,0,0
10.88,-3.23,-23.0,0,0
10.65,-3.77,-23.0,0,0
10.38,-4.3,-23.0,0,0
10.07,-4.81,-23.0,0,0
9.74,-5.29,-23.0,0,0
9.38,-5.75,-23.0,0,0
9.0,-6.18,-23.0,0,0
8.6,-6.6,-23.0,0,0
8.17,-6.98,-23.0,0,0
7.73,-7.34,-23.0,0,0
7.28,-7.67,-23.0,0,0
6.81,-7.98,-23.0,0,0
6.34,-8.26,-23.0,0,0
5.85,-8.52,-23.0,0,0
5.36,-8.75,-23.0,0,0
4.86,-8.95,-23.0,0,0
4.36,-9.13,-23.0,0,0
3.85,-9.29,-23.0,0,0
3.34,-9.42,-23.0,0,0
2.82,-9.53,-23.0,0,0
2.31,-9.61,-23.0,0,0
1.79,-9.68,-23.0,0,0
1.28,-9.71,-23.0,0,0
0.76,-9.73,-23.0,0,0
0.25,-9.72,-23.0,0,0
-0.26,-9.69,-23.0,0,0
-0.75,-9.64,-23.0,0,0
-1.25,-9.56,-23.0,0,0
-1.75,-9.46,-23.0,0,0
-2.24,-9.34,-23.0,0,0
-2.73,-9.19,-23.0,0,0
-3.2,-9.02,-23.0,0,0
-3.65,-8.84,-23.0,0,0
-4.11,-8.62,-23.0,0,0
-4.56,-8.38,-23.0,0,0
-4.98,-8.13,-23.0,0,0
-5.39,-7.85,-23.0,0,0
-5.79,-7.55,-23.0,0,0
-6.17,-7.22,-23.0,0,0
-6.52,-6.88,-23.0,0,0
-6.86,-6.52,-23.0,0,0
-7.18,-6.14,-23.0,0,0
-7.47,-5.74,-23.0,0,0
-7.74,-5.33,-23.0,0,0
-7.99,-4.89,-23.0,0,0
-8.2,-4.45,-23.0,0,0
-8.38,-4.0,-23.0,0,0
-8.54,-3.54,-23.0,0,0
-8.67,-3.07,-23.0,0,0
2262,3211,-23.0,0,0
-8.83,-2.12,-23.0,0,0
-8.87,-1.65,-23.0,0,0
-8.88,-1.16,-23.0,0,0
-8.86,-0.7,-23.0,0,0
-8.82,-0.23,-23.0,0,0
-8.75,0.22,-23.0,0,0
-8.65,0.68,-23.0,0,0
-8.53,1.13,-23.0,0,0
-8.39,1.56,-23.0,0,0
-8.22,1.98,-23.0,0,0
-8.04,2.38,-23.0,0,0
-7.84,2.78,-23.0,0,0
-7.63,3.15,-23.0,0,0
-7.4,3.52,-23.0,0,0
-7.15,3.88,-23.0,0,0
-6.89,4.21,-23.0,0,0
-6.61,4.55,-23.0,0,0
-6.33,4.86,-23.0,0,0
-6.03,5.16,-23.0,0,0
-5.73,5.44,-23.0,0,0
-5.42,5.71,-23.0,0,0
-5.1,5.96,-23.0,0,0
-4.77,6.21,-23.0,0,0
-4.43,6.44,-23.0,0,0
-4.08,6.67,-23.0,0,0
-3.73,6.87,-23.0,0,0
-3.37,7.06,-23.0,0,0
-3.0,7.24,-23.0,0,0
-2.63,7.41,-23.0,0,0
-2.24,7.56,-23.0,0,0
-1.84,7.7,-23.0,0,0
-1.45,7.83,-23.0,0,0
-1.04,7.95,-23.0,0,0
-0.64,8.04,-23.0,0,0
-0.22,8.13,-23.0,0,0
0.22,8.2,-23.0,0,0
0.65,8.26,-23.0,0,0
4146,-1094,-23.0,0,0
1.53,8.32,-23.0,0,0
2.0,8.33,-23.0,0,0
2.46,8.32,-23.0,0,0
2.93,8.28,-23.0,0,0
3.4,8.23,-23.0,0,0
3.89,8.15,-23.0,0,0
4.38,8.05,-23.0,0,0
4.87,7.93,-23.0,0,0
5.35,7.79,-23.0,0,0
5.85,7.61,-23.0,0,0
6.33,7.4,-23.0,0,0
6.8,7.18,-23.0,0,0
7.29,6.91,-23.0,0,0
7.75,6.62,-23.0,0,0
8.21,6.29,-23.0,0,0
8.64,5.94,-23.0,0,0
9.05,5.55,-23.0,0,0
9.45,5.13,-23.0,0,0
9.82,4.69,-23.0,0,0
10.16,4.21,-23.0,0,0
10.47,3.71,-23.0,0,0
10.74,3.18,-23.0,0,0
10.97,2.63,-23.0,0,0
11.16,2.06,-23.0,0,0
11.31,1.49,-23.0,0,0
11.41,0.9,-23.0,0,0
11.47,0.3,-23.0,0,0
