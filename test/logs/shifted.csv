x,y,z,pitch,roll
14.95,-0.2,-23.0,0,0
14.9,-0.58,-23.0,0,0
14.84,-0.97,-23.0,0,0
14.75,-1.36,-23.0,0,0
14.65,-1.73,-23.0,0,0
14.54,-2.1,-23.0,0,0
14.41,-2.47,-23.0,0,0
14.26,-2.83,-23.0,0,0
14.09,-3.19,-23.0,0,0
13.91,-3.54,-23.0,0,0
13.72,-3.87,-23.0,0,0
13.51,-4.19,-23.0,0,0
13.3,-4.51,-23.0,0,0
13.06,-4.82,-23.0,0,0
12.82,-5.12,-23.0,0,0
12.57,-5.4,-23.0,0,0
12.31,-5.68,-23.0,0,0
12.05,-5.94,-23.0,0,0
11.78,-6.19,-23.0,0,0
11.49,-6.44,-23.0,0,0
11.2,-6.66,-23.0,0,0
10.91,-6.88,-23.0,0,0
10.61,-7.09,-23.0,0,0
10.31,-7.28,-23.0,0,0
10.01,-7.46,-23.0,0,0
9.7,-7.64,-23.0,0,0
9.39,-7.8,-23.0,0,0
9.07,-7.95,-23.0,0,0
8.76,-8.09,-23.0,0,0
8.44,-8.22,-23.0,0,0
8.13,-8.34,-23.0,0,0
7.81,-8.45,-23.0,0,0
7.5,-8.55,-23.0,0,0
7.19,-8.63,-23.0,0,0
6.86,-8.72,-23.0,0,0
6.56,-8.78,-23.0,0,0
6.25,-8.84,-23.0,0,0
5.95,-8.89,-23.0,0,0
5.63,-8.94,-23.0,0,0
5.33,-8.97,-23.0,0,0
5.04,-9.0,-23.0,0,0
4.74,-9.02,-23.0,0,0
4.46,-9.03,-23.0,0,0
4.16,-9.03,-23.0,0,0
3.87,-9.02,-23.0,0,0
3.59,-9.01,-23.0,0,0
3.33,-9.0,-23.0,0,0
3.05,-8.97,-23.0,0,0
2.78,-8.94,-23.0,0,0
2.51,-8.9,-23.0,0,0
2.25,-8.86,-23.0,0,0
1.99,-8.81,-23.0,0,0
1.74,-8.76,-23.0,0,0
1.5,-8.7,-23.0,0,0
1.25,-8.64,-23.0,0,0
1.02,-8.57,-23.0,0,0
0.79,-8.5,-23.0,0,0
0.56,-8.42,-23.0,0,0
0.33,-8.34,-23.0,0,0
0.11,-8.25,-23.0,0,0
-0.11,-8.16,-23.0,0,0
-0.32,-8.06,-23.0,0,0
-0.52,-7.97,-23.0,0,0
-0.72,-7.87,-23.0,0,0
-0.93,-7.76,-23.0,0,0
-1.11,-7.65,-23.0,0,0
-1.3,-7.54,-23.0,0,0
-1.48,-7.43,-23.0,0,0
-1.65,-7.32,-23.0,0,0
-1.83,-7.19,-23.0,0,0
-2.0,-7.07,-23.0,0,0
-2.16,-6.95,-23.0,0,0
-2.31,-6.83,-23.0,0,0
-2.48,-6.69,-23.0,0,0
-2.62,-6.56,-23.0,0,0
-2.77,-6.43,-23.0,0,0
-2.91,-6.3,-23.0,0,0
-3.05,-6.16,-23.0,0,0
-3.17,-6.03,-23.0,0,0
-3.3,-5.89,-23.0,0,0
-3.42,-5.76,-23.0,0,0
-3.54,-5.61,-23.0,0,0
-3.65,-5.47,-23.0,0,0
-3.77,-5.32,-23.0,0,0
-3.87,-5.18,-23.0,0,0
-3.97,-5.04,-23.0,0,0
-4.07,-4.89,-23.0,0,0
-4.17,-4.75,-23.0,0,0
-4.26,-4.6,-23.0,0,0
-4.34,-4.45,-23.0,0,0
-4.42,-4.31,-23.0,0,0
-4.5,-4.16,-23.0,0,0
-4.57,-4.02,-23.0,0,0
-4.65,-3.86,-23.0,0,0
-4.71,-3.72,-23.0,0,0
-4.78,-3.56,-23.0,0,0
-4.84,-3.42,-23.0,0,0
-4.89,-3.27,-23.0,0,0
-4.95,-3.12,-23.0,0,0
-5.0,-2.97,-23.0,0,0
-5.04,-2.82,-23.0,0,0
-5.09,-2.67,-23.0,0,0
-5.13,-2.52,-23.0,0,0
-5.16,-2.39,-23.0,0,0
-5.2,-2.23,-23.0,0,0
-5.23,-2.08,-23.0,0,0
-5.26,-1.94,-23.0,0,0
-5.28,-1.79,-23.0,0,0
-5.3,-1.65,-23.0,0,0
-5.32,-1.49,-23.0,0,0
-5.34,-1.35,-23.0,0,0
-5.35,-1.21,-23.0,0,0
-5.36,-1.07,-23.0,0,0
-5.37,-0.92,-23.0,0,0
-5.38,-0.78,-23.0,0,0
-5.38,-0.63,-23.0,0,0
-5.38,-0.49,-23.0,0,0
-5.38,-0.35,-23.0,0,0
-5.37,-0.21,-23.0,0,0
-5.37,-0.07,-23.0,0,0
-5.36,0.07,-23.0,0,0
-5.34,0.22,-23.0,0,0
-5.33,0.34,-23.0,0,0
-5.31,0.48,-23.0,0,0
-5.29,0.63,-23.0,0,0
-5.27,0.77,-23.0,0,0
-5.25,0.91,-23.0,0,0
-5.22,1.03,-23.0,0,0
-5.2,1.17,-23.0,0,0
-5.16,1.31,-23.0,0,0
-5.13,1.45,-23.0,0,0
-5.1,1.58,-23.0,0,0
-5.06,1.72,-23.0,0,0
-5.02,1.86,-23.0,0,0
-4.98,1.98,-23.0,0,0
-4.93,2.12,-23.0,0,0
-4.89,2.26,-23.0,0,0
-4.84,2.39,-23.0,0,0
-4.79,2.51,-23.0,0,0
-4.73,2.65,-23.0,0,0
-4.68,2.79,-23.0,0,0
-4.62,2.92,-23.0,0,0
-4.56,3.04,-23.0,0,0
-4.5,3.17,-23.0,0,0
-4.43,3.3,-23.0,0,0
-4.36,3.44,-23.0,0,0
-4.29,3.57,-23.0,0,0
-4.22,3.7,-23.0,0,0
-4.14,3.83,-23.0,0,0
-4.07,3.95,-23.0,0,0
-3.98,4.09,-23.0,0,0
-3.9,4.22,-23.0,0,0
-3.81,4.35,-23.0,0,0
-3.73,4.47,-23.0,0,0
-3.63,4.61,-23.0,0,0
-3.54,4.73,-23.0,0,0
-3.43,4.86,-23.0,0,0
-3.33,4.99,-23.0,0,0
-3.23,5.11,-23.0,0,0
-3.12,5.24,-23.0,0,0
-3.01,5.37,-23.0,0,0
-2.89,5.49,-23.0,0,0
-2.77,5.62,-23.0,0,0
-2.65,5.74,-23.0,0,0
-2.52,5.87,-23.0,0,0
-2.4,5.99,-23.0,0,0
-2.26,6.12,-23.0,0,0
-2.11,6.25,-23.0,0,0
-1.98,6.36,-23.0,0,0
-1.84,6.48,-23.0,0,0
-1.67,6.61,-23.0,0,0
-1.52,6.73,-23.0,0,0
-1.37,6.84,-23.0,0,0
-1.2,6.96,-23.0,0,0
-1.02,7.08,-23.0,0,0
-0.85,7.2,-23.0,0,0
-0.67,7.31,-23.0,0,0
-0.49,7.42,-23.0,0,0
-0.3,7.53,-23.0,0,0
-0.1,7.64,-23.0,0,0
0.1,7.74,-23.0,0,0
0.31,7.85,-23.0,0,0
0.52,7.95,-23.0,0,0
0.74,8.05,-23.0,0,0
0.96,8.14,-23.0,0,0
1.19,8.23,-23.0,0,0
1.42,8.32,-23.0,0,0
1.67,8.41,-23.0,0,0
1.93,8.49,-23.0,0,0
2.17,8.57,-23.0,0,0
2.44,8.64,-23.0,0,0
2.7,8.71,-23.0,0,0
2.98,8.77,-23.0,0,0
3.26,8.83,-23.0,0,0
3.55,8.88,-23.0,0,0
3.83,8.92,-23.0,0,0
4.13,8.96,-23.0,0,0
4.43,8.99,-23.0,0,0
4.73,9.01,-23.0,0,0
5.05,9.02,-23.0,0,0
5.37,9.03,-23.0,0,0
5.69,9.03,-23.0,0,0
6.03,9.01,-23.0,0,0
6.36,8.99,-23.0,0,0
6.69,8.96,-23.0,0,0
7.02,8.91,-23.0,0,0
7.37,8.86,-23.0,0,0
7.71,8.79,-23.0,0,0
8.05,8.71,-23.0,0,0
8.4,8.62,-23.0,0,0
8.75,8.52,-23.0,0,0
9.09,8.4,-23.0,0,0
9.43,8.28,-23.0,0,0
9.77,8.13,-23.0,0,0
10.11,7.97,-23.0,0,0
10.45,7.8,-23.0,0,0
10.77,7.62,-23.0,0,0
11.1,7.42,-23.0,0,0
11.41,7.2,-23.0,0,0
11.72,6.98,-23.0,0,0
12.03,6.73,-23.0,0,0
12.32,6.48,-23.0,0,0
12.6,6.21,-23.0,0,0
12.87,5.93,-23.0,0,0
13.12,5.64,-23.0,0,0
13.36,5.34,-23.0,0,0
13.59,5.01,-23.0,0,0
13.81,4.68,-23.0,0,0
14.0,4.35,-23.0,0,0
14.18,4.0,-23.0,0,0
14.34,3.65,-23.0,0,0
14.49,3.28,-23.0,0,0
14.62,2.91,-23.0,0,0
14.73,2.52,-23.0,0,0
14.82,2.14,-23.0,0,0
14.89,1.76,-23.0,0,0
14.94,1.37,-23.0,0,0
14.97,0.98,-23.0,0,0
14.98,0.59,-23.0,0,0
14.97,0.19,-23.0,0,0
