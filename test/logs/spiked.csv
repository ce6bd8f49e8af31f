x,y,z,pitch,roll
12.04,-0.53,-23.0,0,0
11.87,-1.57,-23.0,0,0
11.58,-2.57,-23.0,0,0
11.18,-3.52,-23.0,0,0
10.66,-4.42,-23.0,0,0
10.07,-5.24,-23.0,0,0
9.4,-5.99,-23.0,0,0
8.68,-6.66,-23.0,0,0
7.91,-7.25,-23.0,0,0
7.11,-7.76,-23.0,0,0
6.3,-8.19,-23.0,0,0
5.44,-8.56,-23.0,0,0
4.6,-8.85,-23.0,0,0
3.75,-9.06,-23.0,0,0
2.91,-9.21,-23.0,0,0
2.06,-9.3,-23.0,0,0
1.22,-9.33,-23.0,0,0
0.41,-9.29,-23.0,0,0
-0.39,-9.2,-23.0,0,0
-1.2,-9.05,-23.0,0,0
18.5,-1.0,-23.0,0,0
-1.97,-8.84,-23.0,0,0
-2.71,-8.58,-23.0,0,0
-3.42,-8.27,-23.0,0,0
-4.12,-7.89,-23.0,0,0
-4.75,-7.48,-23.0,0,0
-5.36,-7.0,-23.0,0,0
-5.93,-6.47,-23.0,0,0
-6.44,-5.91,-23.0,0,0
-6.9,-5.3,-23.0,0,0
-7.3,-4.65,-23.0,0,0
-7.63,-3.98,-23.0,0,0
-7.9,-3.27,-23.0,0,0
-8.09,-2.55,-23.0,0,0
-8.22,-1.83,-23.0,0,0
-8.28,-1.09,-23.0,0,0
-8.27,-0.37,-23.0,0,0
-8.19,0.36,-23.0,0,0
-8.05,1.06,-23.0,0,0
-7.86,1.74,-23.0,0,0
-7.62,2.4,-23.0,0,0
-7.32,3.03,-23.0,0,0
-6.98,3.64,-23.0,0,0
-6.6,4.21,-23.0,0,0
-6.18,4.75,-23.0,0,0
-5.73,5.26,-23.0,0,0
-5.26,5.73,-23.0,0,0
-4.74,6.18,-23.0,0,0
-4.2,6.59,-23.0,0,0
-3.63,6.97,-23.0,0,0
-3.03,7.32,-23.0,0,0
-2.41,7.63,-23.0,0,0
-1.76,7.91,-23.0,0,0
-1.07,8.16,-23.0,0,0
-0.37,8.36,-23.0,0,0
0.36,8.53,-23.0,0,0
1.14,8.65,-23.0,0,0
1.94,8.71,-23.0,0,0
2.76,8.73,-23.0,0,0
3.6,8.68,-23.0,0,0
4.45,8.56,-23.0,0,0
5.34,8.37,-23.0,0,0
6.21,8.1,-23.0,0,0
7.09,7.73,-23.0,0,0
7.94,7.27,-23.0,0,0
8.77,6.72,-23.0,0,0
9.53,6.08,-23.0,0,0
10.23,5.32,-23.0,0,0
10.84,4.49,-23.0,0,0
11.34,3.58,-23.0,0,0
11.72,2.6,-23.0,0,0
11.97,1.58,-23.0,0,0
12.08,0.52,-23.0,0,0
