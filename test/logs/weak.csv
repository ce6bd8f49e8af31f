x,y,z,pitch,roll
19.63,-1.29,-23.0,0,0
16.84,-3.36,-23.0,0,0
17.74,-6.02,-23.0,0,0
14.18,-6.98,-23.0,0,0
13.82,-9.23,-23.0,0,0
10.12,-8.87,-23.0,0,0
8.9,-10.15,-23.0,0,0
5.74,-8.61,-23.0,0,0
4.3,-8.72,-23.0,0,0
2.22,-6.51,-23.0,0,0
1.14,-5.75,-23.0,0,0
0.24,-3.73,-23.0,0,0
-0.2,-2.96,-23.0,0,0
-0.37,-1.86,-23.0,0,0
-0.52,-1.54,-23.0,0,0
-0.51,-1.02,-23.0,0,0
-0.59,-0.89,-23.0,0,0
-0.55,-0.61,-23.0,0,0
-0.63,-0.55,-23.0,0,0
-0.55,-0.38,-23.0,0,0
-0.64,-0.32,-23.0,0,0
-0.56,-0.19,-23.0,0,0
-0.64,-0.13,-23.0,0,0
-0.56,-0.03,-23.0,0,0
-0.64,0.03,-23.0,0,0
-0.56,0.11,-23.0,0,0
-0.64,0.21,-23.0,0,0
-0.56,0.28,-23.0,0,0
-0.63,0.42,-23.0,0,0
-0.55,0.49,-23.0,0,0
-0.61,0.69,-23.0,0,0
-0.53,0.79,-23.0,0,0
-0.57,1.16,-23.0,0,0
-0.46,1.36,-23.0,0,0
-0.41,2.1,-23.0,0,0
-0.18,2.62,-23.0,0,0
0.28,4.21,-23.0,0,0
1.02,5.09,-23.0,0,0
2.5,7.35,-23.0,0,0
3.82,7.74,-23.0,0,0
6.48,9.71,-23.0,0,0
7.9,9.01,-23.0,0,0
11.42,10.01,-23.0,0,0
12.26,8.19,-23.0,0,0
15.98,7.88,-23.0,0,0
15.74,5.34,-23.0,0,0
18.98,3.78,-23.0,0,0
17.41,1.15,-23.0,0,0
