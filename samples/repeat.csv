seconds,x,y,z,pitch,roll
0,-8.52,0.76,-22.99,0.0,0.0
1,-7.93,-1.35,-23.26,2.0,4.8
2,-7.73,-0.33,-23.34,2.4,2.6
3,-8.10,2.50,-23.16,1.1,-3.4
4,-8.95,2.95,-22.85,-1.1,-4.4
5,-9.36,0.97,-22.35,-2.4,1.1
6,-9.15,-0.49,-22.60,-1.9,5.0
7,-8.31,1.13,-23.09,0.0,1.6
8,-7.46,3.61,-23.00,2.0,-4.1
9,-7.23,3.38,-23.09,2.4,-3.8
10,-7.74,1.35,-23.18,1.0,2.1
11,-8.42,0.29,-22.92,-1.1,4.9
12,-8.92,2.07,-22.71,-2.5,0.5
13,-8.77,4.63,-22.45,-1.9,-4.6
14,-7.77,3.99,-22.87,0.1,-3.0
15,-7.18,1.74,-23.43,2.0,3.0
16,-6.66,0.94,-23.52,2.4,4.6
17,-7.09,3.53,-23.25,1.0,-0.5
18,-8.18,5.23,-22.39,-1.2,-4.9
19,-8.42,4.29,-22.64,-2.5,-2.1
20,-8.05,2.18,-22.99,-1.9,3.8
21,-7.40,1.94,-23.13,0.1,4.1
22,-6.56,4.47,-23.24,2.0,-1.6
23,-6.12,5.95,-22.84,2.4,-5.0
24,-6.41,4.59,-22.87,1.0,-1.1
25,-7.37,2.41,-23.06,-1.2,4.4
26,-8.09,3.00,-22.89,-2.5,3.4
27,-7.54,5.58,-22.61,-1.8,-2.6
28,-6.77,6.52,-22.67,0.2,-4.8
29,-5.66,4.74,-23.07,2.1,0.0
30,-5.33,2.91,-23.52,2.4,4.8
31,-6.04,4.11,-23.43,0.9,2.6
32,-6.52,6.35,-22.63,-1.3,-3.4
33,-6.98,7.20,-22.17,-2.5,-4.4
34,-6.62,4.90,-23.04,-1.8,1.1
35,-5.61,3.38,-23.32,0.2,5.0
36,-4.89,4.91,-23.43,2.1,1.6
37,-4.56,7.45,-22.72,2.4,-4.1
38,-4.87,7.48,-22.50,0.9,-3.8
39,-5.84,5.14,-23.29,-1.3,2.1
40,-6.02,4.28,-23.22,-2.5,4.9
41,-5.64,5.94,-22.89,-1.8,0.5
42,-4.63,7.99,-22.31,0.3,-4.6
43,-3.64,7.52,-22.75,2.1,-3.0
44,-3.42,5.32,-23.42,2.4,3.0
45,-3.88,4.61,-23.64,0.8,4.6
46,-4.74,6.96,-22.72,-1.3,-0.5
47,-4.98,8.58,-22.11,-2.5,-4.9
48,-4.35,7.79,-22.69,-1.8,-2.1
49,-3.58,5.17,-23.56,0.3,3.8
50,-2.66,5.29,-23.44,2.1,4.1
51,-2.28,7.80,-22.75,2.4,-1.6
52,-2.97,8.98,-22.27,0.8,-5.0
53,-3.29,7.68,-22.92,-1.4,-1.1
54,-3.87,5.67,-23.47,-2.5,4.4
55,-3.34,5.90,-23.15,-1.7,3.4
56,-2.35,8.49,-22.42,0.3,-2.6
57,-1.60,9.32,-22.14,2.1,-4.8
58,-1.41,7.82,-23.08,2.3,0.0
59,-1.90,5.66,-23.57,0.8,4.8
60,-2.45,6.62,-23.14,-1.4,2.6
61,-3.02,9.03,-22.43,-2.5,-3.4
62,-2.03,9.30,-22.32,-1.7,-4.4
63,-1.39,7.33,-23.08,0.4,1.1
64,-0.31,6.03,-23.70,2.2,5.0
