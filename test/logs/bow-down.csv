x,y,z,pitch,roll
10.48,-1.46,-17.33,-2.1,0
9.54,-4.21,-17.3,-2.1,0
7.83,-6.49,-17.25,-2.1,0
5.64,-8.17,-17.17,-2.1,0
3.21,-9.24,-17.09,-2.1,0
0.65,-9.72,-17.0,-2.1,0
-1.89,-9.63,-16.92,-2.1,0
-4.33,-8.96,-16.83,-2.1,0
-6.52,-7.69,-16.75,-2.1,0
-8.28,-5.88,-16.69,-2.1,0
-9.4,-3.64,-16.65,-2.1,0
-9.77,-1.2,-16.63,-2.1,0
-9.4,1.16,-16.64,-2.1,0
-8.45,3.24,-16.67,-2.1,0
-7.09,4.97,-16.72,-2.1,0
-5.47,6.32,-16.77,-2.1,0
-3.65,7.32,-16.84,-2.1,0
-1.67,7.99,-16.9,-2.1,0
0.46,8.29,-16.98,-2.1,0
2.77,8.17,-17.06,-2.1,0
5.14,7.51,-17.14,-2.1,0
7.43,6.17,-17.22,-2.1,0
9.31,4.12,-17.29,-2.1,0
10.41,1.45,-17.33,-2.1,0
