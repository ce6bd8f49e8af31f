x,y,z,pitch,roll
11.38,-3.12,-16.82,0,8
11.26,-4.59,-16.6,0,8
10.86,-6.03,-16.39,0,8
10.23,-7.37,-16.19,0,8
9.39,-8.59,-16.01,0,8
8.39,-9.65,-15.86,0,8
7.26,-10.56,-15.72,0,8
6.03,-11.31,-15.62,0,8
4.73,-11.89,-15.54,0,8
3.41,-12.31,-15.48,0,8
2.05,-12.56,-15.45,0,8
0.69,-12.65,-15.44,0,8
-0.67,-12.58,-15.46,0,8
-2.01,-12.35,-15.5,0,8
-3.29,-11.95,-15.56,0,8
-4.49,-11.41,-15.65,0,8
-5.61,-10.7,-15.76,0,8
-6.61,-9.85,-15.89,0,8
-7.46,-8.86,-16.04,0,8
-8.13,-7.76,-16.21,0,8
-8.61,-6.6,-16.39,0,8
-8.89,-5.38,-16.57,0,8
-8.98,-4.15,-16.75,0,8
-8.87,-2.97,-16.93,0,8
-8.6,-1.83,-17.1,0,8
-8.19,-0.78,-17.25,0,8
-7.67,0.19,-17.4,0,8
-7.06,1.06,-17.53,0,8
-6.38,1.84,-17.64,0,8
-5.66,2.52,-17.74,0,8
-4.88,3.13,-17.82,0,8
-4.07,3.65,-17.9,0,8
-3.23,4.09,-17.96,0,8
-2.36,4.46,-18.01,0,8
-1.45,4.77,-18.06,0,8
-0.49,5.0,-18.09,0,8
0.49,5.16,-18.11,0,8
1.52,5.23,-18.11,0,8
2.6,5.2,-18.1,0,8
3.72,5.07,-18.08,0,8
4.87,4.81,-18.04,0,8
6.02,4.41,-17.97,0,8
7.17,3.84,-17.88,0,8
8.28,3.08,-17.76,0,8
9.28,2.15,-17.62,0,8
10.15,1.02,-17.45,0,8
10.81,-0.25,-17.25,0,8
11.23,-1.65,-17.04,0,8
