x,y,z,pitch,roll
12.2,-0.95,-16.69,2.0,-2.0
11.11,-3.77,-16.83,2.0,-2.0
9.23,-6.05,-16.97,2.0,-2.0
6.92,-7.64,-17.1,2.0,-2.0
4.41,-8.59,-17.21,2.0,-2.0
1.85,-8.94,-17.31,2.0,-2.0
-0.63,-8.73,-17.38,2.0,-2.0
-2.96,-7.97,-17.43,2.0,-2.0
-5.0,-6.69,-17.45,2.0,-2.0
-6.61,-4.92,-17.43,2.0,-2.0
-7.64,-2.81,-17.39,2.0,-2.0
-8.0,-0.53,-17.32,2.0,-2.0
-7.71,1.7,-17.23,2.0,-2.0
-6.89,3.7,-17.13,2.0,-2.0
-5.67,5.4,-17.03,2.0,-2.0
-4.16,6.8,-16.93,2.0,-2.0
-2.42,7.87,-16.84,2.0,-2.0
-0.47,8.64,-16.75,2.0,-2.0
1.7,9.05,-16.66,2.0,-2.0
4.08,9.02,-16.59,2.0,-2.0
6.61,8.42,-16.53,2.0,-2.0
9.05,7.08,-16.5,2.0,-2.0
11.07,4.92,-16.51,2.0,-2.0
12.2,2.12,-16.58,2.0,-2.0
