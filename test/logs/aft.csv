x,y,z,pitch,roll
7.72,-1.01,-23.0,0,0
6.9,-2.87,-23.0,0,0
5.83,-4.48,-23.0,0,0
4.51,-5.87,-23.0,0,0
2.92,-7.04,-23.0,0,0
1.04,-7.91,-23.0,0,0
-1.11,-8.37,-23.0,0,0
-3.41,-8.24,-23.0,0,0
-5.69,-7.42,-23.0,0,0
-7.67,-5.89,-23.0,0,0
-9.14,-3.78,-23.0,0,0
-9.95,-1.31,-23.0,0,0
-10.1,1.33,-23.0,0,0
-9.6,3.98,-23.0,0,0
-8.46,6.48,-23.0,0,0
-6.68,8.72,-23.0,0,0
-4.33,10.46,-23.0,0,0
-1.51,11.46,-23.0,0,0
1.5,11.46,-23.0,0,0
4.3,10.38,-23.0,0,0
6.45,8.41,-23.0,0,0
7.77,5.96,-23.0,0,0
8.3,3.43,-23.0,0,0
8.22,1.09,-23.0,0,0
