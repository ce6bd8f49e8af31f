x,y,z,pitch,roll
7.96,-1.05,-23.0,0,0
7.27,-3.01,-23.0,0,0
6.02,-4.62,-23.0,0,0
4.44,-5.78,-23.0,0,0
2.69,-6.5,-23.0,0,0
0.9,-6.8,-23.0,0,0
-0.88,-6.69,-23.0,0,0
-2.55,-6.19,-23.0,0,0
-4.05,-5.28,-23.0,0,0
-5.23,-4.02,-23.0,0,0
-5.98,-2.48,-23.0,0,0
-6.22,-0.81,-23.0,0,0
-5.97,0.79,-23.0,0,0
-5.34,2.2,-23.0,0,0
-4.43,3.4,-23.0,0,0
-3.34,4.35,-23.0,0,0
-2.1,5.07,-23.0,0,0
-0.73,5.56,-23.0,0,0
0.76,5.81,-23.0,0,0
2.38,5.76,-23.0,0,0
4.09,5.33,-23.0,0,0
5.75,4.4,-23.0,0,0
7.11,2.95,-23.0,0,0
7.92,1.04,-23.0,0,0
