x,y,z,pitch,roll
11.46,-5.47,-22.31,0,14.0
11.04,-7.47,-21.84,0,14.9
10.58,-9.2,-21.28,0,15.9
10.06,-10.51,-20.89,0,16.7
9.16,-12.03,-20.42,0,17.5
8.15,-13.27,-19.44,0,18.2
6.86,-14.46,-19.1,0,18.9
5.47,-15.19,-18.92,0,19.3
3.98,-15.86,-18.49,0,19.7
2.4,-16.52,-18.35,0,19.9
0.8,-16.49,-18.3,0,20.0
-0.66,-16.49,-18.37,0,19.9
-2.26,-16.29,-18.62,0,19.7
-3.85,-15.33,-18.89,0,19.3
-5.05,-14.71,-19.28,0,18.9
-6.49,-13.6,-19.78,0,18.2
-7.22,-12.65,-20.29,0,17.5
-7.94,-10.92,-20.93,0,16.7
-8.81,-9.58,-21.22,0,15.9
-8.95,-7.87,-21.96,0,14.9
-8.97,-6.08,-22.37,0,14.0
-9.04,-4.6,-22.65,0,13.1
-8.64,-2.79,-23.23,0,12.1
-7.79,-1.2,-23.41,0,11.3
-6.71,0.39,-23.48,0,10.5
-5.83,1.65,-23.77,0,9.8
-4.9,2.92,-23.92,0,9.1
-3.32,3.9,-24.1,0,8.7
-1.97,4.56,-24.19,0,8.3
-0.17,5.01,-23.96,0,8.1
1.5,5.22,-24.07,0,8.0
2.86,5.27,-24.24,0,8.1
4.67,4.63,-24.19,0,8.3
6.02,4.34,-23.95,0,8.7
7.33,3.22,-24.08,0,9.1
8.57,2.04,-23.73,0,9.8
9.41,0.77,-23.74,0,10.5
10.27,-0.58,-23.39,0,11.3
10.99,-2.09,-22.97,0,12.1
11.07,-3.88,-22.95,0,13.1
11.3,-5.41,-22.34,0,14.0
11.09,-7.32,-21.84,0,14.9
10.71,-9.12,-21.18,0,15.9
10.15,-10.61,-20.74,0,16.7
9.24,-11.9,-20.19,0,17.5
8.17,-13.34,-19.86,0,18.2
6.78,-14.32,-19.13,0,18.9
5.47,-15.37,-18.84,0,19.3
4.15,-15.82,-18.66,0,19.7
2.38,-16.57,-18.54,0,19.9
0.82,-16.57,-18.21,0,20.0
-0.64,-16.38,-18.24,0,19.9
-2.4,-16.29,-18.52,0,19.7
-3.47,-15.52,-19.02,0,19.3
-5.1,-14.61,-19.37,0,18.9
-6.21,-13.79,-19.58,0,18.2
-7.21,-12.46,-20.0,0,17.5
-8.14,-11.18,-20.55,0,16.7
-8.76,-9.31,-21.31,0,15.9
-9.1,-7.91,-21.82,0,14.9
-9.02,-6.24,-22.19,0,14.0
-9.14,-4.58,-22.77,0,13.1
-8.22,-3.02,-23.15,0,12.1
-7.91,-1.26,-23.33,0,11.3
-6.84,0.52,-23.72,0,10.5
-5.78,1.85,-23.71,0,9.8
-4.6,3.06,-24.05,0,9.1
-2.95,3.87,-24.04,0,8.7
-1.64,4.68,-23.87,0,8.3
-0.12,4.99,-24.04,0,8.1
1.38,5.02,-24.01,0,8.0
3.03,5.26,-24.23,0,8.1
4.27,4.79,-24.06,0,8.3
6.26,4.17,-23.99,0,8.7
7.47,3.21,-23.93,0,9.1
8.42,2.17,-23.92,0,9.8
9.52,0.89,-23.53,0,10.5
10.24,-0.42,-23.48,0,11.3
11.02,-2.12,-23.08,0,12.1
11.26,-3.73,-22.64,0,13.1
11.36,-5.86,-22.41,0,14.0
11.27,-7.32,-21.96,0,14.9
10.63,-9.07,-21.23,0,15.9
10.09,-10.46,-20.88,0,16.7
9.28,-12.09,-20.27,0,17.5
8.29,-13.3,-19.75,0,18.2
6.81,-14.49,-19.06,0,18.9
5.61,-15.22,-18.86,0,19.3
4.08,-15.99,-18.52,0,19.7
2.44,-16.38,-18.2,0,19.9
1.0,-16.42,-18.56,0,20.0
-0.57,-16.4,-18.45,0,19.9
-2.34,-16.02,-18.44,0,19.7
-3.69,-15.55,-18.88,0,19.3
-5.03,-14.79,-19.35,0,18.9
-6.38,-13.73,-19.69,0,18.2
-7.03,-12.66,-20.18,0,17.5
-8.1,-11.06,-20.62,0,16.7
-8.5,-9.6,-21.37,0,15.9
-9.14,-7.92,-21.69,0,14.9
-9.07,-6.13,-22.23,0,14.0
-8.82,-4.38,-22.76,0,13.1
-8.54,-2.92,-23.0,0,12.1
-7.82,-1.21,-23.31,0,11.3
-6.99,0.55,-23.56,0,10.5
-5.88,1.63,-23.69,0,9.8
-4.7,2.84,-23.94,0,9.1
-3.15,3.85,-23.98,0,8.7
-1.72,4.57,-23.93,0,8.3
-0.03,4.98,-23.9,0,8.1
1.25,5.24,-24.03,0,8.0
3.19,5.14,-24.15,0,8.1
4.69,4.74,-24.02,0,8.3
5.73,4.15,-24.12,0,8.7
7.52,3.35,-23.85,0,9.1
8.53,2.16,-23.86,0,9.8
9.6,0.79,-23.75,0,10.5
10.6,-0.58,-23.65,0,11.3
11.03,-2.4,-23.14,0,12.1
11.17,-4.0,-22.71,0,13.1
