x,y,z,pitch,roll
14.78,-1.95,-23.0,0,0
13.49,-5.59,-23.0,0,0
11.18,-8.58,-23.0,0,0
8.24,-10.74,-23.0,0,0
5.0,-12.08,-23.0,0,0
1.0,-19.0,-23.0,0,0
1.66,-12.62,-23.0,0,0
-1.62,-12.43,-23.0,0,0
-4.75,-11.49,-23.0,0,0
-7.53,-9.81,-23.0,0,0
-9.71,-7.46,-23.0,0,0
-11.1,-4.6,-23.0,0,0
-11.54,-1.51,-23.0,0,0
-11.09,1.47,-23.0,0,0
-9.92,4.09,-23.0,0,0
-8.23,6.32,-23.0,0,0
-6.2,8.07,-23.0,0,0
-3.9,9.41,-23.0,0,0
-1.35,10.34,-23.0,0,0
1.42,10.79,-23.0,0,0
4.42,10.7,-23.0,0,0
7.6,9.89,-23.0,0,0
10.67,8.18,-23.0,0,0
13.21,5.47,-23.0,0,0
14.7,1.94,-23.0,0,0
