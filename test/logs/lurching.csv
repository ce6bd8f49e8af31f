x,y,z,pitch,roll
12.57,-2.86,-22.35,3.0,3.5
11.44,-6.03,-22.15,2.8,4.5
9.46,-8.63,-21.97,2.4,5.4
6.95,-10.55,-21.81,1.8,6.2
4.22,-11.74,-21.71,1.1,6.7
1.42,-12.27,-21.66,0.4,7.0
-1.4,-12.15,-21.67,-0.4,7.0
-4.06,-11.37,-21.76,-1.1,6.7
-6.49,-9.94,-21.88,-1.8,6.2
-8.47,-7.87,-22.05,-2.4,5.4
-9.74,-5.33,-22.23,-2.8,4.5
-10.18,-2.55,-22.41,-3.0,3.5
-9.82,0.15,-22.56,-3.0,2.5
-8.81,2.59,-22.66,-2.8,1.5
-7.32,4.64,-22.74,-2.4,0.6
-5.48,6.3,-22.78,-1.8,-0.2
-3.43,7.5,-22.81,-1.1,-0.7
-1.2,8.32,-22.82,-0.4,-1.0
1.26,8.68,-22.83,0.4,-1.0
3.84,8.51,-22.85,1.1,-0.7
6.58,7.72,-22.83,1.8,-0.2
9.21,6.09,-22.79,2.4,0.6
11.35,3.64,-22.69,2.8,1.5
12.56,0.51,-22.54,3.0,2.5
