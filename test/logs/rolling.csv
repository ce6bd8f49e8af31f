x,y,z,pitch,roll
11.34,-2.3,-22.94,0,2.0
10.34,-5.08,-22.84,0,2.0
8.56,-7.36,-22.76,0,2.0
6.3,-9.02,-22.7,0,2.0
3.82,-10.04,-22.66,0,2.0
1.27,-10.46,-22.65,0,2.0
-1.26,-10.31,-22.66,0,2.0
-3.65,-9.6,-22.69,0,2.0
-5.77,-8.33,-22.74,0,2.0
-7.47,-6.53,-22.81,0,2.0
-8.55,-4.34,-22.89,0,2.0
-8.9,-1.98,-22.98,0,2.0
-8.49,1.93,-22.91,0,-2.0
-7.59,3.93,-22.83,0,-2.0
-6.29,5.63,-22.77,0,-2.0
-4.74,6.96,-22.72,0,-2.0
-2.97,7.99,-22.69,0,-2.0
-1.03,8.69,-22.66,0,-2.0
1.08,9.05,-22.65,0,-2.0
3.39,8.98,-22.66,0,-2.0
5.82,8.37,-22.68,0,-2.0
8.18,7.08,-22.73,0,-2.0
10.16,5.0,-22.81,0,-2.0
11.32,2.29,-22.91,0,-2.0
6.3,-9.02,-22.7,0,2.0
6.3,-9.02,-22.7,0,2.0
6.3,-9.02,-22.7,0,2.0
6.3,-9.02,-22.7,0,2.0
6.3,-9.02,-22.7,0,2.0
6.3,-9.02,-22.7,0,2.0
8.59,-16.31,-16.83,0,30
6.59,-17.75,-15.99,0,30
4.2,-18.76,-15.41,0,30
