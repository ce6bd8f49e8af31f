x,y,z,pitch,roll
11.12,-0.74,-23.0,0,0
11.55,-2.3,-23.0,0,0
10.39,-3.53,-23.0,0,0
10.3,-5.07,-23.0,0,0
8.83,-5.9,-23.0,0,0
8.31,-7.28,-23.0,0,0
6.72,-7.67,-23.0,0,0
5.9,-8.84,-23.0,0,0
4.35,-8.82,-23.0,0,0
3.3,-9.73,-23.0,0,0
1.86,-9.37,-23.0,0,0
0.66,-10.02,-23.0,0,0
-0.61,-9.36,-23.0,0,0
-1.94,-9.71,-23.0,0,0
-3.0,-8.8,-23.0,0,0
-4.35,-8.83,-23.0,0,0
-5.13,-7.68,-23.0,0,0
-6.45,-7.35,-23.0,0,0
-6.89,-6.05,-23.0,0,0
-8.03,-5.38,-23.0,0,0
-8.09,-4.0,-23.0,0,0
-8.95,-3.04,-23.0,0,0
-8.59,-1.71,-23.0,0,0
-9.12,-0.6,-23.0,0,0
-8.41,0.55,-23.0,0,0
-8.6,1.71,-23.0,0,0
-7.65,2.6,-23.0,0,0
-7.55,3.73,-23.0,0,0
-6.49,4.33,-23.0,0,0
-6.14,5.39,-23.0,0,0
-5.01,5.73,-23.0,0,0
-4.48,6.7,-23.0,0,0
-3.36,6.8,-23.0,0,0
-2.61,7.67,-23.0,0,0
-1.5,7.57,-23.0,0,0
-0.55,8.31,-23.0,0,0
0.52,8.0,-23.0,0,0
1.71,8.58,-23.0,0,0
2.73,8.04,-23.0,0,0
4.13,8.37,-23.0,0,0
5.07,7.59,-23.0,0,0
6.63,7.57,-23.0,0,0
7.4,6.5,-23.0,0,0
9.01,6.02,-23.0,0,0
9.44,4.66,-23.0,0,0
10.86,3.69,-23.0,0,0
10.79,2.14,-23.0,0,0
11.77,0.77,-23.0,0,0
