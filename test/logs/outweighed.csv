x,y,z,pitch,roll
23.18,2.29,-23.0,0,0
22.97,0.72,-23.0,0,0
22.46,-0.82,-23.0,0,0
21.67,-2.26,-23.0,0,0
20.61,-3.58,-23.0,0,0
19.32,-4.73,-23.0,0,0
17.84,-5.67,-23.0,0,0
16.21,-6.38,-23.0,0,0
14.48,-6.84,-23.0,0,0
12.71,-7.02,-23.0,0,0
10.95,-6.94,-23.0,0,0
9.25,-6.58,-23.0,0,0
7.66,-5.96,-23.0,0,0
6.24,-5.1,-23.0,0,0
5.02,-4.02,-23.0,0,0
4.04,-2.76,-23.0,0,0
3.34,-1.36,-23.0,0,0
2.93,0.15,-23.0,0,0
2.82,1.71,-23.0,0,0
3.03,3.28,-23.0,0,0
3.54,4.82,-23.0,0,0
4.33,6.26,-23.0,0,0
5.39,7.58,-23.0,0,0
6.68,8.73,-23.0,0,0
8.16,9.67,-23.0,0,0
9.79,10.38,-23.0,0,0
11.52,10.84,-23.0,0,0
13.29,11.02,-23.0,0,0
15.05,10.94,-23.0,0,0
16.75,10.58,-23.0,0,0
18.34,9.96,-23.0,0,0
19.76,9.1,-23.0,0,0
20.98,8.02,-23.0,0,0
21.96,6.76,-23.0,0,0
22.66,5.36,-23.0,0,0
23.07,3.85,-23.0,0,0
