x,y,z,pitch,roll
35.244,-4.64,-23,0,0
165.173,-68.417,-23,0,0
25.969,-19.927,-23,0,0
8.853,-11.537,-23,0,0
3.649,-8.809,-23,0,0
0.969,-7.357,-23,0,0
-0.837,-6.358,-23,0,0
-2.294,-5.537,-23,0,0
-3.652,-4.759,-23,0,0
-5.1,-3.913,-23,0,0
-6.877,-2.849,-23,0,0
-9.451,-1.244,-23,0,0
-13.933,1.834,-23,0,0
-18.464,7.648,-23,0,0
-10.812,8.296,-23,0,0
-5.686,7.411,-23,0,0
-2.813,6.791,-23,0,0
-0.833,6.329,-23,0,0
0.781,5.934,-23,0,0
2.299,5.55,-23,0,0
3.932,5.124,-23,0,0
5.964,4.577,-23,0,0
9.001,3.729,-23,0,0
14.973,1.971,-23,0,0
