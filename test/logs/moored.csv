x,y,z,pitch,roll
-0.86,-12.91,-21.24,0,9
-0.86,-12.91,-21.24,0,9
-0.86,-12.91,-21.24,0,9
-0.86,-12.91,-21.24,0,9
-0.86,-12.91,-21.24,0,9
-0.86,-12.91,-21.24,0,9
-0.86,-12.91,-21.24,0,9
-0.86,-12.91,-21.24,0,9
-0.86,-12.91,-21.24,0,9
-0.86,-12.91,-21.24,0,9
-0.86,-12.91,-21.24,0,9
-0.86,-12.91,-21.24,0,9
-0.86,-12.91,-21.24,0,9
-0.86,-12.91,-21.24,0,9
-0.86,-12.91,-21.24,0,9
-0.86,-12.91,-21.24,0,9
-0.86,-12.91,-21.24,0,9
-0.86,-12.91,-21.24,0,9
-0.86,-12.91,-21.24,0,9
-0.86,-12.91,-21.24,0,9
-0.86,-12.91,-21.24,0,9
-0.86,-12.91,-21.24,0,9
-0.86,-12.91,-21.24,0,9
-0.86,-12.91,-21.24,0,9
-0.86,-12.91,-21.24,0,9
-0.86,-12.91,-21.24,0,9
-0.86,-12.91,-21.24,0,9
-0.86,-12.91,-21.24,0,9
-0.86,-12.91,-21.24,0,9
-0.86,-12.91,-21.24,0,9
-0.86,-12.91,-21.24,0,9
-0.86,-12.91,-21.24,0,9
-0.86,-12.91,-21.24,0,9
-0.86,-12.91,-21.24,0,9
-0.86,-12.91,-21.24,0,9
-0.86,-12.91,-21.24,0,9
-0.86,-12.91,-21.24,0,9
-0.86,-12.91,-21.24,0,9
-0.86,-12.91,-21.24,0,9
-0.86,-12.91,-21.24,0,9
-0.86,-12.91,-21.24,0,9
-0.86,-12.91,-21.24,0,9
-0.86,-12.91,-21.24,0,9
-0.86,-12.91,-21.24,0,9
-0.86,-12.91,-21.24,0,9
-0.86,-12.91,-21.24,0,9
-0.86,-12.91,-21.24,0,9
-0.86,-12.91,-21.24,0,9
-0.86,-12.91,-21.24,0,9
-0.86,-12.91,-21.24,0,9
-0.86,-12.91,-21.24,0,9
-0.86,-12.91,-21.24,0,9
-0.86,-12.91,-21.24,0,9
-0.86,-12.91,-21.24,0,9
-0.86,-12.91,-21.24,0,9
-0.86,-12.91,-21.24,0,9
-0.86,-12.91,-21.24,0,9
-0.86,-12.91,-21.24,0,9
-0.86,-12.91,-21.24,0,9
-0.86,-12.91,-21.24,0,9
10.97,-14.91,-17.08,0,40
9.07,-18.33,-14.08,0,40
4.96,-20.74,-12.03,0,40
-0.25,-21.51,-11.47,0,40
-5.16,-20.42,-12.56,0,40
-8.46,-17.78,-15.01,0,40
-9.26,-14.28,-18.16,0,40
-7.35,-10.87,-21.16,0,40
-3.24,-8.45,-23.21,0,40
1.96,-7.69,-23.77,0,40
6.87,-8.77,-22.67,0,40
10.17,-11.41,-20.23,0,40
