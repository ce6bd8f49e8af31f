Samples: 241 used, 1 left out (tilted over 10 degrees, or no field)

Samples by compass heading (each arc needs 10):
  000-014  10    090-104  10    180-194  10    270-284  10
  015-029  10    105-119  10    195-209  10    285-299  10
  030-044  10    120-134  10    210-224  10    300-314  10
  045-059  10    135-149  11    225-239  10    315-329  10
  060-074  10    150-164  10    240-254  10    330-344  10
  075-089  10    165-179  10    255-269  10    345-359  10

Ellipse: 49.7% off center, 15.7% out of round, 2.9% scatter

CORRECTION CARD
Compass reads  Correction  Magnetic  |  For magnetic  Steer
          000        +2.1       002  |           000    359
          015       +11.3       026  |           015    008
          030       +18.4       048  |           030    017
          045       +23.2       068  |           045    028
          060       +25.8       086  |           060    039
          075       +26.5       102  |           075    051
          090       +25.9       116  |           090    064
          105       +24.0       129  |           105    079
          120       +21.3       141  |           120    095
          135       +17.6       153  |           135    112
          150       +13.2       163  |           150    131
          165        +8.0       173  |           165    153
          180        +2.3       182  |           180    176
          195        -3.8       191  |           195    202
          210       -10.1       200  |           210    227
          225       -16.2       209  |           225    250
          240       -21.8       218  |           240    270
          255       -26.5       229  |           255    286
          270       -29.7       240  |           270    300
          285       -31.0       254  |           285    311
          300       -29.6       270  |           300    322
          315       -25.1       290  |           315    332
          330       -17.6       312  |           330    341
          345        -8.1       337  |           345    350

Magnetic = compass + correction, so + is easterly deviation and - is westerly.
Circling can't show a sensor that's askew to the keel. Check one known bearing.
