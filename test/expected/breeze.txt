Samples: 48 used, 0 left out (tilted over 10 degrees, or no field)

Samples by compass heading (each arc needs 1):
  000-014  2    090-104  2    180-194  2    270-284  2
  015-029  2    105-119  2    195-209  2    285-299  2
  030-044  2    120-134  2    210-224  2    300-314  2
  045-059  2    135-149  2    225-239  2    315-329  2
  060-074  2    150-164  2    240-254  2    330-344  2
  075-089  2    165-179  2    255-269  2    345-359  2

Ellipse: 14.1% off center, 14.5% out of round, 0.4% scatter
Warning: roll changes with the heading, from -7.2 to +7.2. That can bend the card.

CORRECTION CARD
Compass reads  Correction  Magnetic  |  For magnetic  Steer
          000        -3.8       356  |           000    004
          015        -3.8       011  |           015    019
          030        -3.2       027  |           030    033
          045        -1.7       043  |           045    047
          060        +0.8       061  |           060    059
          075        +4.1       079  |           075    072
          090        +7.6       098  |           090    084
          105       +10.4       115  |           105    096
          120       +11.8       132  |           120    109
          135       +11.6       147  |           135    123
          150       +10.0       160  |           150    139
          165        +7.2       172  |           165    156
          180        +3.7       184  |           180    175
          195        +0.1       195  |           195    195
          210        -3.3       207  |           210    214
          225        -6.0       219  |           225    232
          240        -7.7       232  |           240    248
          255        -8.1       247  |           255    263
          270        -7.5       263  |           270    277
          285        -6.2       279  |           285    291
          300        -4.9       295  |           300    305
          315        -3.9       311  |           315    319
          330        -3.5       327  |           330    333
          345        -3.6       341  |           345    349

Magnetic = compass + correction, so + is easterly deviation and - is westerly.
Circling can't show a sensor that's askew to the keel. Check one known bearing.
