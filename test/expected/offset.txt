Samples: 24 used, 0 left out (tilted over 10 degrees, or no field)

Samples by compass heading (each arc needs 1):
  000-014  1    090-104  1    180-194  1    270-284  1
  015-029  1    105-119  1    195-209  1    285-299  1
  030-044  1    120-134  1    210-224  1    300-314  1
  045-059  1    135-149  1    225-239  1    315-329  1
  060-074  1    150-164  1    240-254  1    330-344  1
  075-089  1    165-179  1    255-269  1    345-359  1

Ellipse: 21.0% off center, 14.4% out of round, 0.0% scatter
Offset: -4.1, as given

CORRECTION CARD
Compass reads  Correction  Magnetic  |  For magnetic  Steer
          000        -3.5       357  |           000    003
          015        +1.2       016  |           015    014
          030        +4.7       035  |           030    026
          045        +6.6       052  |           045    039
          060        +7.2       067  |           060    053
          075        +6.7       082  |           075    068
          090        +5.6       096  |           090    084
          105        +4.3       109  |           105    100
          120        +3.0       123  |           120    117
          135        +2.0       137  |           135    133
          150        +1.1       151  |           150    149
          165        +0.2       165  |           165    165
          180        -1.0       179  |           180    181
          195        -2.8       192  |           195    198
          210        -5.2       205  |           210    216
          225        -8.2       217  |           225    235
          240       -11.4       229  |           240    254
          255       -14.5       241  |           255    272
          270       -17.1       253  |           270    289
          285       -18.7       266  |           285    304
          300       -18.9       281  |           300    317
          315       -17.2       298  |           315    329
          330       -13.8       316  |           330    340
          345        -8.9       336  |           345    352

Magnetic = compass + correction, so + is easterly deviation and - is westerly.
