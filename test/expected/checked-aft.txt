Samples: 24 used, 0 left out (tilted over 10 degrees, or no field)

Samples by compass heading (each arc needs 1):
  000-014  1    090-104  1    180-194  1    270-284  1
  015-029  1    105-119  1    195-209  1    285-299  1
  030-044  1    120-134  1    210-224  1    300-314  1
  045-059  1    135-149  1    225-239  1    315-329  1
  060-074  1    150-164  1    240-254  1    330-344  1
  075-089  1    165-179  1    255-269  1    345-359  1

Ellipse: 19.2% off center, 13.7% out of round, 0.0% scatter
Offset: +180.0, as given, with bearings that give -178.0, +179.0, +179.5, +179.7

CORRECTION CARD
Compass reads  Correction  Magnetic  |  For magnetic  Steer
          000      -168.0       192  |           000    186
          015      -171.3       204  |           015    201
          030      -175.3       215  |           030    216
          045      -179.4       226  |           045    230
          060      +176.8       237  |           060    243
          075      +173.6       249  |           075    256
          090      +171.4       261  |           090    268
          105      +170.4       275  |           105    280
          120      +170.5       291  |           120    291
          135      +171.2       306  |           135    304
          150      +172.2       322  |           150    316
          165      +173.0       338  |           165    330
          180      +173.6       354  |           180    346
          195      +173.9       009  |           195    004
          210      +174.2       024  |           210    024
          225      +175.0       040  |           225    044
          240      +176.5       057  |           240    064
          255      +179.1       074  |           255    083
          270      -177.4       093  |           270    099
          285      -173.3       112  |           285    115
          300      -169.3       131  |           300    129
          315      -166.4       149  |           315    143
          330      -165.2       165  |           330    157
          345      -165.9       179  |           345    172

Magnetic = compass + correction, so + is easterly deviation and - is westerly.
