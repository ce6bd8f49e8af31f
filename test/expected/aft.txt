Samples: 24 used, 0 left out (tilted over 10 degrees, or no field)

Samples by compass heading (each arc needs 1):
  000-014  1    090-104  1    180-194  1    270-284  1
  015-029  1    105-119  1    195-209  1    285-299  1
  030-044  1    120-134  1    210-224  1    300-314  1
  045-059  1    135-149  1    225-239  1    315-329  1
  060-074  1    150-164  1    240-254  1    330-344  1
  075-089  1    165-179  1    255-269  1    345-359  1

Ellipse: 19.2% off center, 13.7% out of round, 0.0% scatter
Offset: -179.9, from bearings that give -178.0, +179.0, +179.5, +179.7

CORRECTION CARD
Compass reads  Correction  Magnetic  |  For magnetic  Steer
          000      -167.9       192  |           000    186
          015      -171.2       204  |           015    201
          030      -175.2       215  |           030    215
          045      -179.3       226  |           045    230
          060      +176.9       237  |           060    243
          075      +173.7       249  |           075    256
          090      +171.5       262  |           090    268
          105      +170.5       276  |           105    280
          120      +170.6       291  |           120    291
          135      +171.3       306  |           135    303
          150      +172.3       322  |           150    316
          165      +173.1       338  |           165    330
          180      +173.7       354  |           180    346
          195      +174.0       009  |           195    004
          210      +174.3       024  |           210    023
          225      +175.1       040  |           225    044
          240      +176.6       057  |           240    064
          255      +179.2       074  |           255    083
          270      -177.3       093  |           270    099
          285      -173.2       112  |           285    115
          300      -169.2       131  |           300    129
          315      -166.3       149  |           315    143
          330      -165.1       165  |           330    157
          345      -165.8       179  |           345    172

Magnetic = compass + correction, so + is easterly deviation and - is westerly.
