Samples: 24 used, 0 left out (tilted over 10 degrees, or no field)

Samples by compass heading (each arc needs 1):
  000-014  1    090-104  1    180-194  1    270-284  1
  015-029  1    105-119  1    195-209  1    285-299  1
  030-044  1    120-134  1    210-224  1    300-314  1
  045-059  1    135-149  1    225-239  1    315-329  1
  060-074  1    150-164  1    240-254  1    330-344  1
  075-089  1    165-179  1    255-269  1    345-359  1

Ellipse: 15.5% off center, 14.3% out of round, 0.0% scatter
Warning: mean pitch 0.0, mean roll +3.0. The card is only for that tilt.
Offset: +3.6, from bearings that give +3.6

CORRECTION CARD
Compass reads  Correction  Magnetic  |  For magnetic  Steer
          000        +0.5       001  |           000    000
          015        +4.3       019  |           015    012
          030        +7.2       037  |           030    024
          045        +8.9       054  |           045    037
          060        +9.6       070  |           060    051
          075        +9.5       085  |           075    065
          090        +9.1       099  |           090    081
          105        +8.7       114  |           105    096
          120        +8.6       129  |           120    111
          135        +9.0       144  |           135    126
          150        +9.7       160  |           150    141
          165       +10.3       175  |           165    155
          180       +10.4       190  |           180    170
          195        +9.6       205  |           195    185
          210        +7.7       218  |           210    201
          225        +5.0       230  |           225    219
          240        +1.6       242  |           240    238
          255        -1.9       253  |           255    257
          270        -5.2       265  |           270    276
          285        -7.7       277  |           285    294
          300        -9.1       291  |           300    309
          315        -8.9       306  |           315    323
          330        -6.9       323  |           330    336
          345        -3.6       341  |           345    348

Magnetic = compass + correction, so + is easterly deviation and - is westerly.
Nothing checks a single bearing. Take another, on a different heading.
