Samples: 24 used, 0 left out (tilted over 10 degrees, or no field)

Samples by compass heading (each arc needs 1):
  000-014  1    090-104  1    180-194  1    270-284  1
  015-029  1    105-119  1    195-209  1    285-299  1
  030-044  1    120-134  1    210-224  1    300-314  1
  045-059  1    135-149  1    225-239  1    315-329  1
  060-074  1    150-164  1    240-254  1    330-344  1
  075-089  1    165-179  1    255-269  1    345-359  1

Ellipse: 15.4% off center, 14.4% out of round, 0.0% scatter
Offset: +3.5, as given, with bearings that give +4.1

CORRECTION CARD
Compass reads  Correction  Magnetic  |  For magnetic  Steer
          000        +0.9       001  |           000    359
          015        +4.7       020  |           015    011
          030        +7.6       038  |           030    023
          045        +9.3       054  |           045    037
          060        +9.9       070  |           060    050
          075        +9.7       085  |           075    065
          090        +9.2       099  |           090    080
          105        +8.7       114  |           105    096
          120        +8.5       129  |           120    111
          135        +8.7       144  |           135    126
          150        +9.2       159  |           150    141
          165        +9.7       175  |           165    156
          180        +9.8       190  |           180    170
          195        +8.9       204  |           195    185
          210        +7.1       217  |           210    202
          225        +4.4       229  |           225    220
          240        +1.1       241  |           240    239
          255        -2.3       253  |           255    258
          270        -5.5       265  |           270    277
          285        -7.9       277  |           285    294
          300        -9.1       291  |           300    309
          315        -8.8       306  |           315    323
          330        -6.7       323  |           330    336
          345        -3.2       342  |           345    348

Magnetic = compass + correction, so + is easterly deviation and - is westerly.
Nothing checks a single bearing. Take another, on a different heading.
