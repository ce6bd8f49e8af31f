Samples: 48 used, 0 left out (tilted over 10 degrees, or no field)

Samples by compass heading (each arc needs 1):
  000-014  2    090-104  2    180-194  2    270-284  2
  015-029  2    105-119  2    195-209  2    285-299  2
  030-044  2    120-134  2    210-224  2    300-314  2
  045-059  2    135-149  2    225-239  2    315-329  2
  060-074  2    150-164  2    240-254  2    330-344  2
  075-089  2    165-179  2    255-269  2    345-359  2

Ellipse: 18.8% off center, 14.2% out of round, 0.0% scatter
Warning: mean pitch 0.0, mean roll +8.0. The card is only for that tilt.

CORRECTION CARD
Compass reads  Correction  Magnetic  |  For magnetic  Steer
          000        -6.7       353  |           000    005
          015        -2.8       012  |           015    017
          030        +0.5       031  |           030    030
          045        +2.7       048  |           045    043
          060        +4.1       064  |           060    056
          075        +4.8       080  |           075    070
          090        +5.2       095  |           090    085
          105        +5.7       111  |           105    100
          120        +6.4       126  |           120    114
          135        +7.6       143  |           135    128
          150        +9.0       159  |           150    142
          165       +10.1       175  |           165    156
          180       +10.3       190  |           180    170
          195        +9.4       204  |           195    185
          210        +7.1       217  |           210    201
          225        +3.8       229  |           225    220
          240        -0.1       240  |           240    240
          255        -4.4       251  |           255    261
          270        -8.4       262  |           270    281
          285       -11.8       273  |           285    299
          300       -14.0       286  |           300    315
          315       -14.6       300  |           315    329
          330       -13.4       317  |           330    341
          345       -10.5       335  |           345    353

Magnetic = compass + correction, so + is easterly deviation and - is westerly.
Circling can't show a sensor that's askew to the keel. Check one known bearing.
