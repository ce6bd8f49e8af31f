Samples: 24 used, 0 left out (tilted over 10 degrees, or no field)

Samples by compass heading (each arc needs 1):
  000-014  1    090-104  1    180-194  1    270-284  1
  015-029  1    105-119  1    195-209  1    285-299  1
  030-044  1    120-134  1    210-224  1    300-314  1
  045-059  1    135-149  1    225-239  1    315-329  1
  060-074  1    150-164  1    240-254  1    330-344  1
  075-089  1    165-179  1    255-269  1    345-359  1

Ellipse: 14.8% off center, 16.6% out of round, 0.1% scatter
Warning: mean pitch 0.0, mean roll +3.0. The card is only for that tilt.
Warning: pitch changes with the heading, from -2.7 to +2.7. That can bend the card.
Warning: roll changes with the heading, from -0.6 to +6.6. That can bend the card.
Offset: +4.0, as given

CORRECTION CARD
Compass reads  Correction  Magnetic  |  For magnetic  Steer
          000        +2.1       002  |           000    358
          015        +6.1       021  |           015    010
          030        +9.0       039  |           030    022
          045       +10.4       055  |           045    035
          060       +10.7       071  |           060    049
          075       +10.2       085  |           075    064
          090        +9.3       099  |           090    080
          105        +8.5       114  |           105    096
          120        +8.0       128  |           120    112
          135        +8.2       143  |           135    127
          150        +8.9       159  |           150    142
          165        +9.7       175  |           165    156
          180       +10.1       190  |           180    170
          195        +9.5       205  |           195    185
          210        +7.8       218  |           210    201
          225        +5.2       230  |           225    219
          240        +1.9       242  |           240    238
          255        -1.7       253  |           255    257
          270        -4.9       265  |           270    276
          285        -7.5       278  |           285    293
          300        -8.8       291  |           300    309
          315        -8.4       307  |           315    322
          330        -6.1       324  |           330    335
          345        -2.3       343  |           345    347

Magnetic = compass + correction, so + is easterly deviation and - is westerly.
