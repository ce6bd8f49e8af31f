Samples: 25 used, 2 left out (tilted over 5 degrees, or no field)

Samples by compass heading (each arc needs 1):
  000-014  1    090-104  2    180-194  1    270-284  1
  015-029  1    105-119  1    195-209  1    285-299  1
  030-044  1    120-134  1    210-224  1    300-314  1
  045-059  1    135-149  1    225-239  1    315-329  1
  060-074  1    150-164  1    240-254  1    330-344  1
  075-089  1    165-179  1    255-269  1    345-359  1

Ellipse: 15.4% off center, 14.5% out of round, 0.2% scatter

CORRECTION CARD
Compass reads  Correction  Magnetic  |  For magnetic  Steer
          000        -2.6       357  |           000    002
          015        +1.3       016  |           015    014
          030        +4.2       034  |           030    026
          045        +5.9       051  |           045    040
          060        +6.5       067  |           060    054
          075        +6.3       081  |           075    069
          090        +5.7       096  |           090    084
          105        +5.2       110  |           105    100
          120        +4.9       125  |           120    115
          135        +5.1       140  |           135    130
          150        +5.7       156  |           150    145
          165        +6.2       171  |           165    159
          180        +6.2       186  |           180    174
          195        +5.4       200  |           195    189
          210        +3.6       214  |           210    206
          225        +0.9       226  |           225    224
          240        -2.4       238  |           240    243
          255        -5.8       249  |           255    262
          270        -9.0       261  |           270    281
          285       -11.4       274  |           285    298
          300       -12.6       287  |           300    312
          315       -12.3       303  |           315    326
          330       -10.2       320  |           330    338
          345        -6.7       338  |           345    350

Magnetic = compass + correction, so + is easterly deviation and - is westerly.
Circling can't show a sensor that's askew to the keel. Check one known bearing.
