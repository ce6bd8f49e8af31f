Samples: 540 used, 0 left out (tilted over 10 degrees, or no field)

Samples by compass heading (each arc needs 10):
  000-014  25    090-104  20    180-194  21    270-284  18
  015-029  29    105-119  23    195-209  20    285-299  23
  030-044  24    120-134  22    210-224  18    300-314  21
  045-059  23    135-149  22    225-239  18    315-329  25
  060-074  23    150-164  26    240-254  16    330-344  29
  075-089  22    165-179  22    255-269  19    345-359  31

Ellipse: 15.3% off center, 14.3% out of round, 1.3% scatter

CORRECTION CARD
Compass reads  Correction  Magnetic  |  For magnetic  Steer
          000        -2.5       358  |           000    002
          015        +1.3       016  |           015    014
          030        +4.1       034  |           030    026
          045        +5.7       051  |           045    040
          060        +6.3       066  |           060    054
          075        +6.1       081  |           075    069
          090        +5.6       096  |           090    084
          105        +5.1       110  |           105    100
          120        +4.9       125  |           120    115
          135        +5.2       140  |           135    130
          150        +5.7       156  |           150    144
          165        +6.3       171  |           165    159
          180        +6.3       186  |           180    174
          195        +5.4       200  |           195    189
          210        +3.5       214  |           210    206
          225        +0.8       226  |           225    224
          240        -2.5       238  |           240    243
          255        -5.9       249  |           255    262
          270        -9.0       261  |           270    281
          285       -11.4       274  |           285    297
          300       -12.5       288  |           300    312
          315       -12.1       303  |           315    326
          330       -10.1       320  |           330    338
          345        -6.6       338  |           345    350

Magnetic = compass + correction, so + is easterly deviation and - is westerly.
Circling can't show a sensor that's askew to the keel. Check one known bearing.
