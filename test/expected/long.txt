Samples: 24 used, 0 left out (tilted over 10 degrees, or no field)

Samples by compass heading (each arc needs 1):
  000-014  1    090-104  1    180-194  1    270-284  1
  015-029  1    105-119  1    195-209  1    285-299  1
  030-044  1    120-134  1    210-224  1    300-314  1
  045-059  1    135-149  1    225-239  1    315-329  1
  060-074  1    150-164  1    240-254  1    330-344  1
  075-089  1    165-179  1    255-269  1    345-359  1

Ellipse: 253.0% off center, 900.0% out of round, 0.0% scatter

CORRECTION CARD
Compass reads  Correction  Magnetic  |  For magnetic  Steer
          000      -105.0       255  |           000    021
          015       -82.2       293  |           015    022
          030       +87.2       117  |           030    022
          045      +104.9       150  |           045    023
          060       +97.2       157  |           060    024
          075       +85.6       161  |           075    025
          090       +72.8       163  |           090    027
          105       +59.4       164  |           105    028
          120       +45.9       166  |           120    031
          135       +32.5       168  |           135    035
          150       +19.4       169  |           150    045
          165        +7.0       172  |           165    111
          180        -3.2       177  |           180    186
          195        -5.5       190  |           195    198
          210        +5.9       216  |           210    206
          225        +2.6       228  |           225    220
          240        -7.8       232  |           240    303
          255       -20.2       235  |           255    000
          270       -33.4       237  |           270    010
          285       -46.8       238  |           285    014
          300       -60.3       240  |           300    016
          315       -73.6       241  |           315    018
          330       -86.4       244  |           330    019
          345       -97.9       247  |           345    020

Magnetic = compass + correction, so + is easterly deviation and - is westerly.
Circling can't show a sensor that's askew to the keel. Check one known bearing.
