Samples: 24 used, 0 left out (tilted over 10 degrees, or no field)

Samples by compass heading (each arc needs 1):
  000-014  1    090-104  1    180-194  1    270-284  1
  015-029  1    105-119  1    195-209  1    285-299  1
  030-044  1    120-134  1    210-224  1    300-314  1
  045-059  1    135-149  1    225-239  1    315-329  1
  060-074  1    150-164  1    240-254  1    330-344  1
  075-089  1    165-179  1    255-269  1    345-359  1

Ellipse: 15.4% off center, 14.4% out of round, 0.0% scatter
Offset: +4.0, as given, with bearings that give +4.1, +3.8, +4.4

CORRECTION CARD
Compass reads  Correction  Magnetic  |  For magnetic  Steer
          000        +1.4       001  |           000    359
          015        +5.2       020  |           015    011
          030        +8.1       038  |           030    023
          045        +9.8       055  |           045    036
          060       +10.4       070  |           060    050
          075       +10.2       085  |           075    065
          090        +9.7       100  |           090    080
          105        +9.2       114  |           105    095
          120        +9.0       129  |           120    111
          135        +9.2       144  |           135    126
          150        +9.7       160  |           150    141
          165       +10.2       175  |           165    155
          180       +10.3       190  |           180    170
          195        +9.4       204  |           195    185
          210        +7.6       218  |           210    201
          225        +4.9       230  |           225    219
          240        +1.6       242  |           240    238
          255        -1.8       253  |           255    257
          270        -5.0       265  |           270    276
          285        -7.4       278  |           285    293
          300        -8.6       291  |           300    309
          315        -8.3       307  |           315    322
          330        -6.2       324  |           330    335
          345        -2.7       342  |           345    347

Magnetic = compass + correction, so + is easterly deviation and - is westerly.

TRUE HEADINGS (only where the variation is 26.5W)
Compass reads  True  |  For true  Steer
          000   335  |       000    020
          015   354  |       015    033
          030   012  |       030    047
          045   028  |       045    061
          060   044  |       060    076
          075   059  |       075    092
          090   073  |       090    107
          105   088  |       105    123
          120   103  |       120    137
          135   118  |       135    152
          150   133  |       150    166
          165   149  |       165    181
          180   164  |       180    197
          195   178  |       195    215
          210   191  |       210    233
          225   203  |       225    253
          240   215  |       240    272
          255   227  |       255    289
          270   239  |       270    305
          285   251  |       285    319
          300   265  |       300    332
          315   280  |       315    344
          330   297  |       330    356
          345   316  |       345    008
