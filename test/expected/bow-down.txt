EQUIPMENT OFF
Samples: 24 used, 0 left out (tilted over 10 degrees, or no field)
Ellipse: 17.4% off center, 14.4% out of round, 0.0% scatter

EQUIPMENT ON
Samples: 24 used, 0 left out (tilted over 10 degrees, or no field)
Ellipse: 13.1% off center, 14.4% out of round, 0.0% scatter
Warning: mean pitch -2.1, mean roll 0.0. The card is only for that tilt.

COMPARISON
Compass reads  Correction off  Correction on  Change
          000            -1.4           -2.8    -1.4
          015            +2.8           +0.6    -2.2
          030            +5.9           +3.2    -2.7
          045            +7.7           +4.6    -3.1
          060            +8.3           +5.0    -3.3
          075            +8.0           +4.7    -3.3
          090            +7.3           +4.2    -3.1
          105            +6.5           +3.7    -2.8
          120            +5.9           +3.6    -2.3
          135            +5.6           +4.1    -1.5
          150            +5.6           +5.0    -0.6
          165            +5.6           +5.9    +0.3
          180            +5.1           +6.4    +1.3
          195            +3.9           +6.0    +2.1
          210            +1.8           +4.5    +2.7
          225            -1.0           +2.1    +3.1
          240            -4.3           -1.0    +3.3
          255            -7.6           -4.3    +3.3
          270           -10.6           -7.4    +3.2
          285           -12.7           -9.9    +2.8
          300           -13.5          -11.3    +2.2
          315           -12.7          -11.2    +1.5
          330           -10.1           -9.5    +0.6
          345            -6.1           -6.4    -0.3

The largest change is -3.3 degrees, at 060. Keep a card for each.
