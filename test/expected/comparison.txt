EQUIPMENT OFF
Samples: 540 used, 0 left out (tilted over 10 degrees, or no field)
Ellipse: 15.3% off center, 14.3% out of round, 1.3% scatter

EQUIPMENT ON
Samples: 540 used, 0 left out (tilted over 10 degrees, or no field)
Ellipse: 20.0% off center, 14.3% out of round, 1.3% scatter

COMPARISON
Compass reads  Correction off  Correction on  Change
          000            -2.5            0.0    +2.5
          015            +1.3           +4.6    +3.3
          030            +4.1           +8.0    +3.9
          045            +5.7           +9.8    +4.1
          060            +6.3          +10.4    +4.1
          075            +6.1          +10.0    +3.9
          090            +5.6           +9.0    +3.4
          105            +5.1           +7.9    +2.8
          120            +4.9           +6.9    +2.0
          135            +5.2           +6.1    +0.9
          150            +5.7           +5.4    -0.3
          165            +6.3           +4.8    -1.5
          180            +6.3           +3.7    -2.6
          195            +5.4           +2.1    -3.3
          210            +3.5           -0.3    -3.8
          225            +0.8           -3.3    -4.1
          240            -2.5           -6.5    -4.0
          255            -5.9           -9.7    -3.8
          270            -9.0          -12.4    -3.4
          285           -11.4          -14.2    -2.8
          300           -12.5          -14.5    -2.0
          315           -12.1          -13.0    -0.9
          330           -10.1           -9.8    +0.3
          345            -6.6           -5.1    +1.5

The largest change is +4.1 degrees, at 045. Keep a card for each.
