EQUIPMENT OFF
Samples: 30 used, 3 left out (tilted over 10 degrees, or no field)
Ellipse: 15.5% off center, 15.1% out of round, 0.1% scatter

EQUIPMENT ON
Samples: 24 used, 0 left out (tilted over 10 degrees, or no field)
Ellipse: 15.7% off center, 15.0% out of round, 0.1% scatter
Warning: pitch changes with the heading, from 0.0 to +4.1. That can bend the card.

COMPARISON
Compass reads  Correction off  Correction on  Change
          000            -2.5           -2.5     0.0
          015            +1.4           +1.5    +0.1
          030            +4.3           +4.4    +0.1
          045            +5.9           +6.1    +0.2
          060            +6.4           +6.7    +0.3
          075            +6.2           +6.5    +0.3
          090            +5.6           +5.9    +0.3
          105            +5.0           +5.3    +0.3
          120            +4.8           +5.0    +0.2
          135            +5.1           +5.2    +0.1
          150            +5.7           +5.7     0.0
          165            +6.3           +6.2    -0.1
          180            +6.4           +6.3    -0.1
          195            +5.6           +5.4    -0.2
          210            +3.8           +3.6    -0.2
          225            +1.0           +0.8    -0.2
          240            -2.3           -2.5    -0.2
          255            -5.8           -6.0    -0.2
          270            -9.1           -9.2    -0.1
          285           -11.5          -11.7    -0.2
          300           -12.8          -12.9    -0.1
          315           -12.4          -12.5    -0.1
          330           -10.3          -10.4    -0.1
          345            -6.7           -6.8    -0.1

The largest change is +0.3 degrees, at 060. One card will do for both.
