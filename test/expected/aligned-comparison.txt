EQUIPMENT OFF
Samples: 24 used, 0 left out (tilted over 10 degrees, or no field)
Ellipse: 15.4% off center, 14.4% out of round, 0.0% scatter
Offset: +5.2, from bearings that give +4.1, +7.2, +4.4

EQUIPMENT ON
Samples: 24 used, 0 left out (tilted over 10 degrees, or no field)
Ellipse: 21.0% off center, 14.4% out of round, 0.0% scatter

COMPARISON
Compass reads  Correction off  Correction on  Change
          000            +2.6           +5.8    +3.2
          015            +6.4          +10.5    +4.1
          030            +9.3          +14.0    +4.7
          045           +11.0          +15.9    +4.9
          060           +11.6          +16.5    +4.9
          075           +11.4          +16.0    +4.6
          090           +10.9          +14.9    +4.0
          105           +10.4          +13.6    +3.2
          120           +10.2          +12.3    +2.1
          135           +10.4          +11.3    +0.9
          150           +10.9          +10.4    -0.5
          165           +11.4           +9.5    -1.9
          180           +11.5           +8.3    -3.2
          195           +10.6           +6.5    -4.1
          210            +8.8           +4.1    -4.7
          225            +6.1           +1.1    -5.0
          240            +2.8           -2.1    -4.9
          255            -0.6           -5.2    -4.6
          270            -3.8           -7.8    -4.0
          285            -6.2           -9.4    -3.2
          300            -7.4           -9.6    -2.2
          315            -7.1           -7.9    -0.8
          330            -5.0           -4.5    +0.5
          345            -1.5           +0.4    +1.9

The largest change is -5.0 degrees, at 225. Keep a card for each.
