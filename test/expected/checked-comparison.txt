EQUIPMENT OFF
Samples: 24 used, 0 left out (tilted over 10 degrees, or no field)
Ellipse: 15.4% off center, 14.4% out of round, 0.0% scatter
Offset: +5.5, as given, with bearings that give +4.1, +7.2, +4.4

EQUIPMENT ON
Samples: 24 used, 0 left out (tilted over 10 degrees, or no field)
Ellipse: 21.0% off center, 14.4% out of round, 0.0% scatter

COMPARISON
Compass reads  Correction off  Correction on  Change
          000            +2.9           +6.1    +3.2
          015            +6.7          +10.8    +4.1
          030            +9.6          +14.3    +4.7
          045           +11.3          +16.2    +4.9
          060           +11.9          +16.8    +4.9
          075           +11.7          +16.3    +4.6
          090           +11.2          +15.2    +4.0
          105           +10.7          +13.9    +3.2
          120           +10.5          +12.6    +2.1
          135           +10.7          +11.6    +0.9
          150           +11.2          +10.7    -0.5
          165           +11.7           +9.8    -1.9
          180           +11.8           +8.6    -3.2
          195           +10.9           +6.8    -4.1
          210            +9.1           +4.4    -4.7
          225            +6.4           +1.4    -5.0
          240            +3.1           -1.8    -4.9
          255            -0.3           -4.9    -4.6
          270            -3.5           -7.5    -4.0
          285            -5.9           -9.1    -3.2
          300            -7.1           -9.3    -2.2
          315            -6.8           -7.6    -0.8
          330            -4.7           -4.2    +0.5
          345            -1.2           +0.7    +1.9

The largest change is -5.0 degrees, at 225. Keep a card for each.
