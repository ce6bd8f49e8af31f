Samples: 49 used, 0 left out (tilted over 10 degrees, or no field)

Samples by compass heading (each arc needs 1):
  000-014  2    090-104  2    180-194  2    270-284  2
  015-029  2    105-119  2    195-209  2    285-299  2
  030-044  2    120-134  2    210-224  2    300-314  2
  045-059  2    135-149  2    225-239  2    315-329  2
  060-074  2    150-164  2    240-254  2    330-344  2
  075-089  3    165-179  2    255-269  2    345-359  2

NO CARD: a reading is far outside the ellipse.
If the strongest reading is a glitch, delete it: outer-ring, line 7
Otherwise, the readings scatter by 28.9% around the ellipse, and the limit is 10.0%.
Repeat the whole swing in calm water, away from steel, and switch nothing on or off.
