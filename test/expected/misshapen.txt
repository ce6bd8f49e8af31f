Samples: 25 used, 0 left out (tilted over 10 degrees, or no field)

Samples by compass heading (each arc needs 1):
  000-014  1    090-104  1    180-194  1    270-284  1
  015-029  1    105-119  1    195-209  1    285-299  1
  030-044  1    120-134  1    210-224  1    300-314  1
  045-059  1    135-149  1    225-239  1    315-329  2
  060-074  1    150-164  1    240-254  1    330-344  1
  075-089  1    165-179  1    255-269  1    345-359  1

NO CARD: the readings don't lie on an ellipse.
Repeat the whole swing in calm water, away from steel, and switch nothing on or off.
If the strongest reading is a glitch, delete it: misshapen, line 12
