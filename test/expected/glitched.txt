Samples: 120 used, 0 left out (tilted over 10 degrees, or no field)

Samples by compass heading (each arc needs 1):
  000-014  5    090-104  5    180-194  5    270-284  4
  015-029  6    105-119  5    195-209  5    285-299  5
  030-044  5    120-134  5    210-224  5    300-314  6
  045-059  5    135-149  5    225-239  5    315-329  5
  060-074  5    150-164  4    240-254  5    330-344  5
  075-089  5    165-179  5    255-269  5    345-359  5

NO CARD: the field seems too weak on some headings.
If the strongest reading is a glitch, delete it: glitched, line 94
Otherwise, the yacht's iron may cancel the earth's field. Move the sensor, and swing again.
