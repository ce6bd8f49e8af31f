Samples: 486 used, 54 left out (tilted over 10 degrees, or no field)

Samples by compass heading (each arc needs 10):
  000-014  25    090-104  20    180-194  21    270-284  18
  015-029  29    105-119  23    195-209   4 !  285-299  23
  030-044  24    120-134  22    210-224   3 !  300-314  21
  045-059  23    135-149  22    225-239   3 !  315-329  25
  060-074  23    150-164  26    240-254   8 !  330-344  29
  075-089  22    165-179  22    255-269  19    345-359  31

NO CARD: some directions have too few samples.
Repeat these arcs, slowly and level, by the compass as it reads now:
  195-254
Then give the new log along with the old.
