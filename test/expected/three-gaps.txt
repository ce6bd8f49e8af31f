Samples: 18 used, 0 left out (tilted over 10 degrees, or no field)

Samples by compass heading (each arc needs 1):
  000-014  0 !  090-104  0 !  180-194  0 !  270-284  1
  015-029  0 !  105-119  1    195-209  0 !  285-299  1
  030-044  1    120-134  1    210-224  1    300-314  1
  045-059  1    135-149  1    225-239  1    315-329  1
  060-074  1    150-164  1    240-254  1    330-344  1
  075-089  1    165-179  1    255-269  1    345-359  0 !

NO CARD: some directions have too few samples.
Repeat these arcs, slowly and level, by the compass as it reads now:
  345-029
  090-104
  180-209
Then give the new log along with the old.
