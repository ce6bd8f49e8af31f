Samples: 36 used, 0 left out (tilted over 10 degrees, or no field)

Samples by compass heading (each arc needs 1):
  000-014  4    090-104  0 !  180-194  0 !  270-284  0 !
  015-029  5    105-119  0 !  195-209  0 !  285-299  0 !
  030-044  6    120-134  0 !  210-224  0 !  300-314  7
  045-059  0 !  135-149  0 !  225-239  0 !  315-329  5
  060-074  0 !  150-164  0 !  240-254  0 !  330-344  4
  075-089  0 !  165-179  0 !  255-269  0 !  345-359  5

NO CARD: some directions have too few samples.
Repeat these arcs, slowly and level, by the compass as it reads now:
  045-299
Then give the new log along with the old.
If a slow, level circle still misses them, the yacht's iron may outweigh the
earth's field. Only then, move the sensor and swing again.
