Samples: 33 used, 87 left out (tilted over 10 degrees, or no field)

Samples by compass heading (each arc needs 1):
  000-014  0 !  090-104  0 !  180-194  0 !  270-284  3
  015-029  0 !  105-119  0 !  195-209  0 !  285-299  5
  030-044  0 !  120-134  0 !  210-224  2    300-314  4
  045-059  0 !  135-149  0 !  225-239  4    315-329  6
  060-074  0 !  150-164  0 !  240-254  3    330-344  0 !
  075-089  0 !  165-179  0 !  255-269  6    345-359  0 !

NO CARD: some directions have too few samples.
Repeat these arcs, slowly and level, by the compass as it reads now:
  330-209
Then give the new log along with the old.
If a slow, level circle still misses them, the yacht's iron may outweigh the
earth's field. Only then, move the sensor and swing again.
