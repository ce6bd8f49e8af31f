EQUIPMENT OFF
Samples: 24 used, 0 left out (tilted over 10 degrees, or no field)
Ellipse: 15.4% off center, 14.4% out of round, 0.0% scatter
Offset: +4.1, from bearings that give +4.1

EQUIPMENT ON
Samples: 73 used, 0 left out (tilted over 10 degrees, or no field)
NO CARD: a reading is far outside the ellipse.
If the strongest reading is a glitch, delete it: spiked, line 22

NO COMPARISON: both swings need a card.
