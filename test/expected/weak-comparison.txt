EQUIPMENT OFF
Samples: 48 used, 0 left out (tilted over 10 degrees, or no field)
Ellipse: 14.1% off center, 14.5% out of round, 0.4% scatter
Warning: roll changes with the heading, from -7.2 to +7.2. That can bend the card.

EQUIPMENT ON
Samples: 48 used, 0 left out (tilted over 10 degrees, or no field)
NO CARD: the field seems too weak on some headings.
If the strongest reading is a glitch, delete it: weak, line 2
Otherwise, the yacht's iron may cancel the earth's field. Move the sensor, and swing again.

NO COMPARISON: both swings need a card.
