"""Prints the log of a simulated yacht that motors in circles off Cape Town.

    python3 samples/simulate.py --equipment > samples/radar-on.csv
"""
import argparse
import random
from math import cos, radians, sin

NORTH, DOWN = 9.6, -23.0  # The earth's field, in microtesla


def horizontal_field(heading, equipment):
    """Returns the field ahead and to starboard, as the yacht's iron distorts it."""
    ahead, starboard = NORTH * cos(radians(heading)), -NORTH * sin(radians(heading))
    magnet = (1.9, -0.3) if equipment else (1.3, -0.7)
    return (magnet[0] + 1.06 * ahead + 0.03 * starboard,
            magnet[1] + 0.03 * ahead + 0.94 * starboard)


def tilted(ahead, starboard, pitch, roll):
    """Returns the field along the axes of a sensor that pitches and rolls with the yacht."""
    pitch, roll = radians(pitch), radians(roll)
    down = ahead * sin(pitch) + DOWN * cos(pitch)
    return (ahead * cos(pitch) - DOWN * sin(pitch),
            starboard * cos(roll) + down * sin(roll),
            down * cos(roll) - starboard * sin(roll))


def main():
    parser = argparse.ArgumentParser(description=__doc__)
    parser.add_argument("--samples", type=int, default=540)
    parser.add_argument("--start", type=float, default=0, help="the first magnetic heading")
    parser.add_argument("--turn", type=float, default=1080, help="degrees turned in all")
    parser.add_argument("--equipment", action="store_true", help="switch the radar on")
    parser.add_argument("--wake", action="store_true", help="roll heavily on southwesterly headings")
    options = parser.parse_args()

    noise = random.Random(1)
    print("seconds,x,y,z,pitch,roll")
    for second in range(options.samples):
        heading = (options.start + options.turn * second / options.samples) % 360
        swell = 35 if options.wake and 200 < heading < 245 else 5
        pitch, roll = 2.5 * sin(second * 0.9), swell * sin(second * 1.3)
        field = tilted(*horizontal_field(heading, options.equipment), pitch, roll)
        x, y, z = (axis + noise.gauss(0, 0.12) for axis in field)
        print(f"{second},{x:.2f},{y:.2f},{z:.2f},{pitch:.1f},{roll:.1f}")


if __name__ == "__main__":
    main()
