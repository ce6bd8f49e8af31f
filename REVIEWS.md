# Reviews

## 2027-01-07, at 3452874
One bug was found.

### Bug: a heel that changes with the heading bends the card, with no warning
A yacht that circles in a breeze leans to starboard with the wind on one side, and to port with it on
the other. This one leans up to 8°, which is within the tilt limit. Its iron adds 1.3, -0.7 and 10 µT
to x, y and z, and there's no noise. Save this as heel.py in the project's top folder:

    import sys
    from math import cos, radians, sin
    from samples.simulate import NORTH, tilted
    print("x,y,z,pitch,roll")
    for n in range(540):
        heading = radians(2 * n + 1)
        roll = float(sys.argv[1]) * sin(heading)
        x, y, z = tilted(NORTH * cos(heading), -NORTH * sin(heading), 0, roll)
        print(f"{x + 1.3:.2f},{y - 0.7:.2f},{z + 10:.2f},0,{roll:.1f}")

Then run `python3 heel.py 8 | tmp/main card -`.

- **The right answer** is the level yacht's card, or else a warning or a refusal. At 315 that card has
  a correction of -8.5 and Steer 323, as `heel.py 0` gives and the iron's own figures confirm.
  README.md says that the card is for a level yacht, and rule 7 says that steering by it gives the
  wanted heading, apart from README.md's limits. Those only name a steady heel, which gets a warning.
- **The program** exits 0 with `0.1% scatter` and no warning. At 315 it has -4.0 and Steer 319, so the
  correction is 4.5° out. With a lean of 5°, it's 2.9° out.
- README.md's checks can both miss it. Bearings that are taken level on 000, 090 and 180 agree
  (`--bearing 3.7=0M --bearing 82.8=90M --bearing 175.2=180M`), though two on 045 and 135 don't. A
  second swing in the same breeze (`heel.py 7.8`) compares as "One card will do for both".

### For the owner to decide
README.md or NOTES.md names these, and each was tried. All but the last exit 0 with no warning.
- **Equipment that's switched on halfway through one circle.** A change of 2 µT put the card 8° out
  with 1.3% scatter, or 10° out with 3.7%, which is worse than README.md's example.
- **A run of glitches that aren't spikes.** Ten copies of one reading, a little under the spike limit,
  put a swing of 540 samples 4.2° out. Single glitches cost 0.5° at most.
- **A mistake that's in every bearing.** `26.5E` for `26.5W`, with three true bearings, gives a card
  that's 53° out. The only sign is `Offset: -48.7`. Giving one wrong bearing twice also removes the
  reminder that nothing checks it.
- **A copy of a log.** The first 199 rows of samples/radar-off.csv are refused for gaps, but get a card
  along with a copy of themselves. A log that's compared with its copy gives "One card will do".
- **A last row that's cut short** is used. It did little harm here.
- **The open question in NOTES.md.** With bearings that give +4.5, `--offset 1.5` gets a card and
  `--offset 1.4` gets none. The ticket doesn't ask for that refusal, but it seems the safer choice.

These aren't written down, and need a faulty sensor or an odd log:
- A sensor that clips x and y at ±8 µT, in a level swing, got a card that's 8° out, with 7.6% scatter.
- A tilt sensor that's stuck at 0, in a breeze that leans the yacht 4°, got one that's 5° out, with 1.2%.
- A ditto mark (`"`) in a column of notes opens a quoted cell, so 539 rows were read as 270, with "0
  left out". That's valid CSV.
- A file that's cut short during the run stops it, as it should, but the message is `it's busy`.

### What else was tried, with nothing wrong
- About 1,600 generated logs had the counts of a separate calculation. They mixed column orders, units,
  decimals, quotes, line endings and rows that span lines. Those logs, and five damaged copies of each,
  gave the same report or error from a pipe, and from a file on one core or four.
- Simulated yachts with noise up to the scatter limit, iron of up to 89% of the field, or 100,000 samples
  on one heading. The cards were within 0.7° if the iron was under about half the field, on a long
  swing. The worst was 1.8°, with strong iron and heavy noise together.
- Options at and past their limits, repeated on both sides of the command, and in `--name=value` form.
- Links, named pipes, `/dev/stdin` beside `-`, standard input that's partly read, a file that grows or is
  replaced during the run, joined logs, the program's own output as a log, and a full disk.
- 30 million rows, 20,000 files, 2 KB rows and millions of two-line rows each took under a second.

## 2027-01-07, a second review, at 75bb5d7
Two bugs were found. Both withhold the card, as they should, but tell the crew to move a sensor that's
well placed. Neither gives a wrong card. The code hasn't changed, so the bug above is still there.

### Bug: a few glitches are reported as the yacht's iron, and none is named
This puts a full-scale reading in three of a good log's 540 rows:

    awk -F, -v OFS=, 'NR==100 || NR==200 {$2=4912} NR==300 {$3=4912} 1' samples/radar-off.csv |
      tmp/main card -

- **The right answer** is a refusal that names line 100, 200 or 300, as one or two such glitches get.
  Each is about 500 times the earth's horizontal field, and the other rows make a good card. NOTES.md
  says that the strongest reading's line is given if it's a spike, and keeps the refusal below for iron
  that cancels the earth's field. This yacht's is 15% of it.
- **The program** exits 1, and gives no line and no hint of a glitch:

      NO CARD: the yacht's iron cancels the earth's field on some headings.
      Move the sensor, and swing again.

- It isn't rare. With three rows of that log set to random fields within ±4912, 43 of 200 logs got this
  answer. With ten such rows, and each line deleted as the report named it, 212 of 300 ended here and
  not at a card. A single glitch was enough for a few simulated yachts with stronger iron.

### Bug: full circles that are mostly over the tilt limit are blamed on the iron too
The sample yacht turns three full circles, heeled 8° to 20°, so only about a quarter of each is within
the limit. Save this as lean.py in the project's top folder:

    from math import radians, sin
    from random import Random
    from samples.simulate import horizontal_field, tilted
    noise = Random(1)
    print("x,y,z,pitch,roll")
    for heading in range(0, 1080, 2):
        roll = 14 + 6 * sin(radians(heading))
        field = tilted(*horizontal_field(heading, False), 0, roll)
        print(*(f"{axis + noise.gauss(0, 0.12):.2f}" for axis in field), 0, f"{roll:.1f}", sep=",")

Then run `python3 lean.py | tmp/main card -`.

- **The right answer** is just to repeat 330-224, level. The compass shows every heading in this very
  log, since `--max-tilt 21` gives a card that's 15.3% off center.
- **The program** gives that arc, and then adds this, which is false, since the yacht did turn full circles:

      If the yacht did turn full circles, its iron outweighs the earth's field, so the
      compass can't show those headings. Move the sensor, and swing again.

- It did so for all 24 wind directions that were tried, and for a heel of 1° to 7° with `--max-tilt 2`.
  A comment in the code calls it only a hint, but the crew is told it as a fact.

### For the owner to decide
- **A logger that's started at a steel quay.** 600 samples on one heading, with 3 µT of the quay's
  field, and then a clean circle of 540, gave a card that's up to 4.5° out. It exits 0 with 5.3% scatter
  and no warning. README.md names a change of field in mid-swing, but not one before the swing begins.
- **Several glitches inside the spike limit.** Two to six of them cost up to 1.6°, with no warning.
  README.md names this gap.
- **Iron of about 90% of the field, with noise,** got a card that's 3.6° of compass heading out, with no
  warning. It's within NOTES.md's margin of three times the scatter.

Two small things: 10,000 logs that don't exist take 88 seconds to give "no such file" (2,000 take 4),
and `compare --help` says that `-` is "standard input or output".

### What else was tried, with nothing wrong
- 30,000 simulated swings with one to six glitches of up to 40,000 µT. No large glitch got a card. In
  4,800 more, made from samples/radar-off.csv, any line that was named was a glitch's.
- Live logs: a pipe that pauses for 400 seconds, one that gives a row every 0.6, and a named pipe whose
  writer is two minutes late all gave the same card. SIGINT, SIGTERM or SIGHUP in mid-log prints none.
- The same swing in every unit from 1e-80 to 1e28 times µT gave the same report. Rounded to whole µT,
  its card was within 0.6°. A yacht that never turned got no card, even with `--max-scatter 100`.
- 29 odd ways to write a number, in short rows and long. A run without AVX-512, under valgrind.
- Slips on the command line: `--off` for `--offset`, two logs or bearings after one option, empty values,
  a name that isn't UTF-8, and closed standard input or output.
- README.md's three examples with bearings, and the 24 given cases.
