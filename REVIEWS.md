# Reviews

## 2027-01-07, at 3452874
One bug was found.

### Bug: a heel that changes with the heading bends the card, with no warning
A yacht that circles in a breeze leans to starboard with the wind on one side, and to port with it on
the other. This one leans up to 8°, which is within the tilt limit. Its iron adds 1.3, -0.7 and 10 µT
to x, y and z, and there's no noise. Save this as heel.py in the project's top folder:

    import sys
    from math import cos, radians, sin
    from samples.simulate import NORTH, tilted
    print("x,y,z,pitch,roll")
    for n in range(540):
        heading = radians(2 * n + 1)
        roll = float(sys.argv[1]) * sin(heading)
        x, y, z = tilted(NORTH * cos(heading), -NORTH * sin(heading), 0, roll)
        print(f"{x + 1.3:.2f},{y - 0.7:.2f},{z + 10:.2f},0,{roll:.1f}")

Then run `python3 heel.py 8 | tmp/main card -`.

- **The right answer** is the level yacht's card, or else a warning or a refusal. At 315 that card has
  a correction of -8.5 and Steer 323, as `heel.py 0` gives and the iron's own figures confirm.
  README.md says that the card is for a level yacht, and rule 7 says that steering by it gives the
  wanted heading, apart from README.md's limits. Those only name a steady heel, which gets a warning.
- **The program** exits 0 with `0.1% scatter` and no warning. At 315 it has -4.0 and Steer 319, so the
  correction is 4.5° out. With a lean of 5°, it's 2.9° out.
- README.md's checks can both miss it. Bearings that are taken level on 000, 090 and 180 agree
  (`--bearing 3.7=0M --bearing 82.8=90M --bearing 175.2=180M`), though two on 045 and 135 don't. A
  second swing in the same breeze (`heel.py 7.8`) compares as "One card will do for both".

### For the owner to decide
README.md or NOTES.md names these, and each was tried. All but the last exit 0 with no warning.
- **Equipment that's switched on halfway through one circle.** A change of 2 µT put the card 8° out
  with 1.3% scatter, or 10° out with 3.7%, which is worse than README.md's example.
- **A run of glitches that aren't spikes.** Ten copies of one reading, a little under the spike limit,
  put a swing of 540 samples 4.2° out. Single glitches cost 0.5° at most.
- **A mistake that's in every bearing.** `26.5E` for `26.5W`, with three true bearings, gives a card
  that's 53° out. The only sign is `Offset: -48.7`. Giving one wrong bearing twice also removes the
  reminder that nothing checks it.
- **A copy of a log.** The first 199 rows of samples/radar-off.csv are refused for gaps, but get a card
  along with a copy of themselves. A log that's compared with its copy gives "One card will do".
- **A last row that's cut short** is used. It did little harm here.
- **The open question in NOTES.md.** With bearings that give +4.5, `--offset 1.5` gets a card and
  `--offset 1.4` gets none. The ticket doesn't ask for that refusal, but it seems the safer choice.

These aren't written down, and need a faulty sensor or an odd log:
- A sensor that clips x and y at ±8 µT, in a level swing, got a card that's 8° out, with 7.6% scatter.
- A tilt sensor that's stuck at 0, in a breeze that leans the yacht 4°, got one that's 5° out, with 1.2%.
- A ditto mark (`"`) in a column of notes opens a quoted cell, so 539 rows were read as 270, with "0
  left out". That's valid CSV.
- A file that's cut short during the run stops it, as it should, but the message is `it's busy`.

### What else was tried, with nothing wrong
- About 1,600 generated logs had the counts of a separate calculation. They mixed column orders, units,
  decimals, quotes, line endings and rows that span lines. Those logs, and five damaged copies of each,
  gave the same report or error from a pipe, and from a file on one core or four.
- Simulated yachts with noise up to the scatter limit, iron of up to 89% of the field, or 100,000 samples
  on one heading. The cards were within 0.7° if the iron was under about half the field, on a long
  swing. The worst was 1.8°, with strong iron and heavy noise together.
- Options at and past their limits, repeated on both sides of the command, and in `--name=value` form.
- Links, named pipes, `/dev/stdin` beside `-`, standard input that's partly read, a file that grows or is
  replaced during the run, joined logs, the program's own output as a log, and a full disk.
- 30 million rows, 20,000 files, 2 KB rows and millions of two-line rows each took under a second.
