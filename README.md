# Compass swing calibrator

`swing` fits an ellipse to the magnetic readings that a yacht logs as it motors in slow circles, and
prints a heading correction card. It says which arcs to repeat if the log has gaps, and compares
swings with equipment off and on.

    stet build -o tmp/swing

    tmp/swing card samples/radar-off.csv                   # prints a card
    tmp/swing card samples/wake.csv                        # no card: repeat 195-254
    tmp/swing card samples/wake.csv samples/repeat.csv     # the repeat fills the gap
    tmp/swing compare --off samples/radar-off.csv --on samples/radar-on.csv

The samples come from samples/simulate.py. A card begins like this:

    Compass reads  Correction  Magnetic  |  For magnetic  Steer
              000        -2.5       358  |           000    002
              015        +1.3       016  |           015    014

**Check one known bearing before you rely on it.** Circling can't show an error that's the same on
every heading, as from a sensor that's askew to the keel. The card is for a level yacht, and gives
magnetic headings, so variation still has to be applied.

## The log
A log is CSV with a header, and `-` is standard input. Other columns are ignored.

| Column | Meaning |
|-|-|
| `x`, `y`, `z` | The field ahead, to starboard and downward, in any one unit, as the compass uses it |
| `pitch` | Degrees, positive with the bow up |
| `roll` | Degrees, positive with the starboard side down |

| Option | Default | Meaning |
|-|-|-|
| `--max-tilt DEGREES` | 10 | A sample is left out if √(pitch² + roll²) is more than this |
| `--min-samples N` | 10 | The samples that each of the 24 directions of 15° needs |
| `--max-scatter PERCENT` | 10 | How far readings may typically stray from the ellipse, against its radius |

The exit code is 0 for a card or a comparison, 1 if it's withheld, 2 for a bad option or log, and 3
if the output was lost.

## How it works
Each reading is rotated level. SIMD loops then count the samples in each direction
(src/directions.stet) and sum their coordinate powers (src/powers.stet), and the ellipse is fitted to
those sums. Ten million samples took about 1.5 seconds, mostly to parse, and under 2 MB of memory.

## What's proved
- The SIMD direction counts equal the plain version's, and count just the samples that have a field
  and are within the tilt limit. Reading the log, leveling, working out the tilt, and where the plain
  version puts each direction's edges are only tested.
- No card or comparison is issued if a direction has too few samples, or if the fitted curve isn't an
  ellipse. That a good swing does get a card is only tested.
- A heading is always from 0 through 359, and its three figures spell that number. That the reports
  print no heading any other way is only tested.
- The arcs to repeat hold every direction that has too few samples, and no other. Printing their ends
  is only tested.

## What's only tested
- The SIMD sums match a plain loop's, and leave out tilted samples.
- The fit, the corrections, the courses to steer and the comparison are right for simulated yachts
  whose iron is known. No real yacht's log has been tried.
- The built program's counts and card agree with a separate calculation in test/swing.py, on five
  million samples.
