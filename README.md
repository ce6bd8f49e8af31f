# Compass swing calibrator

A yacht's iron distorts what its electronic compass reads. To measure that, the crew *swings* the
compass: they motor in slow circles while logging the magnetic field and the yacht's tilt. The command
`swing` fits an ellipse to that log, and prints a card with the correction for each heading.

It also says which arcs to repeat if the log has gaps, and compares swings with equipment off and on.
It can align the card to known bearings, and give true headings.

## Making a card
Run these two commands in this folder. The log is a simulated yacht's, from samples/simulate.py.

    stet build -o tmp/swing
    tmp/swing card samples/radar-off.csv

The second one prints this:

    Samples: 540 used, 0 left out (tilted over 10 degrees, or no field)

    Samples by compass heading (each arc needs 10):
      000-014  25    090-104  20    180-194  21    270-284  18
      015-029  29    105-119  23    195-209  20    285-299  23
      030-044  24    120-134  22    210-224  18    300-314  21
      045-059  23    135-149  22    225-239  18    315-329  25
      060-074  23    150-164  26    240-254  16    330-344  29
      075-089  22    165-179  22    255-269  19    345-359  31

    Ellipse: 15.3% off center, 14.3% out of round, 1.3% scatter

    CORRECTION CARD
    Compass reads  Correction  Magnetic  |  For magnetic  Steer
              000        -2.5       358  |           000    002
              015        +1.3       016  |           015    014
              030        +4.1       034  |           030    026
              045        +5.7       051  |           045    040
              060        +6.3       066  |           060    054
              075        +6.1       081  |           075    069
              090        +5.6       096  |           090    084
              105        +5.1       110  |           105    100
              120        +4.9       125  |           120    115
              135        +5.2       140  |           135    130
              150        +5.7       156  |           150    144
              165        +6.3       171  |           165    159
              180        +6.3       186  |           180    174
              195        +5.4       200  |           195    189
              210        +3.5       214  |           210    206
              225        +0.8       226  |           225    224
              240        -2.5       238  |           240    243
              255        -5.9       249  |           255    262
              270        -9.0       261  |           270    281
              285       -11.4       274  |           285    297
              300       -12.5       288  |           300    312
              315       -12.1       303  |           315    326
              330       -10.1       320  |           330    338
              345        -6.6       338  |           345    350

    Magnetic = compass + correction, so + is easterly deviation and - is westerly.
    Circling can't show a sensor that's askew to the keel. Check one known bearing.

The report first counts the samples in each of 24 directions, and then describes the ellipse. The left
side of the card says what a reading means, so a compass that reads 045 has the yacht on 051 magnetic.
The right side says what to steer, so for 045 magnetic, steer 040 by the compass.

**Take bearings before you rely on the card.** Circling can't show an error that's the same on every
heading, as from a sensor that's askew to the keel. The card is for a level yacht, and gives magnetic
headings.

## The log
A log is a CSV file whose header names these five columns. Any other columns are ignored. Give `-` in
place of a file to read standard input.

| Column | Meaning |
|-|-|
| `x`, `y`, `z` | The field ahead, to starboard and downward, in any one unit, as the compass uses it |
| `pitch` | Degrees, positive with the bow up |
| `roll` | Degrees, positive with the starboard side down |

## When there's no card
There's no card if a direction has too few samples, if the readings don't lie on an ellipse, or if
they scatter around it by more than `--max-scatter`. Nor is there one if a reading is far outside the
ellipse, which is called a spike, or if the field seems too weak on some heading. The report then says
why, and what to do. In this log, a wake rolled the yacht over the tilt limit on some headings:

    tmp/swing card samples/wake.csv

Its report ends like this:

    NO CARD: some directions have too few samples.
    Repeat these arcs, slowly and level, by the compass as it reads now:
      195-254
    Then give the new log along with the old.

The logs that you give together count as one swing, so this gets a card:

    tmp/swing card samples/wake.csv samples/repeat.csv

## Comparing equipment off and on
Log one swing with the equipment off, and another with it on:

    tmp/swing compare --off samples/radar-off.csv --on samples/radar-on.csv

If both swings earn a card, the report gives both corrections for each heading, and the change between
them. It says that one card will do if none of the 24 changes is over 1.0°.

## Options and exit codes
| Option | Default | Meaning |
|-|-|-|
| `--max-tilt DEGREES` | 10 | A sample is left out if √(pitch² + roll²) is more than this |
| `--min-samples N` | 10 | The samples that each of the 24 directions of 15° needs |
| `--max-scatter PERCENT` | 10 | How far readings may typically stray from the ellipse, against its radius |
| `--bearing 047=052M` | | The compass read 047 on 052 magnetic, or true with T. Both are from 0 to 360. It can be repeated |
| `--max-spread DEGREES` | 3 | How far the bearings may disagree, with each other or with `--offset`, from 0 to 45 |
| `--offset DEGREES` | | An offset that was found earlier, from -180 to +180. It's used in place of the bearings' mean |
| `--variation 26.5W` | | From 0 to 180, then E or W |

The last four options take one decimal at most, and letters in either case. Only `--bearing`, `--off`
and `--on` can be repeated.

The exit code is 0 for a card or a comparison, 1 if it's withheld, 2 for a bad option or log, and 3
if the output was lost.

## Warnings about tilt
A steady heel bends the card without any scatter, if there's iron above or below the sensor. So if the
mean pitch or roll is over 2.0°, the report says so. The card and the exit code don't change, since
the sensor may just be mounted at that tilt.

    Warning: mean pitch 0.0, mean roll +8.0. The card is only for that tilt.

A breeze bends it too, by leaning the yacht to starboard on one side of the circle and to port on the
other, though the mean is then level. So the report also takes the mean roll of each run of six
neighboring directions. If the lowest and the highest of those 24 are over 4.0° apart, it gives both.
Pitch has the same rule, and its own line. The card and the exit code still don't change, so swing
again in calmer air if you can.

    Warning: roll changes with the heading, from -7.2 to +7.2. That can bend the card.

## Taking bearings
1. Log a swing. Keep the equipment as it was for that swing, or off for a comparison.
2. Hold the yacht level and steady, with the bow on a known bearing, such as a charted transit or a
   pair of leading marks.
3. Note what the compass reads, with no correction applied. Write that, `=`, the known bearing, and M
   if it's magnetic or T if it's true, as from a chart. A true one needs `--variation`.
4. Do that on two or three headings that are well apart, so that they check each other.

Then give them with the log:

    tmp/swing card samples/radar-off.csv --variation 26.5W \
      --bearing 042=052M --bearing 160=143.5T --bearing 299=291M

Each bearing gives an offset, and their mean is added to every correction:

    Offset: +4.3, from bearings that give +4.5, +3.9, +4.5

If they spread over more than `--max-spread`, there's no card. While the sensor stays as it's
mounted, `--offset 4.3` does in place of the bearings, as for a card with the equipment on. In a
comparison, the offset comes from the swing with the equipment off, and is added to both columns.

To list later bearings without moving a card that's already in use, give its offset too:

    tmp/swing card samples/radar-off.csv --offset 4.3 \
      --bearing 042=052M --bearing 299=291M --bearing 090=100.4M

The figures are those that `--offset` gives alone:

    Offset: +4.3, as given, with bearings that give +4.5, +4.5, +4.8

The bearings still have to agree with each other, and each has to be within `--max-spread` of the
offset. If one isn't, there's no card, since the offset may be mistyped or the sensor may have moved:

    NO CARD: a bearing disagrees with the offset of -4.3 by 9.1 degrees, and the limit is 3.0.
    The bearings give +4.5, +4.5, +4.8. Check them and --offset, or leave it out for a new card.

## True headings
Variation changes along a passage, so it stays out of the card. With `--variation`, `card` ends with a
second table. Print it again when the variation changes.

    TRUE HEADINGS (only where the variation is 26.5W)
    Compass reads  True  |  For true  Steer
              000   335  |       000    020

True is magnetic plus easterly variation, or minus westerly. A true bearing needs the variation where
it was taken, so use `--offset` for a table that's for somewhere else.

## Limits
- **One circle will do, but a change of field in mid-swing can go unnoticed.** If equipment is
  switched on halfway around, the scatter can be just 3%, and the card 8° out, or 4% and 10°. So log
  two swings, and compare them with `compare --off FIRST --on SECOND`.
- **A lean that's too small for a warning can still cost over 1°.**
- **The program can't tell glitches, or a short arc, from strong iron.** So check the reading that it
  names, or turn a slow, level circle, before you move the sensor.
- **Some faults can put the card several degrees out, with no warning:** readings that were logged
  beside a steel quay before the swing, a sensor that clips, or a tilt sensor that's stuck. So can
  iron that cancels about 90% of the earth's field, if the readings are noisy.
- **Only each direction's strongest reading is tested as a spike.** A glitch that's inside the
  ellipse, or isn't its direction's strongest, shows only as scatter. Ten copies of one that's just
  under the spike limit put a swing of 540 samples 4° out.
- **Without `--offset`, bearings only check each other.** A mistake that's in them all, such as the wrong
  variation, goes into the offset. Two on the same heading say nothing of the others, but bring no
  reminder.
- **A copy of a log isn't refused.** It doubles the coverage, as does a new log that repeats the old
  one's rows. A copy compared with its original gives "One card will do".
- **A last row with no line ending is used,** even though it may have been cut short. A roll of -35
  can then be read as -3.
- **A ditto mark (`"`) in a column of notes opens a quoted cell.** The lines up to the next one are
  then part of that row, and aren't counted as left out.
- **A run may need about 40 open files,** with many logs and eight cores. `ulimit -n` has to allow that.

## How it works
Each reading is rotated level and given a direction. SIMD loops then count the samples in each
direction (src/directions.stet), find its strongest (src/peaks.stet) and sum their coordinate powers
(src/powers.stet). The ellipse is fitted to those sums. Then src/cards.stet judges the swing and works
out the card, src/alignments.stet applies any offset, and src/reports.stet words the result.

Most of the work is reading the log, so that has a fast path:

| In src/ | Does |
|-|-|
| sources.stet, pieces.stet | Cut long files into pieces for up to 8 cores, and add the results in order |
| scanners.stet, shapes.stet | Find the lines, and decode a whole row at once by its pattern of digits |
| decimals.stet | Levels the decoded rows, eight at a time, and totals their pitch and roll |
| logs.stet, layouts.stet | Read the header and any other row, and word the errors |

The fast path takes ASCII rows of under 64 bytes. x, y and z may have five digits before the point
and three after, or up to seven after if the first row does, with eight in all. Pitch and roll may
have two decimals. Any other valid row gives the same answers, at about a twentieth of the speed.
A pipe is read on one core. So is the rest of a file after a row that spans lines, and it may be
after a line of over 1 KB.

On four cores with AVX-512, 30 million rows (1 GB, already in the system's cache) took about 0.13
seconds and 5 MB of memory, as one file or as 84. With only AVX2 they took 0.2 seconds, on one
core 0.42, and from a pipe 0.55. Set `STET_CORES=1` to use one core.

## What's proved
The compiler proves each rule in this section for every input. The claims are beside the code, with
their plain definitions, and the lemmas are mostly in src/proofs/.

The proofs cover counting the samples, deciding whether there's a card, and applying an offset. **They
don't show that a card's figures are right.** They start from numbers that have been read and leveled,
take the ellipse and its measurements as given, and stop before the report is printed. "What's only
tested" lists the jobs that they leave out.

**Counts**
- A swing's direction counts equal a plain count of its samples that are within `--max-tilt` and have
  a field (the claims on `Swing`). That holds on the fast path too, whose usable samples are the plain
  version's in every bit.
- A sample's tilt is √(pitch² + roll²), apart from rounding. If the angles and the limit have up to
  three decimals, rounding never moves it across the limit, even in a tie.
- The plain count has its own slopes for the directions' edges, and the build compares them with the
  tangents of 15° to 75°.

**The fit's sums**
- Each direction's SIMD sums are a plain loop's over its usable samples, in every bit.
- Whatever a sample over the tilt limit reads, the fit gets the same numbers. Deleting its row can
  still change the rounding, since that changes the order of the additions.

**Spikes**
- Each direction's strongest usable sample is found, or the earliest in a tie. No card is issued if
  any of those is a spike.
- A sample that a refusal names as a glitch is within the tilt limit.

**Warnings about pitch and roll**
- A mean is the average of the directions' own means, over all 24 or a run of six, to the nearest tenth.
  Each angle, and each direction's mean, counts to 1e-12°. Only usable samples count, so adding or
  removing tilted ones never changes any mean.
- A warning about the mean is called for just if either mean of all 24 is over 2.0° in size. One about
  a change with the heading is called for just if two runs' means are over 4.0° apart.
- Whether there's a card doesn't depend on any warning.
- The `card` command gives no warning for a swing with no card.

**Rows.** Each stage of reading adds one sample for each row, if the file doesn't change meanwhile.
- The fast path makes one sample of each line that it takes, unless the line is blank.
- When cores share a file, the swing gains one sample for each row up to the place where they stop,
  in whatever order their pieces arrive.
- If the rest of the log is ASCII with no quotes or stray carriage returns, then from that place, or
  from the end of a pipe's header, the swing gains one for each row that's left, or the run fails.

**Memory**
- A log's reader is never asked for more than 2 MiB at once, however long a line is.

**Cards**
- No card or comparison is issued if a direction has too few samples, or if the fitted curve isn't an
  ellipse.
- Otherwise, a card is issued just if the swing meets the limits in NOTES.md on scatter, spikes and the
  weakest field, with the options that were given, and any bearings agree. A comparison is issued
  just if both swings meet them, and the bearings agree for the one with the equipment off.
- A report is given the swings that were read for it, so `--off` and `--on` are never mixed up on the
  way there.
- One card is judged to do for both just if none of the 24 changes is over 1.0° in size.
- A heading is always from 0 through 359, and its three figures spell that number.
- The arcs to repeat hold every direction that has too few samples, and no other, and an arc's two
  ends enclose just its directions.

**Bearings and offsets**
- Bearings agree just if the offsets that they give fit in an arc of `--max-spread`, and each is within
  `--max-spread` of any `--offset`. None is left out, and a true one has the variation taken off in the
  right direction.
- Without `--offset`, the offset is their mean along the shortest such arc, to a tenth, with halfway
  going clockwise. Neither it nor the spread depends on their order.
- With `--offset`, both tables and both columns of a comparison are given the swing's own ellipse and
  that offset, whatever the bearings are.
- On a card that's issued, the ellipse's heading for each bearing's reading, plus the offset, is within
  `--max-spread` of the known one.
- An offset turns every correction by just that amount.
- A comparison's two cards have the same offset, and it moves none of the changes.
- True is the compass heading plus its correction and the variation, to the nearest degree, with
  halfway going clockwise.

## What's checked as it runs
The program stops if a batch, or the swing that comes back from the cores, has another tilt limit
than its swing, or if the CSV reader is partway through a row after the header. The proofs rely on
those checks. It also stops if a swing that's too scattered, or whose field seems too weak, has no
strongest reading to name.

## What's only tested
Nothing in this section is proved. The tests are in the .tests files beside the code, in src/commands/
for whole commands, and in test/ for the built program. `stet test --scripts` runs them all.

**Reading the options and the logs**
- Numbers are read correctly from the options and from a log's rows. The fast path places a decimal
  point as a division would, and test/decimals.stet tries every number that it can decode.
- The formula that levels a reading is right, and the plain count gets each quadrant right.
- The stages of reading join up, so that each row is added once (`Jobs`, `Worker.run`, `pieces.read`,
  `Queue`, `Parser.read` and `read_swing`). That holds for a log with quotes, stray carriage returns
  or text that isn't ASCII too.
- Each sample has its own row's numbers, the header's end is found, and a valid log is read without
  failing.
- The counts, sums, angles, strongest samples, line numbers and error messages are exactly those of a
  reader that takes one line at a time (src/plain.tests), on the samples and on generated and damaged
  logs. That's so however a log is cut into pieces, at whichever row the parser takes over, and in
  whatever order the cores finish. If a read fails, they're still the same, or the run fails.
- A file can't be given twice, and only `--bearing`, `--off` and `--on` can be repeated.
- A file that's cut short while it's being read stops the run, and the message says so.

**The ellipse and the card's figures**
- The fitted ellipse is right, and so is all that's measured from it: the scatter, how far out a
  reading is, the weakest field, the magnetic heading for a compass reading, and Steer in both tables.
- The fit, the corrections, the courses to steer and the comparison are right for simulated yachts
  whose iron is known, with any offset and variation. No real yacht's log has been tried.
- A covered swing gets a card for any ellipse within the limits, however long and far off center. That's
  tried up to 19.94 times as long as wide, with the iron canceling up to 99.99% of the field.
- An offset turns Steer to match the corrections, and a warning never changes a card's figures.
- A comparison's change is the correction with the equipment on, minus the one with it off.
- The true table adds an easterly variation, and takes off a westerly one.

**The report**
- Each figure and warning is printed in its place, each refusal and the help have the right words, and
  the exit code is right. No heading is printed except by the function that's proved.
- A card carries the warnings that are called for, with the right figures, and pitch and roll aren't
  swapped. The `compare` command gives no warning for a swing with no card.
- The right sample is named as a glitch, with its own file and line.
- Advice to move the sensor always follows a reading to check or arcs to repeat. With up to six large
  glitches in a good swing, deleting each reading that's named leads to a card.

**The built program**
- Its counts and card agree with a separate calculation in test/swing.py, on five million samples. Its
  report is the same from a pipe or a file, and on 1, 3 or 8 cores, with a glitch or a warning too.
  Both tables agree with that calculation for a sensor that's askew or faces aft.
- Apart from the reader's buffer, its memory has only been measured, and didn't grow with the log.
