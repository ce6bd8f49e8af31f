# Notes

## Open questions
None.

## Rules that always hold
1. The direction counts are exactly those of a plain count, made one sample at a time.
2. A sample that's over the tilt limit is never counted, and never moves the fit.
3. We get no card if any direction lacks coverage.
4. We get no card if the fit isn't an ellipse.
5. Every printed heading is from 0 through 359.
6. We're told to repeat every direction that lacks coverage, and no other.
7. Steering by the card, or by the table of true headings, puts the yacht on the heading that we
   wanted, apart from the limits that README.md gives.
8. The report, with its named line and its warning, is the same from a file or a pipe, and on any
   number of cores.
9. Each row of a log is counted exactly once, as used or as left out.
10. We get no card if any direction's strongest reading is a spike.
11. A sample that's over the tilt limit is never named as a glitch, and never moves the mean pitch
    or roll.
12. We get no card unless it agrees with every bearing that we gave, to within `--max-spread`.
13. An offset turns every correction by the same amount, whatever order the bearings come in.
14. A card that's printed with `--offset` has the same figures, whichever bearings we list.
15. A warning never changes a card's figures or the exit code.
16. A sample that's over the tilt limit never causes, changes or removes a warning.
17. We're never told to move the sensor without first being given a reading to check or arcs to
    repeat.

## Other rules
- Directions and arcs are in the compass's uncorrected headings, which is what the helm can steer by.
  A sample on an edge belongs to the direction that starts there.
- A sample that's exactly at the tilt limit is used, which allows about 1e-13° for rounding. One with
  no horizontal field is left out.
- Each direction has the same weight in the fit, however long the yacht stayed on it.
- A curve that's over 19.95 times as long as it's wide doesn't count as an ellipse.
- There's no card if the scatter is over `--max-scatter`. The refusal gives both figures with the
  fewest decimals that tell them apart, from one up to six, or six if none do.
- A spike is a reading that's outside the ellipse by over five times `--max-scatter`. Each direction's
  strongest used reading is tested, or the earliest in a tie. No reading is dropped as a glitch
  without the crew's say.
- If the whole swing's strongest reading is a spike, the report gives its line. If the scatter is
  over its limit too, the report says both.
- Any other spike is only reported if the swing would otherwise get a card. The report names just the
  one that's furthest outside, or the lowest direction's in a tie.
- There's no card if the iron cancels the earth's field on some heading, or leaves less of it than
  three times the scatter. Glitches can look the same, so the report gives the strongest used
  reading's line, and only then says that the iron may be the cause.
- A swing with a card has a warning if its mean pitch or roll is over 2.0° in size, even in a
  comparison that's withheld. Each direction's used samples are averaged, and then the 24 directions,
  and that's rounded to a tenth. Angles count to 1e-12°, and a mean that's halfway rounds upward.
  Each direction's mean is cut toward zero at 1e-12°, so thirds that add up to halfway can miss it.
- Such a swing also has a warning for pitch, and then one for roll, if that changes with the heading.
  Each of the 24 runs of six neighboring directions has a mean, which is averaged and rounded as
  above. The warning gives the lowest and the highest, if they're over 4.0° apart. These lines follow
  the one about the mean, and come before `Offset:`.
- If a swing has gaps, the report gives those, and leaves any fault in the fit until they're filled.
  If the readings so far fit iron that cancels the earth's field, it adds that the iron may be the
  cause, but only if a slow, level circle still leaves the gaps.
- A comparison needs a card for both swings. It says that one card will do if none of the card's 24
  corrections, as printed, changes by more than 1.0°.
- A bearing gives its known magnetic heading, minus the ellipse's for that very reading, to a tenth.
  The spread is the shortest arc that holds what they all give. The offset is their mean along it,
  to a tenth, with halfway going clockwise. Both what they give and the offset are from -179.9 to
  +180.0, so `--offset -180` is printed as +180.0.
- Bearings that disagree are only reported for a swing that would otherwise get a card. Like any
  refusal, that has no `Ellipse:` line or warning.
- With `--offset`, bearings are listed and checked, and their mean isn't used. If they agree with each
  other, but one is over `--max-spread` from the offset the short way around, that swing has no card,
  and so no comparison. The refusal gives the furthest one's distance.
- Steer comes from the ellipse, for the wanted heading minus the offset and any variation. True is
  the compass heading plus its printed correction and the variation, rounded once.
- True and its Steer round clockwise from halfway, and so does the card's Steer if an offset turns it.
  A course that's within 1e-9° of halfway counts as halfway.
- In a comparison, the `Offset:` line is shown if the swing with the equipment off has a card, even if
  the other has none. There's no reminder about a single bearing.
- A number in `--bearing`, `--variation`, `--max-spread` or `--offset` is digits, and then perhaps a
  point and one digit, so `.5`, `5.` and `4.10` are refused. Only `--offset` takes a sign.
- Only `--bearing`, `--off` and `--on` can be repeated. Any other option that's given twice, even with
  the same value, exits 2 before any log is read, and is named.
- A bad row stops the run, and the message gives its line. A field has to be within ±1e30, pitch
  within ±90 and roll within ±180. Empty lines are skipped, but a line of spaces is a bad row.
  Column names ignore case. Even a column that's ignored has to be valid CSV, in UTF-8.
- A row of over 1 MiB is a bad row, and the rest of its line isn't read.
- A file that grows is read up to the size that it had when it was opened. One that's cut short
  before it has all been read stops the run with exit code 2 and no report. The message names it, and
  says "the log was cut short while it was being read". That isn't noticed in standard input that's
  already partly read, or is open for writing too, since those are read like a pipe.
- The same file can't be given twice in one command, even as `-` with `< FILE`. A copy of it, or a
  pipe from it, isn't noticed.
