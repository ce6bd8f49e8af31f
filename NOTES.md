# Notes

## Open questions
None.

## Rules that always hold
1. Each row of a log is counted exactly once, as used or as left out. The direction counts are
   exactly those of a plain count, made one sample at a time.
2. A sample that's over the tilt limit only adds to the number left out. It's never counted in a
   direction or named as a glitch. It never moves the fit or the mean pitch or roll, and never causes,
   changes or removes a warning.
3. We get no card if any direction lacks coverage, if the fit isn't an ellipse, or if any direction's
   strongest reading is a spike.
4. We're told to repeat every direction that lacks coverage, and no other.
5. Every printed heading is from 0 through 359.
6. Steering by the card, or by the table of true headings, puts the yacht on the heading that we
   wanted, apart from the limits that README.md gives.
7. The report, with its named line and its warnings, is the same from a file or a pipe, and on any
   number of cores.
8. We get no card unless it agrees with every bearing that we gave, to within `--max-spread`.
9. An offset turns every correction by the same amount. The order of the bearings never changes a
   card's figures, and with `--offset`, nor does the choice of bearings.
10. A warning never changes a card's figures or the exit code.
11. We're never told to move the sensor without first being given a reading to check or arcs to
    repeat.

## Other rules
These are the ones that neither SPEC.md nor README.md gives.

### Samples and the fit
- Directions and arcs are in the compass's uncorrected headings, which is what the helm can steer by.
  A sample on an edge belongs to the direction that starts there.
- The tilt limit allows about 1e-13° for rounding. A sample with no horizontal field is left out.
- Each direction has the same weight in the fit, however long the yacht stayed on it.
- A curve that's over 19.95 times as long as it's wide doesn't count as an ellipse.

### Refusals
- If a swing has gaps, the report gives those, and leaves any fault in the fit until they're filled.
  If the readings so far fit iron that cancels the earth's field, it adds that the iron may be the
  cause, but only if a slow, level circle still leaves the gaps.
- A refusal for scatter gives it and `--max-scatter` with the fewest decimals that tell them apart,
  from one up to six, or six if none do.
- A spike is a reading that's outside the ellipse by over five times `--max-scatter`. Of a direction's
  equally strong readings, the earliest is tested. No reading is dropped as a glitch without the
  crew's say.
- There's no card if the iron cancels the earth's field on some heading, or leaves less of it than
  three times the scatter.
- The report gives the line of the whole swing's strongest used reading if that's a spike, if the fit
  isn't an ellipse, if the scatter is over its limit, or if the field seems too weak. For a spike with
  too much scatter, it says both.
- Any other spike is only reported if the swing would otherwise get a card. The report names just the
  one that's furthest outside, or the lowest direction's in a tie.
- Bearings that disagree are only reported for a swing that would otherwise get a card. If they
  disagree with each other, that's reported first. Otherwise, a refusal for `--offset` gives the
  furthest bearing's distance from it, the short way around.
- A swing that's refused has no `Ellipse:` line or warning. One with a card has them even in a
  comparison that's withheld.

### Warnings
- For a mean pitch or roll, each direction's used samples are averaged, and then the 24 directions or
  the run of six. That's rounded to a tenth before it's judged, with halfway going upward. Angles count
  to 1e-12°, and each direction's mean is cut toward zero there, so thirds that add up to halfway can
  miss it.
- The warning about the mean comes first, then pitch's, then roll's, and then `Offset:`.

### Bearings and headings
- A bearing gives its known magnetic heading, minus the ellipse's for that very reading, to a tenth.
  The spread is the shortest arc that holds what they all give. Both what they give and the offset
  are from -179.9 to +180.0, so `--offset -180` is printed as +180.0.
- Steer comes from the ellipse, for the wanted heading minus the offset and any variation. True
  starts from the printed correction, and is rounded once.
- The true table's Steer rounds clockwise from halfway, and so does the card's if an offset turns it.
  A course that's within 1e-9° of halfway counts as halfway.
- A comparison judges the changes in the corrections as they're printed. It shows the `Offset:` line
  if the swing with the equipment off has a card, even if the other has none. It has no reminder about
  a single bearing.

### Options and logs
- A number in `--bearing`, `--variation`, `--max-spread` or `--offset` is digits, and then perhaps a
  point and one digit, so `.5`, `5.` and `4.10` are refused. Only `--offset` takes a sign.
- An option that can't be repeated is refused even if it has the same value twice. It's named, and no
  log is read.
- A bad row stops the run, and the message gives its line. A field has to be within ±1e30, pitch
  within ±90 and roll within ±180. Empty lines are skipped, but a line of spaces is a bad row.
  Column names ignore case. Even a column that's ignored has to be valid CSV, in UTF-8.
- A row of over 1 MiB is a bad row, and the rest of its line isn't read.
- A file that grows is read up to the size that it had when it was opened. One that's cut short
  before it has all been read stops the run with exit code 2 and no report. The message names it, and
  says "the log was cut short while it was being read". That isn't noticed in standard input that's
  already partly read, or is open for writing too, since those are read like a pipe.
- The same file can't be given twice in one command, even as `-` with `< FILE`. That's checked before
  any log is read. A pipe from the file isn't noticed, and a missing log is only reported in its turn.
