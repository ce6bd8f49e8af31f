# Notes

## Open questions
- **What does the logger write?** SPEC.md names no format. The program reads CSV with three magnetic
  axes, pitch and roll, as README.md describes.
- **What are the limits?** SPEC.md gives no numbers. A direction is 15° wide, and by default it needs
  10 samples that are tilted by no more than 10°.
- **Is the sensor lined up with the keel?** An ellipse can't show an error that's the same on every
  heading, and SPEC.md gives no reference bearing. The card leaves that error out, and says so.
- **Should a copy of a log be refused?** It isn't. Two copies double the coverage, and so does a new
  log that repeats the old one's rows. A copy compared with its original gives "One card will do".
  Refusing exact copies would mean comparing the files, and overlaps would need a time column.
- **Should every reading be tested as a spike?** Only the strongest is. With iron that shifts the
  field by half, one glitch on the weak side, at twice the ellipse's radius, got a card that was 2.9°
  out. Keeping each direction's strongest reading would catch it, at some cost in speed.
- **Should a swing need two circles, or less scatter?** One circle will do. If a magnet of 15% of the
  field is switched on halfway around, the scatter can be just 3%, and the card 8° out.
- **Should a steady heel be refused?** Leveling takes the iron's vertical field for the earth's. With
  3 µT of it, a swing at a steady 8° gave a card that was 2.5° out for a level yacht, with no scatter.
  A lower `--max-tilt` limits that, or the report could give the mean tilt.
- **Should a last row with no line ending be used?** It is, as CSV allows. So if a logger is cut off
  in the row's last number, a roll of -35 can be read as -3.

## Rules that always hold
1. The direction counts are exactly those of a plain count, made one sample at a time.
2. A sample that's over the tilt limit is never counted, and never moves the fit.
3. We get no card if any direction lacks coverage.
4. We get no card if the fit isn't an ellipse.
5. Every printed heading is from 0 through 359.
6. We're told to repeat every direction that lacks coverage, and no other.
7. Steering by the card puts the yacht on the magnetic heading that we wanted, apart from the errors
   in the open questions.
8. The report is the same from a file or a pipe, and on any number of cores.
9. Each row of a log is counted exactly once, as used or as left out.

## Other rules
- Directions and arcs are in the compass's uncorrected headings, which is what the helm can steer by.
  A sample on an edge belongs to the direction that starts there.
- A sample that's exactly at the tilt limit is used, which allows about 1e-13° for rounding. One with
  no horizontal field is left out.
- Each direction has the same weight in the fit, however long the yacht stayed on it.
- A curve that's over 19.95 times as long as it's wide doesn't count as an ellipse.
- There's no card if the scatter is over `--max-scatter`.
- There's no card if the strongest reading is outside the ellipse by over five times `--max-scatter`.
  The report gives its line. No reading is dropped as a glitch without the crew's say. If the
  scatter is over its limit too, the report says both.
- There's no card if the iron cancels the earth's field on some heading, or leaves less of it than
  three times the scatter.
- If a swing has gaps, the report gives those, and leaves any fault in the fit until they're filled.
- A comparison needs a card for both swings. It says that one card will do if none of the card's 24
  corrections, as printed, changes by more than 1.0°.
- A bad row stops the run, and the message gives its line. A field has to be within ±1e30, pitch
  within ±90 and roll within ±180. Empty lines are skipped, but a line of spaces is a bad row.
  Column names ignore case. Even a column that's ignored has to be valid CSV, in UTF-8.
- A row of over 1 MiB is a bad row, and the rest of its line isn't read.
- A file that grows is read up to the size that it had when it was opened. One that's cut short
  before it has all been read stops the run.
- The same file can't be given twice in one command, even as `-` with `< FILE`. A copy of it, or a
  pipe from it, isn't noticed.
