# Notes

## Open questions
- **What does the logger write?** SPEC.md names no format. The program reads CSV with three magnetic
  axes, pitch and roll, as README.md describes.
- **What are the limits?** SPEC.md gives no numbers. A direction is 15° wide, and by default it needs
  10 samples that are tilted by no more than 10°.
- **Is the sensor lined up with the keel?** An ellipse can't show an error that's the same on every
  heading, and SPEC.md gives no reference bearing. The card leaves that error out, and says so.

## Rules that always hold
1. The direction counts are exactly those of a plain count, made one sample at a time.
2. A sample that's over the tilt limit is never counted, and never moves the fit.
3. We get no card if any direction lacks coverage.
4. We get no card if the fit isn't an ellipse.
5. Every printed heading is from 0 through 359.
6. We're told to repeat every direction that lacks coverage, and no other.
7. Steering by the card puts the yacht on the magnetic heading that we wanted.
