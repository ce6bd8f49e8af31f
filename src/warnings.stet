// Warns of a tilt that may have bent a card. Leveling takes the iron's vertical field for the
// earth's, so a tilt bends the card without any scatter.
import ./attitudes { Axis }
import ./headings { signed_text }
import ./swings { Swing }

// These are in tenths of a degree.
const negligible_mean = 20
const negligible_range = 40

// Returns a line for each warning. Every direction has to have a sample.
pub fn of(swing: Swing) -> Text {
  steady_tilt(swing) + changing_tilt(swing, :pitch) + changing_tilt(swing, :roll)
}

// This is no reason to refuse a card, since the sensor may be mounted at that tilt.
fn steady_tilt(swing: Swing) -> Text {
  claim result.is_empty()
    == (-20 <= swing.mean_angle(:pitch) <= 20 and -20 <= swing.mean_angle(:roll) <= 20)

  (pitch, roll) = (swing.mean_angle(:pitch), swing.mean_angle(:roll))
  if max(pitch.abs(), roll.abs()) <= negligible_mean { return "" }
  "Warning: mean pitch {signed_text(pitch)}, mean roll {signed_text(roll)}. "
    + "The card is only for that tilt.\n"
}

// A tilt that changes with the heading, as in a breeze, can cancel in the mean.
fn changing_tilt(swing: Swing, axis: Axis) -> Text {
  claim result.is_empty() == every a in 0..24 {
    every b in 0..24 {
      swing.mean_angle(axis, a, 6) - swing.mean_angle(axis, b, 6) <= 40
    }
  }

  (lowest, highest) = swing.angle_range(axis)
  if highest - lowest <= negligible_range { return "" }
  "Warning: {axis.name} changes with the heading, "
    + "from {signed_text(lowest)} to {signed_text(highest)}. That can bend the card.\n"
}
