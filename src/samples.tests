import ./batches { Batch }
import ./directions

fn Sample.is_usable(self, max_tilt: F64) -> Bool {
  Batch.of([self], max_tilt).labels[0] != directions.left_out
}

type Degrees = Int where 0 <= it < 360
type Angle = Int where -45 <= it <= 45

// Turns the vector (a, b) as it's seen from axes that have turned by this many degrees.
fn seen_after_turn(a: F64, b: F64, degrees: Int) -> (F64, F64) {
  angle = F64(degrees).to_radians()
  (a * angle.cos() + b * angle.sin(), b * angle.cos() - a * angle.sin())
}

test "leveling recovers the heading at any pitch and roll" (
  heading: Degrees,
  pitch: Angle,
  roll: Angle,
) {
  // Cape Town's field is about 10 microtesla northward and 23 upward.
  (ahead, starboard) = seen_after_turn(10.0, 0.0, heading)
  (down, x) = seen_after_turn(-23.0, ahead, pitch)
  (y, z) = seen_after_turn(starboard, down, roll)

  sample = Reading { x, y, z, pitch: F64(pitch), roll: F64(roll) }.level()
  expect sample.x.is_near(10.0 * F64(heading).to_radians().cos(), 1e-9)
  expect sample.y.is_near(10.0 * F64(heading).to_radians().sin(), 1e-9)
}

test "pitch and roll add up to one tilt, and the limit itself is allowed" {
  sample =
    Reading { x: 10.0, y: 0.0, z: -23.0, pitch: each(-6.0, 6.0), roll: each(-8.0, 8.0) }.level()
  expect sample.is_usable(10.0)
  expect not sample.is_usable(9.999)
}

test "a sensor that reads zero isn't usable" {
  expect not Reading { x: 0.0, y: 0.0, z: 0.0, pitch: 1.0, roll: -2.0 }.level().is_usable(10.0)
}
