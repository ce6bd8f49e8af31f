// Turns a sensor's readings into level samples.

// One row of a log. The field's axes are the yacht's: x ahead, y to starboard and z down. Pitch is
// positive with the bow up, and roll with the starboard side down, both in degrees.
pub data Reading { x: F64, y: F64, z: F64, pitch: F64, roll: F64 }

// The horizontal field, with x ahead and y to port. The compass heading is then the usual angle of
// the point (x, y). The tilt, and the pitch and roll that make it up, are in degrees.
pub data Sample { x: F64, y: F64, tilt: F64, pitch: F64 = 0.0, roll: F64 = 0.0 }

// In degrees
pub type TiltLimit = F64 where 0.0 <= it <= 90.0, "must be from 0 to 90"

// Rotates the field back to the horizontal. In Cape Town it's over twice as strong vertically as
// horizontally, so without this each degree of heel would turn the heading by two or more.
pub fn Reading.level(self) -> Sample {
  (x, y) = horizontal(@x, @y, @z, sine_and_cosine(@pitch), sine_and_cosine(@roll))
  Sample { x, y, tilt: tilt(@pitch, @roll), pitch: @pitch, roll: @roll }
}

// The claims about counts take a sample's tilt from `level`, so this says what that is.
pub proof fn tilt_joins_pitch_and_roll(reading: Reading) {
  require reading.pitch.abs() <= 90.0, reading.roll.abs() <= 180.0

  spec (found, squared) =
    (reading.level().tilt, reading.pitch * reading.pitch + reading.roll * reading.roll)
  claim found >= 0.0 and (found * found - squared).abs() <= 1e-10
}

// With angles and a limit in thousandths of a degree, rounding never changes which side of the
// limit a sample is on, even in a tie. Whole numbers of this size have exact squares and sums.
pub proof fn tilt_limit_is_exact(reading: Reading, pitch: F64, roll: F64, limit: F64) {
  require pitch.abs() <= 90_000.0, roll.abs() <= 180_000.0, 0.0 <= limit <= 90_000.0
  require identical((reading.pitch, reading.roll), (pitch / 1000.0, roll / 1000.0))

  spec (found, squared) = (reading.level().tilt, pitch * pitch + roll * roll)
  claim if squared <= limit * limit { found <= limit / 1000.0 }
  claim if squared >= limit * limit + 1.0 { found > limit / 1000.0 }
}

pub inline fn sine_and_cosine(degrees: F64) -> [F64; 2] {
  [degrees.to_radians().sin(), degrees.to_radians().cos()]
}

// Each angle is given by its sine and its cosine.
pub inline fn horizontal(x: F64, y: F64, z: F64, pitch: [F64; 2], roll: [F64; 2]) -> (F64, F64) {
  down = y * roll[0] + z * roll[1]
  (x * pitch[1] + down * pitch[0], z * roll[0] - y * roll[1])
}

// This errs low by more than rounding could add, so that a sample at just the limit is within it.
pub inline fn tilt(pitch: F64, roll: F64) -> F64 {
  max((pitch * pitch + roll * roll).sqrt() - 1e-13, 0.0)
}

// The square of a level field's size
pub inline fn strength(x: F64, y: F64) -> F64 { x * x + y * y }
