// Turns a sensor's readings into level samples.

// One row of a log. The field's axes are the yacht's: x ahead, y to starboard and z down. Pitch is
// positive with the bow up, and roll with the starboard side down, both in degrees.
pub data Reading { x: F64, y: F64, z: F64, pitch: F64, roll: F64 }

// The horizontal field, with x ahead and y to port. The compass heading is then the usual angle of
// the point (x, y). The tilt is in degrees.
pub data Sample { x: F64, y: F64, tilt: F64 }

// Rotates the field back to the horizontal. In Cape Town it's over twice as strong vertically as
// horizontally, so without this each degree of heel would turn the heading by two or more.
pub fn Reading.level(self) -> Sample {
  pitch = @pitch.to_radians()
  roll = @roll.to_radians()
  @level_with(pitch.sin(), pitch.cos(), roll.sin(), roll.cos())
}

pub inline fn Reading.level_with(
  self,
  sin_pitch: F64,
  cos_pitch: F64,
  sin_roll: F64,
  cos_roll: F64,
) -> Sample {
  down = @y * sin_roll + @z * cos_roll
  Sample {
    x: @x * cos_pitch + down * sin_pitch,
    y: @z * sin_roll - @y * cos_roll,
    tilt: (@pitch * @pitch + @roll * @roll).sqrt(),
  }
}

// The square of a level field's size
pub inline fn strength(x: F64, y: F64) -> F64 { x * x + y * y }

// A field of zero, which some sensors log when they drop out, points nowhere.
pub inline fn Sample.is_usable(self, max_tilt: F64) -> Bool {
  claim result == (@tilt <= max_tilt and not (@x == 0.0 and @y == 0.0))

  (@tilt <= max_tilt) & ((@x != 0.0) | (@y != 0.0))
}
