// Why the tilt test in whole numbers gives the plain rule's answer, and the table its sines.
part of decimals

spec fn lean(pitch: Int, roll: Int) -> Int {
  clamped(pitch) * clamped(pitch) + clamped(roll) * clamped(roll)
}

// A tie is moved over the limit if the plain rule puts it there.
spec fn settled_lean(pitch: Int, roll: Int, max_lean: Int, max_tilt: F64) -> Int {
  is_over = samples.tilt(F64(clamped(pitch)) / 100.0, F64(clamped(roll)) / 100.0) > max_tilt
  lean(pitch, roll) + Int(lean(pitch, roll) == max_lean and is_over)
}

spec fn Stage.lean(self, at: Int) -> Int {
  require 0 <= at < capacity

  lean(quad(@rows[at], 6), quad(@rows[at], 7))
}

spec fn Stage.settled_lean(self, at: Int, max_tilt: F64) -> Int {
  require 0 <= at < capacity

  settled_lean(quad(@rows[at], 6), quad(@rows[at], 7), @max_lean, max_tilt)
}

spec fn is_lean_of(max_lean: Int, max_tilt: F64) -> Bool {
  0 <= max_lean <= 9000 * 9000 and (F64(max_lean) - 10_000.0 * max_tilt * max_tilt).abs() <= 0.501
}

proof fn rounding_is_small(pitch: F64, roll: F64, max_tilt: TiltLimit) {
  require pitch.abs() <= 32_768.0, roll.abs() <= 32_768.0

  spec (sum, limit) = (pitch * pitch + roll * roll, 10_000.0 * max_tilt * max_tilt)
  claim if sum <= limit - 0.4 { samples.tilt(pitch / 100.0, roll / 100.0) <= max_tilt }
  claim if sum >= limit + 0.4 { samples.tilt(pitch / 100.0, roll / 100.0) > max_tilt }
}

proof fn only_a_tie_is_in_doubt(pitch: Int, roll: Int, max_lean: Int, max_tilt: TiltLimit) {
  require -32_768 <= pitch <= 32_767, -32_768 <= roll <= 32_767, is_lean_of(max_lean, max_tilt)
  claim if pitch * pitch + roll * roll < max_lean { is_within(pitch, roll, max_tilt) }
  claim if pitch * pitch + roll * roll > max_lean { not is_within(pitch, roll, max_tilt) }

  rounding_is_small(F64(pitch), F64(roll), max_tilt)
}

proof fn settled_lean_decides(pitch: Int, roll: Int, max_lean: Int, max_tilt: TiltLimit) {
  require -32_768 <= pitch <= 32_767, -32_768 <= roll <= 32_767, is_lean_of(max_lean, max_tilt)
  claim (settled_lean(pitch, roll, max_lean, max_tilt) <= max_lean)
    == is_within(pitch, roll, max_tilt)

  only_a_tie_is_in_doubt(pitch, roll, max_lean, max_tilt)
  cases pitch.abs() <= 9000 and roll.abs() <= 9000
}

// An angle that was clamped is over any limit.
proof fn steep_is_outside(pitch: Int, roll: Int, max_tilt: TiltLimit) {
  require -32_768 <= pitch <= 32_767, -32_768 <= roll <= 32_767
  claim if is_within(pitch, roll, max_tilt) { clamped(pitch) == pitch and clamped(roll) == roll }
}

proof fn table_has_sines(angle: Angle, hundredths: Int) {
  require angle == hundredths + max_angle
  claim identical(sines[Int(angle)], samples.sine_and_cosine(F64(hundredths) / 100.0))

  prove identical(sines[Int(angle)], samples.sine_and_cosine(degrees(angle)))
}

proof fn levels_plainly(stage: Stage, at: Int, places: Places, max_tilt: TiltLimit) {
  require 0 <= at < capacity, stage.is_transposed(at, max_tilt)

  spec sample = sample_of(stage.rows[at], places)
  claim (stage.leans[at] <= stage.max_lean) == (sample.tilt <= max_tilt)
  claim if sample.tilt <= max_tilt { identical(stage.leveled(at, places), (sample.x, sample.y)) }

  spec row = stage.rows[at]
  steep_is_outside(quad(row, 6), quad(row, 7), max_tilt)
  if sample.tilt <= max_tilt {
    table_has_sines(stage.angles[2 * at], quad(row, 6))
    table_has_sines(stage.angles[2 * at + 1], quad(row, 7))
  }
}
