// Why the tilt test in whole numbers gives the plain rule's answer, and the table its sines.
part of decimals

spec fn squared_tilt(pitch: Int, roll: Int) -> Int {
  clamped(pitch) * clamped(pitch) + clamped(roll) * clamped(roll)
}

// A tie is moved over the limit if the plain rule puts it there.
spec fn settled_square(pitch: Int, roll: Int, max_squared_tilt: Int, max_tilt: F64) -> Int {
  is_over = samples.tilt(F64(clamped(pitch)) / 100.0, F64(clamped(roll)) / 100.0) > max_tilt
  squared_tilt(pitch, roll) + Int(squared_tilt(pitch, roll) == max_squared_tilt and is_over)
}

spec fn Stage.squared_tilt(self, at: Int) -> Int {
  require 0 <= at < capacity

  squared_tilt(quad(@rows[at], 6), quad(@rows[at], 7))
}

spec fn Stage.settled_square(self, at: Int, max_tilt: F64) -> Int {
  require 0 <= at < capacity

  settled_square(quad(@rows[at], 6), quad(@rows[at], 7), @max_squared_tilt, max_tilt)
}

spec fn is_square_of(max_squared_tilt: Int, max_tilt: F64) -> Bool {
  0 <= max_squared_tilt <= 9000 * 9000
    and (F64(max_squared_tilt) - 10_000.0 * max_tilt * max_tilt).abs() <= 0.501
}

proof fn rounding_is_small(pitch: F64, roll: F64, max_tilt: TiltLimit) {
  require pitch.abs() <= 32_768.0, roll.abs() <= 32_768.0

  spec (sum, limit) = (pitch * pitch + roll * roll, 10_000.0 * max_tilt * max_tilt)
  claim if sum <= limit - 0.4 { samples.tilt(pitch / 100.0, roll / 100.0) <= max_tilt }
  claim if sum >= limit + 0.4 { samples.tilt(pitch / 100.0, roll / 100.0) > max_tilt }
}

proof fn only_a_tie_is_in_doubt(pitch: Int, roll: Int, max_squared_tilt: Int, max_tilt: TiltLimit) {
  require -32_768 <= pitch <= 32_767,
    -32_768 <= roll <= 32_767,
    is_square_of(max_squared_tilt, max_tilt)
  claim if pitch * pitch + roll * roll < max_squared_tilt { is_within(pitch, roll, max_tilt) }
  claim if pitch * pitch + roll * roll > max_squared_tilt { not is_within(pitch, roll, max_tilt) }

  rounding_is_small(F64(pitch), F64(roll), max_tilt)
}

proof fn settled_square_decides(pitch: Int, roll: Int, max_squared_tilt: Int, max_tilt: TiltLimit) {
  require -32_768 <= pitch <= 32_767,
    -32_768 <= roll <= 32_767,
    is_square_of(max_squared_tilt, max_tilt)
  claim (settled_square(pitch, roll, max_squared_tilt, max_tilt) <= max_squared_tilt)
    == is_within(pitch, roll, max_tilt)

  only_a_tie_is_in_doubt(pitch, roll, max_squared_tilt, max_tilt)
  cases pitch.abs() <= 9000 and roll.abs() <= 9000
}

// An angle that was clamped is over any limit.
proof fn steep_is_outside(pitch: Int, roll: Int, max_tilt: TiltLimit) {
  require -32_768 <= pitch <= 32_767, -32_768 <= roll <= 32_767
  claim if is_within(pitch, roll, max_tilt) { clamped(pitch) == pitch and clamped(roll) == roll }
}

proof fn table_has_sines(angle: Angle, hundredths: Int) {
  require angle == hundredths + max_angle
  claim identical(sines[Int(angle)], samples.sine_and_cosine(F64(hundredths) / 100.0))

  prove identical(sines[Int(angle)], samples.sine_and_cosine(degrees(angle)))
}

proof fn levels_plainly(stage: Stage, at: Int, places: Places, max_tilt: TiltLimit) {
  require 0 <= at < capacity, stage.is_transposed(at, max_tilt)

  spec sample = sample_of(stage.rows[at], places)
  claim (stage.squared_tilts[at] <= stage.max_squared_tilt) == (sample.tilt <= max_tilt)
  claim if sample.tilt <= max_tilt { identical(stage.leveled(at, places), (sample.x, sample.y)) }

  spec row = stage.rows[at]
  steep_is_outside(quad(row, 6), quad(row, 7), max_tilt)
  if sample.tilt <= max_tilt {
    table_has_sines(stage.angles[2 * at], quad(row, 6))
    table_has_sines(stage.angles[2 * at + 1], quad(row, 7))
  }
}

// The total of one angle in so many rows, in hundredths
spec fn Stage.run_sum(self, start: Int, size: Int, axis: Axis) -> Int {
  require 0 <= start, start + size <= capacity
  decreases size

  if size <= 0 { return 0 }
  @run_sum(start, size - 1, axis) + @hundredths(start + size - 1, axis)
}

// The same for those of the first `size` rows that have this direction
spec fn Stage.angle_sum(self, labels: [u8], size: Int, direction: Int, axis: Axis) -> Int {
  require size <= labels.size <= capacity
  decreases size

  if size <= 0 { return 0 }
  @angle_sum(labels, size - 1, direction, axis)
    + if labels[size - 1] == direction { @hundredths(size - 1, axis) } else { 0 }
}

// Whether `totals` is `before` with the angles of the rows from `start` up to `end`
spec fn Stage.has_added(
  self,
  totals: AngleTotals,
  before: AngleTotals,
  labels: [u8],
  start: Int,
  end: Int,
) -> Bool {
  require start <= end <= labels.size <= capacity

  every direction in 0..directions.count {
    every axis: Axis {
      gain = @angle_sum(labels, end, direction, axis) - @angle_sum(labels, start, direction, axis)
      totals.exact(direction, axis)
        == before.exact(direction, axis) + gain * attitudes.units_per_hundredth
    }
  }
}

proof fn run_has_one_label(
  stage: Stage,
  labels: [u8],
  start: Int,
  size: Int,
  direction: Int,
  axis: Axis,
) {
  require 0 <= start < labels.size, 0 <= size, start + size <= labels.size <= capacity
  require every row in start..start + size { labels[row] == labels[start] }
  decreases size
  claim stage.angle_sum(labels, start + size, direction, axis)
    == stage.angle_sum(labels, start, direction, axis)
      + if labels[start] == direction { stage.run_sum(start, size, axis) } else { 0 }

  if size > 0 {
    run_has_one_label(stage, labels, start, size - 1, direction, axis)
  }
}

proof fn hundredths_are_whole_units(hundredths: Int) {
  require -32_768 <= hundredths <= 32_767
  claim (F64(hundredths) / 100.0 * 1e12).round().to_int() == hundredths * 10_000_000_000
}

proof fn angles_add_plainly(
  stage: Stage,
  labels: [u8],
  added: [Sample],
  size: Int,
  places: Places,
  max_tilt: TiltLimit,
  direction: Int,
  axis: Axis,
) {
  require 0 <= size <= labels.size <= capacity, added.size == labels.size
  require 0 <= direction < directions.count
  require every row, sample in added {
    identical(sample, sample_of(stage.rows[row], places))
      and stage.has_numbers(row)
      and labels[row] == directions.plain_label(sample.x, sample.y, sample.tilt <= max_tilt)
  }

  decreases size
  claim stage.angle_sum(labels, size, direction, axis) * attitudes.units_per_hundredth
    == attitudes.plain_total(added[..size], max_tilt, direction, axis)

  if size > 0 {
    spec row = stage.rows[size - 1]
    angles_add_plainly(stage, labels, added, size - 1, places, max_tilt, direction, axis)
    steep_is_outside(quad(row, 6), quad(row, 7), max_tilt)
    hundredths_are_whole_units(quad(row, 6 + Int(axis)))
  }
}
