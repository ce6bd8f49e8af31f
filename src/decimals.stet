// Levels readings that are written with a few decimals, eight at a time. Each sample is the one
// that `to_float` and `Reading.level` would give, to the last bit, though a zero may lose its sign.
part proofs/decimals

import masks
import ./attitudes { AngleTotals, Axis }
import ./directions
import ./samples { Reading, Sample, TiltLimit }

// A reading as pairs of digits, each with its number's sign. x, y and z have four pairs each. Pitch
// and roll come last, with two.
pub type Digits = [i16; 16]
pub const angle_places = 2

// How many of the eight digits of x, y and z are decimals.
pub type Places = Int where 0 <= it <= 7

pub const group_size = 8

// A power of a tenth, as a float and what rounding left out of it.
data Scale { high: F64, low: F64 }

fn Scale.new(places: Places) -> Scale {
  divisor = F64(Int(10).pow(places))
  high = 1.0 / divisor
  Scale { high, low: high.mul_add(-divisor, 1.0) / divisor }
}

// This rounds as a division would, in far less time. Its error before that is about 2^-105, and no
// number of eight digits is nearly that close to halfway between two floats.
inline fn Scale.times(self, whole: F64) -> F64 { whole.mul_add(@high, whole * @low) }

// Puts the decimal point in a number. test/decimals.stet compares every case with a division.
pub fn decimal(whole: i32, places: Places) -> F64 { Scale(places).times(F64(whole)) }

// In hundredths of a degree. A sample that's tilted this far is over any tilt limit, so a greater
// angle is taken as this one.
const max_angle = 9001

// An index in `sines`
type Angle = i16 where 0 <= it <= 2 * max_angle

// The sine and the cosine of each hundredth of a degree, from `-max_angle` on.
const sines: List<[F64; 2]> =
  List.filled_by(2 * max_angle + 1, angle => samples.sine_and_cosine(degrees(i16(angle))))

pub const capacity = 320

// Rows on their way to being leveled, and the room that's needed for that.
pub type Stage {
  pub rows: [Digits; capacity] = [[0; 16]; capacity],
  fields: [[i32; capacity]; 3] = [[0; capacity]; 3],  // x, y and z, with no decimal points
  angles: [Angle; 2 * capacity] = [0; 2 * capacity],  // Each row's pitch, and then its roll

  // Each row's pitch² + roll², in hundredths. It's level if that's at most `max_squared_tilt`.
  squared_tilts: [i32; capacity] = [0; capacity],
  max_squared_tilt: i32 = 0,
}

pub fn Stage.new() -> Stage { Stage {} }

// The number that two of a row's pairs spell. Real digits never reach the clamp.
spec fn quad(row: Digits, index: Int) -> Int {
  require 0 <= index < 8

  (100 * Int(row[2 * index]) + Int(row[2 * index + 1])).clamp(-32_768, 32_767)
}

// A row's x, y or z, with no decimal point
spec fn whole(row: Digits, axis: Int) -> Int {
  require 0 <= axis < 3

  10_000 * quad(row, 2 * axis) + quad(row, 2 * axis + 1)
}

// The plain version of the fast path, from a row's digits on
pub spec fn sample_of(row: Digits, places: Places) -> Sample {
  Reading {
    x: decimal(i32(whole(row, 0)), places),
    y: decimal(i32(whole(row, 1)), places),
    z: decimal(i32(whole(row, 2)), places),
    pitch: F64(quad(row, 6)) / 100.0,
    roll: F64(quad(row, 7)) / 100.0,
  }.level()
}

// Whether a pitch and a roll, in hundredths of a degree, are within the limit by the plain rule
spec fn is_within(pitch: Int, roll: Int, max_tilt: F64) -> Bool {
  samples.tilt(F64(pitch) / 100.0, F64(roll) / 100.0) <= max_tilt
}

spec fn clamped(hundredths: Int) -> Int { hundredths.clamp(-max_angle, max_angle) }

// Whether the stage has the numbers of this row in its columns
spec fn Stage.has_numbers(self, at: Int) -> Bool {
  require 0 <= at < capacity

  row = @rows[at]
  (every axis in 0..3 { @fields[axis][at] == whole(row, axis) })
    and @angles[2 * at] == clamped(quad(row, 6)) + max_angle
    and @angles[2 * at + 1] == clamped(quad(row, 7)) + max_angle
}

// The same, and that its test in whole numbers gives the plain rule's answer
spec fn Stage.is_transposed(self, at: Int, max_tilt: F64) -> Bool {
  require 0 <= at < capacity

  @has_numbers(at)
    and (@squared_tilts[at] <= @max_squared_tilt)
      == is_within(quad(@rows[at], 6), quad(@rows[at], 7), max_tilt)
}

// Fills the other fields from the first `count` rows, and blanks the rest of their last group.
simd fn Stage.transpose(edit self, count: Size, max_tilt: TiltLimit) {
  require count <= capacity
  claim every row in 0..count { @rows[row] == (old @rows)[row] }
  claim every row in 0..count { @is_transposed(row, max_tilt) }

  @rows[count..count.round_up(group_size)].fill([0; 16])
  for at in 0..count by 16 { @transpose_16(at) }

  @set_limit(count, max_tilt)
}

inline fn Stage.transpose_16(edit self, at: Size) {
  require at + 16 <= capacity
  claim every row in at..at + 16 {
    @has_numbers(row) and @squared_tilts[row] == @squared_tilt(row)
  }

  claim every row in 0..at { @squared_tilts[row] == (old @squared_tilts)[row] }
  claim every k in 0..2 * at { @angles[k] == (old @angles)[k] }
  claim every axis in 0..3 {
    every row in 0..at { @fields[axis][row] == (old @fields)[axis][row] }
  }

  twos = twos_of(@rows, at)
  for axis in 0..3 {
    for k in 0..16 {
      @fields[axis][at + k] = 10_000 * i32(twos[axis][2 * k]) + i32(twos[axis][2 * k + 1])
    }
  }

  var angles = [i16(0); 32]
  for k in 0..32 { angles[k] = twos[3][k].clamp(-max_angle, max_angle) }
  for k in 0..32 { @angles[2 * at + k] = angles[k] + max_angle }
  for k in 0..16 {
    (pitch, roll) = (i32(angles[2 * k]), i32(angles[2 * k + 1]))
    @squared_tilts[at + k] = pitch * pitch + roll * roll
  }
}

// Each part has two numbers from each of 16 rows: x, y, z, and then pitch with roll.
inline fn twos_of(rows: [Digits; capacity], at: Size) -> [[i16; 32]; 4] {
  require at + 16 <= capacity
  claim every part in 0..4 {
    every k in 0..16 {
      result[part][2 * k] == quad(rows[at + k], 2 * part)
        and result[part][2 * k + 1] == quad(rows[at + k], 2 * part + 1)
    }
  }

  var quads = [[i16(0); 32]; 4]
  for part in 0..4 {
    invariant every done in 0..part {
      every k in 0..32 { quads[done][k] == quad(rows[at + 4 * done + k / 8], k % 8) }
    }

    quads[part] = quads_of(rows, at + 4 * part)
  }

  var twos = [[i16(0); 32]; 4]
  for part in 0..4 {
    for k in 0..32 {
      invariant every j in 0..k { twos[part][j] == quad(rows[at + j / 2], 2 * part + j % 2) }

      twos[part][k] = quads[k / 8][k / 2 % 4 * 8 + 2 * part + k % 2]
    }
  }

  twos
}

// Returns four rows, of eight numbers of four digits. No such number is over 9999, and the clamp is
// only there because the one instruction for this has it.
inline fn quads_of(rows: [Digits; capacity], at: Size) -> [i16; 32] {
  require at + 4 <= capacity
  claim every k in 0..32 { result[k] == quad(rows[at + k / 8], k % 8) }

  var pairs = [i16(0); 64], wide = [i32(0); 32], quads = [i16(0); 32]
  for k in 0..64 { pairs[k] = rows[at + k / 16][k % 16] }
  for k in 0..32 { wide[k] = 100 * i32(pairs[2 * k]) + i32(pairs[2 * k + 1]) }
  for k in 0..32 { quads[k] = i16(wide[k].clamp(-32_768, 32_767)) }
  quads
}

// A squared tilt that's less than the limit's is within it by far more than rounding could undo,
// and so is a greater one outside it. Rounding can settle a tie either way, so ask the plain rule.
inline fn Stage.set_limit(edit self, count: Size, max_tilt: TiltLimit) {
  require count <= capacity
  proved require every row in 0..count {
    @has_numbers(row) and @squared_tilts[row] == @squared_tilt(row)
  }

  claim every row in 0..count { @is_transposed(row, max_tilt) }

  @max_squared_tilt = square_of(max_tilt)
  for at in 0..count by 16 {
    invariant every row in 0..min(at, count) {
      @squared_tilts[row] == @settled_square(row, max_tilt)
    }

    invariant every row in at..capacity { @squared_tilts[row] == (old @squared_tilts)[row] }

    var ties = masks.bitmask_x16(k => @squared_tilts[at + k] == @max_squared_tilt)
    spec var from = 0
    while ties != 0 {
      invariant 0 <= from <= 16
      invariant every k in 0..16 {
        has_bit(ties, k) == (k >= from and (old @squared_tilts)[at + k] == @max_squared_tilt)
      }

      invariant every row in 0..min(at + from, count) {
        @squared_tilts[row] == @settled_square(row, max_tilt)
      }

      invariant every row in at + from..capacity {
        @squared_tilts[row] == (old @squared_tilts)[row]
      }

      row = at + ties.trailing_zeros()
      ties &= ties - 1
      if samples.tilt(degrees(@angles[2 * row]), degrees(@angles[2 * row + 1])) > max_tilt {
        @squared_tilts[row] += 1
      }

      spec from = row - at + 1
    }
  }

  prove every row in 0..count { @is_transposed(row, max_tilt) } by {
    settled_square_decides(quad(@rows[row], 6), quad(@rows[row], 7), @max_squared_tilt, max_tilt)
  }
}

fn degrees(angle: Angle) -> F64 { F64(angle - max_angle) / 100.0 }

fn square_of(tilt: TiltLimit) -> i32 {
  claim is_square_of(result, tilt)

  i32((10_000.0 * tilt * tilt).round().to_int(0, 9000 * 9000) else panic("a limit is from 0 to 90"))
}

// A row's level field, by way of the columns and the table
spec fn Stage.leveled(self, at: Int, places: Places) -> (F64, F64) {
  require 0 <= at < capacity

  samples.horizontal(
    decimal(@fields[0][at], places),
    decimal(@fields[1][at], places),
    decimal(@fields[2][at], places),
    sines[Int(@angles[2 * at])],
    sines[Int(@angles[2 * at + 1])],
  )
}

// Levels the first `count` rows, and blank ones up to the end of their last group. Adds the usable
// ones' angles to `totals`.
pub inline fn Stage.level_rows(
  edit self,
  count: Size,
  places: Places,
  max_tilt: TiltLimit,
  edit xs: [F64],
  edit ys: [F64],
  edit labels: [u8],
  edit totals: AngleTotals,
) {
  require count <= capacity, labels.size == count.round_up(group_size)
  require xs.size == labels.size, ys.size == labels.size
  claim every row in 0..count {
    directions.stands_for(
      xs[row],
      ys[row],
      labels[row],
      sample_of((old @rows)[row], places),
      max_tilt,
    )
  }

  spec added = (old @rows)[..count].map(row => sample_of(row, places))
  claim every direction in 0..directions.count {
    every axis: Axis {
      totals.exact(direction, axis) - (old totals).exact(direction, axis)
        == attitudes.plain_total(added, max_tilt, direction, axis)
    }
  }

  @transpose(count, max_tilt)
  @level(places, edit xs, edit ys, edit labels)
  prove every row in 0..count {
    directions.stands_for(xs[row], ys[row], labels[row], sample_of(@rows[row], places), max_tilt)
  } by {
    levels_plainly(self, row, places, max_tilt)
  }

  @add_angles(labels[..count], edit totals)
  prove every direction in 0..directions.count {
    every axis: Axis {
      @angle_sum(labels[..count], count, direction, axis) * attitudes.units_per_hundredth
        == attitudes.plain_total(added, max_tilt, direction, axis)
    }
  } by {
    angles_add_plainly(self, labels[..count], added, count, places, max_tilt, direction, axis)
  }
}

// Levels as many transposed rows as there are labels.
simd fn Stage.level(self, places: Places, edit xs: [F64], edit ys: [F64], edit labels: [u8]) {
  require labels.size <= capacity, labels.size % group_size == 0
  require xs.size == labels.size, ys.size == labels.size
  claim every row in 0..labels.size {
    labels[row]
      == directions.plain_label(xs[row], ys[row], @squared_tilts[row] <= @max_squared_tilt)
  }

  claim every row in 0..labels.size { identical((xs[row], ys[row]), @leveled(row, places)) }

  scale = Scale(places)
  var at: Size = 0
  while at + group_size <= labels.size {
    invariant every row in 0..at { identical((xs[row], ys[row]), @leveled(row, places)) }

    var pitches = [[0.0; 2]; group_size], rolls = [[0.0; 2]; group_size]
    for k in 0..group_size { pitches[k] = sines[Int(@angles[2 * (at + k)])] }
    for k in 0..group_size { rolls[k] = sines[Int(@angles[2 * (at + k) + 1])] }

    var x = [0.0; group_size], y = [0.0; group_size], found = [0; group_size]
    for k in 0..group_size {
      (x[k], y[k]) = samples.horizontal(
        scale.times(F64(@fields[0][at + k])),
        scale.times(F64(@fields[1][at + k])),
        scale.times(F64(@fields[2][at + k])),
        pitches[k],
        rolls[k],
      )

      is_level = Int(@squared_tilts[at + k]) <= Int(@max_squared_tilt)
      found[k] = directions.label(x[k], y[k], is_level)
    }

    for k in 0..group_size { xs[at + k] = x[k] }
    for k in 0..group_size { ys[at + k] = y[k] }
    for k in 0..group_size { labels[at + k] = u8(found[k]) }
    at += group_size
  }
}

// In a slow turn, most spans of this many rows have just one label.
const span = 32

// Adds the pitch and roll of each transposed row to its direction's total, unless it's left out.
simd fn Stage.add_angles(self, labels: [u8], edit totals: AngleTotals) {
  require labels.size <= capacity
  claim @has_added(totals, old totals, labels, 0, labels.size)

  var at: Size = 0
  while at + span <= labels.size {
    invariant at <= labels.size and @has_added(totals, old totals, labels, 0, at)

    first = labels[at]
    if masks.bitmask_x32(k => labels[at + k] != first) == 0 {
      (pitch, roll) = @span_sums(at)
      totals.add_hundredths(first, pitch, roll)
      prove every direction in 0..directions.count {
        every axis: Axis {
          @angle_sum(labels, at + span, direction, axis) - @angle_sum(labels, at, direction, axis)
            == if first == direction { @run_sum(at, span, axis) } else { 0 }
        }
      } by {
        run_has_one_label(self, labels, at, span, direction, axis)
      }
    } else {
      @add_singly(labels, at, at + span, edit totals)
    }

    at += span
  }

  @add_singly(labels, at, labels.size, edit totals)
}

inline fn Stage.add_singly(self, labels: [u8], start: Size, end: Size, edit totals: AngleTotals) {
  require start <= end <= labels.size <= capacity
  claim @has_added(totals, old totals, labels, start, end)

  for row in start..end {
    totals.add_hundredths(labels[row], @hundredths(row, :pitch), @hundredths(row, :roll))
  }
}

inline fn Stage.hundredths(self, row: Size, axis: Axis) -> Int {
  require row < capacity

  Int(@angles[2 * row + Int(axis)]) - max_angle
}

// Returns the total pitch and roll of the span at this row, in hundredths.
inline fn Stage.span_sums(self, at: Size) -> (Int, Int) {
  require at + span <= capacity
  claim result.0 == @run_sum(at, span, :pitch) and result.1 == @run_sum(at, span, :roll)

  // The even lanes have pitches, and the odd ones rolls.
  var lanes = [i32(0); 8]
  for part in 0..span / 4 {
    for k in 0..8 { lanes[k] += @angles[2 * at + 8 * part + k] }
  }

  pitch: Int = lanes[0] + lanes[2] + lanes[4] + lanes[6]
  roll: Int = lanes[1] + lanes[3] + lanes[5] + lanes[7]
  (pitch - span * max_angle, roll - span * max_angle)
}
