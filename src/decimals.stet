// Levels readings that are written with a few decimals, eight at a time. Each sample is the one
// that `to_float` and `Reading.level` would give, to the last bit, though a zero may lose its sign.
import ./directions
import ./samples { Reading }

// A reading as pairs of digits, each with its number's sign. x, y and z have four pairs each. Pitch
// and roll come last, with two.
pub type Digits = [i16; 16]
pub const angle_places = 2

// How many of the eight digits of x, y and z are decimals.
pub type Places = Int where 0 <= it <= 7

pub const group_size = 8

// A power of a tenth, as a float and what rounding left out of it.
data Scale { high: F64, low: F64 }

fn Scale.new(places: Places) -> Scale {
  divisor = F64(Int(10).pow(places))
  high = 1.0 / divisor
  Scale { high, low: high.mul_add(-divisor, 1.0) / divisor }
}

// This rounds as a division would, in far less time. Its error before that is about 2^-105, and no
// number of eight digits is nearly that close to halfway between two floats.
inline fn Scale.times(self, whole: F64) -> F64 { whole.mul_add(@high, whole * @low) }

const hundredth = Scale(angle_places)

// No sample that's tilted by more than this many hundredths of a degree is ever used.
const max_angle = 9000

// An index in `sines`
type Angle = i16 where 0 <= it <= 2 * max_angle

// The sine and the cosine of each hundredth of a degree, from -90 degrees to 90.
const sines: List<[F64; 2]> = List.filled_by(2 * max_angle + 1, index => {
  angle = (F64(index - max_angle) / 100.0).to_radians()
  [angle.sin(), angle.cos()]
})

pub const capacity = 320

// Rows on their way to being leveled, and the room that's needed for that.
pub type Stage {
  pub rows: [Digits; capacity] = [[0; 16]; capacity],
  columns: [[i32; capacity]; 5] = [[0; capacity]; 5],  // x, y, z, pitch and roll, with no points
  angles: [Angle; 2 * capacity] = [0; 2 * capacity],   // Each row's pitch, and then its roll
}

pub fn Stage.new() -> Stage { Stage {} }

// Fills `columns` and `angles` from the first `count` rows, and blanks the rest of their last
// group.
pub simd fn Stage.transpose(edit self, count: Size) {
  require count <= capacity

  @rows[count..count.round_up(group_size)].fill([0; 16])
  for at in 0..count by 16 {
    // Each of these has four rows, of eight numbers of four digits. No such number is over 9999,
    // and the clamp is only there because the one instruction for this has it.
    var quads = [[i16(0); 32]; 4]
    for part in 0..4 {
      var pairs = [i16(0); 64], wide = [i32(0); 32]
      for k in 0..64 { pairs[k] = @rows[at + 4 * part + k / 16][k % 16] }
      for k in 0..32 { wide[k] = 100 * i32(pairs[2 * k]) + i32(pairs[2 * k + 1]) }
      for k in 0..32 { quads[part][k] = i16(wide[k].clamp(-32_768, 32_767)) }
    }

    // Each of these has two of those numbers from every row: x, y, z, and then pitch with roll.
    var twos = [[i16(0); 32]; 4]
    for part in 0..4 {
      for k in 0..32 {
        twos[part][k] = quads[k / 8][k / 2 % 4 * 8 + 2 * part + k % 2]
      }
    }

    for axis in 0..3 {
      for k in 0..16 {
        @columns[axis][at + k] = 10_000 * i32(twos[axis][2 * k]) + i32(twos[axis][2 * k + 1])
      }
    }

    for k in 0..16 { @columns[3][at + k] = twos[3][2 * k] }
    for k in 0..16 { @columns[4][at + k] = twos[3][2 * k + 1] }
    for k in 0..32 {
      @angles[2 * at + k] = twos[3][k].clamp(-max_angle, max_angle) + max_angle
    }
  }
}

// Levels as many transposed rows as there are labels. Returns the greatest `samples.strength` of a
// usable sample, or else 0.
pub simd fn Stage.level(
  self,
  places: Places,
  max_tilt: F64,
  edit xs: [F64],
  edit ys: [F64],
  edit labels: [u8],
) -> F64 {
  require max_tilt <= 90.0, labels.size <= capacity, labels.size % group_size == 0
  require xs.size == labels.size, ys.size == labels.size

  scale = Scale(places)
  var peaks = [0.0; group_size], at: Size = 0
  while at + group_size <= labels.size {
    var pitches = [[0.0; 2]; group_size], rolls = [[0.0; 2]; group_size]
    for k in 0..group_size { pitches[k] = sines[Int(@angles[2 * (at + k)])] }
    for k in 0..group_size { rolls[k] = sines[Int(@angles[2 * (at + k) + 1])] }

    var x = [0.0; group_size], y = [0.0; group_size], found = [0; group_size]
    for k in 0..group_size {
      reading = Reading {
        x: scale.times(F64(@columns[0][at + k])),
        y: scale.times(F64(@columns[1][at + k])),
        z: scale.times(F64(@columns[2][at + k])),
        pitch: hundredth.times(F64(@columns[3][at + k])),
        roll: hundredth.times(F64(@columns[4][at + k])),
      }

      sample = reading.level_with(pitches[k][0], pitches[k][1], rolls[k][0], rolls[k][1])
      (x[k], y[k], found[k]) = (sample.x, sample.y, directions.label(sample, max_tilt))
      strength = samples.strength(sample.x, sample.y)
      peaks[k] = if (sample.tilt <= max_tilt) & (strength > peaks[k]) { strength } else { peaks[k] }
    }

    for k in 0..group_size { xs[at + k] = x[k] }
    for k in 0..group_size { ys[at + k] = y[k] }
    for k in 0..group_size { labels[at + k] = u8(found[k]) }
    at += group_size
  }

  var peak = 0.0
  for lane in peaks {
    peak = if lane > peak { lane } else { peak }
  }

  peak
}
