// Levels readings that are written with a few decimals, eight at a time. Each sample is the one
// that `to_float` and `Reading.level` would give, to the last bit, though a zero may lose its sign.
import ./directions
import ./samples { Reading }

// The value of four digits, with their number's sign.
pub type Quad = i32 where -9999 <= it <= 9999

// A reading as whole numbers. x, y and z have a high Quad and a low one each, and then pitch and
// roll have one each, in hundredths of a degree.
pub type Digits = [Quad; 8]
pub const angle_places = 2

// How many of the eight digits of x, y and z are decimals.
pub type Places = Int where 0 <= it <= 7

pub const group_size = 8

// A power of a tenth, as a float and what rounding left out of it.
data Scale { high: F64, low: F64 }

fn Scale.new(places: Places) -> Scale {
  divisor = F64(Int(10).pow(places))
  high = 1.0 / divisor
  Scale { high, low: high.mul_add(-divisor, 1.0) / divisor }
}

// This rounds as a division would, in far less time. Its error before that is about 2^-105, and no
// number of eight digits is nearly that close to halfway between two floats.
inline fn Scale.times(self, whole: i32) -> F64 { F64(whole).mul_add(@high, F64(whole) * @low) }

const hundredth = Scale(angle_places)

// The sine and the cosine for each Quad of hundredths of a degree, from the least.
const sines: List<[F64; 2]> = List.filled_by(19_999, index => {
  angle = (F64(index - 9999) / 100.0).to_radians()
  [angle.sin(), angle.cos()]
})

// Fills the columns, and returns the greatest `samples.strength` of a usable sample, or else 0.
pub simd fn level(
  rows: [Digits],
  places: Places,
  max_tilt: F64,
  edit xs: [F64],
  edit ys: [F64],
  edit labels: [u8],
) -> F64 {
  require rows.size % group_size == 0
  require xs.size == rows.size, ys.size == rows.size, labels.size == rows.size

  scale = Scale(places)
  var peaks = [0.0; group_size], at: Size = 0
  while at + group_size <= rows.size {
    var pitches = [[0.0; 2]; group_size], rolls = [[0.0; 2]; group_size]
    for k in 0..group_size { pitches[k] = sines[Int(rows[at + k][6]) + 9999] }
    for k in 0..group_size { rolls[k] = sines[Int(rows[at + k][7]) + 9999] }

    var x = [0.0; group_size], y = [0.0; group_size], found = [0; group_size]
    for k in 0..group_size {
      row = rows[at + k]
      reading = Reading {
        x: scale.times(10_000 * row[0] + row[1]),
        y: scale.times(10_000 * row[2] + row[3]),
        z: scale.times(10_000 * row[4] + row[5]),
        pitch: hundredth.times(row[6]),
        roll: hundredth.times(row[7]),
      }

      sample = reading.level_with(pitches[k][0], pitches[k][1], rolls[k][0], rolls[k][1])
      (x[k], y[k], found[k]) = (sample.x, sample.y, directions.label(sample, max_tilt))
      strength = samples.strength(sample.x, sample.y)
      peaks[k] = if (found[k] != directions.left_out) & (strength > peaks[k]) {
        strength
      } else {
        peaks[k]
      }
    }

    for k in 0..group_size { xs[at + k] = x[k] }
    for k in 0..group_size { ys[at + k] = y[k] }
    for k in 0..group_size { labels[at + k] = u8(found[k]) }
    at += group_size
  }

  var peak = 0.0
  for lane in peaks {
    peak = if lane > peak { lane } else { peak }
  }

  peak
}
