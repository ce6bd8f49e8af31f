// Sums the products x^i y^j over the usable samples, up to the fourth degree. These 15 numbers are
// all that the fit needs, so a log of any length is read in constant memory.
import ./samples { Batch, Sample }

const term_count = 15
const lanes = 4

// The sums are in order of degree, and then of the power of y: 1, x, y, x², xy, y², x³ and so on.
pub type Powers { sums: [F64; term_count] = [0.0; term_count] }

pub fn Powers.empty() -> Powers { Powers {} }

pub fn Powers.sum(self, x_power: Int, y_power: Int) -> F64 {
  require 0 <= x_power <= 4, 0 <= y_power <= 4, x_power + y_power <= 4

  degree = x_power + y_power
  @sums[degree * (degree + 1) / 2 + y_power]
}

// One number for each of the samples that are worked on side by side.
type Row = [F64; lanes]

// A sample that isn't usable is replaced by zeros, so that its lane adds nothing and doesn't
// branch.
inline fn add_row(edit totals: [Row; term_count], max_tilt: F64, sample_in: fn(Int) -> Sample) {
  for lane in 0..lanes {
    sample = sample_in(lane)
    is_usable = sample.is_usable(max_tilt)
    one = if is_usable { 1.0 } else { 0.0 }
    x = if is_usable { sample.x } else { 0.0 }
    y = if is_usable { sample.y } else { 0.0 }
    (xx, xy, yy) = (x * x, x * y, y * y)

    totals[0][lane] += one
    totals[1][lane] += x
    totals[2][lane] += y
    totals[3][lane] += xx
    totals[4][lane] += xy
    totals[5][lane] += yy
    totals[6][lane] += xx * x
    totals[7][lane] += xx * y
    totals[8][lane] += yy * x
    totals[9][lane] += yy * y
    totals[10][lane] += xx * xx
    totals[11][lane] += xx * xy
    totals[12][lane] += xx * yy
    totals[13][lane] += xy * yy
    totals[14][lane] += yy * yy
  }
}

pub simd fn Powers.add(edit self, batch: Batch, max_tilt: F64) {
  var totals = [[0.0; lanes]; term_count], at: Size = 0
  while at + lanes <= batch.size() {
    add_row(edit totals, max_tilt, lane => batch.at(at + lane))
    at += lanes
  }

  var last = [Sample { x: 0.0, y: 0.0, tilt: 0.0 }; lanes]
  for index in at..batch.size() { last[index - at] = batch.at(index) }
  add_row(edit totals, max_tilt, lane => last[lane])

  for term in 0..term_count {
    row = totals[term]
    @sums[term] += (row[0] + row[1]) + (row[2] + row[3])
  }
}
