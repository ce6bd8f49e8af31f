// Sums the products x^i y^j over some samples, up to the fourth degree. These 15 numbers are
// all that the fit needs, so a log of any length is read in constant memory.
import ./samples { Batch, Sample }

const term_count = 15
const lanes = 4

// The sums are in order of degree, and then of the power of y: 1, x, y, x², xy, y², x³ and so on.
pub type Powers { sums: [F64; term_count] = [0.0; term_count] }

pub fn Powers.empty() -> Powers { Powers {} }

pub fn Powers.sum(self, x_power: Int, y_power: Int) -> F64 {
  require 0 <= x_power <= 4, 0 <= y_power <= 4, x_power + y_power <= 4

  degree = x_power + y_power
  @sums[degree * (degree + 1) / 2 + y_power]
}

// Joins groups of samples so that each group weighs 1, however many samples it has.
pub fn Powers.balanced(groups: [Powers]) -> Powers {
  var joined = Powers {}
  for group in groups {
    size = group.sum(0, 0)
    if size == 0.0 { continue }
    for term in 0..term_count { joined.sums[term] += group.sums[term] / size }
  }

  joined
}

// One number for each of the samples that are worked on side by side.
type Row = [F64; lanes]

// A sample that isn't chosen is replaced by zeros, so that its lane adds nothing and doesn't
// branch.
inline fn add_row(edit totals: [Row; term_count], sample_in: fn(Int) -> (Sample, Bool)) {
  for lane in 0..lanes {
    (sample, is_chosen) = sample_in(lane)
    one = if is_chosen { 1.0 } else { 0.0 }
    x = if is_chosen { sample.x } else { 0.0 }
    y = if is_chosen { sample.y } else { 0.0 }
    (xx, xy, yy) = (x * x, x * y, y * y)

    totals[0][lane] += one
    totals[1][lane] += x
    totals[2][lane] += y
    totals[3][lane] += xx
    totals[4][lane] += xy
    totals[5][lane] += yy
    totals[6][lane] += xx * x
    totals[7][lane] += xx * y
    totals[8][lane] += yy * x
    totals[9][lane] += yy * y
    totals[10][lane] += xx * xx
    totals[11][lane] += xx * xy
    totals[12][lane] += xx * yy
    totals[13][lane] += xy * yy
    totals[14][lane] += yy * yy
  }
}

// Adds the samples that have the wanted label.
pub simd fn Powers.add(edit self, batch: Batch, labels: [u8], wanted: u8) {
  require labels.size == batch.size()

  var totals = [[0.0; lanes]; term_count], at: Size = 0
  while at + lanes <= batch.size() {
    add_row(edit totals, lane => (batch.at(at + lane), Int(labels[at + lane]) == Int(wanted)))
    at += lanes
  }

  var last = [(Sample { x: 0.0, y: 0.0, tilt: 0.0 }, false); lanes]
  for index in at..batch.size() {
    last[index - at] = (batch.at(index), labels[index] == wanted)
  }

  add_row(edit totals, lane => last[lane])

  for term in 0..term_count {
    row = totals[term]
    @sums[term] += (row[0] + row[1]) + (row[2] + row[3])
  }
}
