// Sums the products x^i y^j over some samples, up to the fourth degree. These 15 numbers are
// all that the fit needs, so a log of any length is read in constant memory.
import masks

const term_count = 15
const lanes = 4

// The sums are in order of degree, and then of the power of y: 1, x, y, x², xy, y², x³ and so on.
pub type Powers { sums: [F64; term_count] = [0.0; term_count] }

pub fn Powers.sum(self, x_power: Int, y_power: Int) -> F64 {
  require 0 <= x_power <= 4, 0 <= y_power <= 4, x_power + y_power <= 4

  degree = x_power + y_power
  @sums[degree * (degree + 1) / 2 + y_power]
}

// Joins groups of samples so that each group weighs 1, however many samples it has.
pub fn Powers.balanced(groups: [Powers]) -> Powers {
  var joined = Powers {}
  for group in groups {
    size = group.sum(0, 0)
    if size == 0.0 { continue }
    for term in 0..term_count { joined.sums[term] += group.sums[term] / size }
  }

  joined
}

// One number for each of the samples that are worked on side by side.
type Row = [F64; lanes]

// Powers that are still being added up. A sample goes to the lane that its position in the log
// picks, and `settle` moves the lanes to the sums. So the rounding doesn't depend on how the log is
// cut into batches.
pub type Adder {
  settled: Powers = Powers {},
  // The first isn't used: it's `unsettled`.
  totals: [Row; term_count] = [[0.0; lanes]; term_count],
  unsettled: Int = 0,
}

pub fn Adder.new() -> Adder { Adder {} }

pub fn Adder.powers(self) -> Powers {
  var powers = copy @settled
  powers.sums[0] += F64(@unsettled)
  for term in 1..term_count {
    row = @totals[term]
    powers.sums[term] += (row[0] + row[1]) + (row[2] + row[3])
  }

  powers
}

pub inline fn Adder.settle(edit self) {
  if @unsettled > 0 { self = Adder { settled: @powers() } }
}

inline fn add_to_lane(edit totals: [Row; term_count], lane: Int, x: F64, y: F64) {
  require 0 <= lane < lanes

  (xx, xy, yy) = (x * x, x * y, y * y)
  totals[1][lane] += x
  totals[2][lane] += y
  totals[3][lane] += xx
  totals[4][lane] += xy
  totals[5][lane] += yy
  totals[6][lane] += xx * x
  totals[7][lane] += xx * y
  totals[8][lane] += yy * x
  totals[9][lane] += yy * y
  totals[10][lane] += xx * xx
  totals[11][lane] += xx * xy
  totals[12][lane] += xx * yy
  totals[13][lane] += xy * yy
  totals[14][lane] += yy * yy
}

// Adds the samples that have the wanted label. `position` is that of the first sample in its log.
pub fn Adder.add(edit self, xs: [F64], ys: [F64], labels: [u8], wanted: u8, position: Size) {
  require xs.size == labels.size, ys.size == labels.size

  start = min((-position).floor_mod(lanes), labels.size)
  end = labels.size - (labels.size - start) % span
  @add_singly(xs[..start], ys[..start], labels[..start], wanted, position)
  @add_spans(xs[start..end], ys[start..end], labels[start..end], wanted)
  @add_singly(xs[end..], ys[end..], labels[end..], wanted, position + end)
}

fn Adder.add_singly(edit self, xs: [F64], ys: [F64], labels: [u8], wanted: u8, position: Size) {
  require xs.size == labels.size, ys.size == labels.size

  for index, label in labels {
    if label != wanted { continue }
    add_to_lane(edit @totals, (position + index) % lanes, xs[index], ys[index])
    @unsettled += 1
  }
}

// In a slow turn, most spans of this many samples have only the wanted label, or don't have it.
const span = 16

simd fn Adder.add_spans(edit self, xs: [F64], ys: [F64], labels: [u8], wanted: u8) {
  require xs.size == labels.size, ys.size == labels.size

  var totals = copy @totals, added = 0, at: Size = 0
  while at + span <= labels.size {
    chosen = masks.bitmask_x16(k => labels[at + k] == wanted)
    if chosen == 0xffff {
      for row in 0..span / lanes {
        first = at + row * lanes
        for lane in 0..lanes {
          add_to_lane(edit totals, lane, xs[first + lane], ys[first + lane])
        }
      }
    } else if chosen != 0 {
      // A sample that isn't chosen is replaced by zeros, so that its lane adds nothing.
      for row in 0..span / lanes {
        first = at + row * lanes
        for lane in 0..lanes {
          (x, y) = (xs[first + lane], ys[first + lane])
          is_chosen = Int(labels[first + lane]) == Int(wanted)
          add_to_lane(
            edit totals,
            lane,
            if is_chosen { x } else { 0.0 },
            if is_chosen { y } else { 0.0 },
          )
        }
      }
    }

    added += chosen.count_ones()
    at += span
  }

  @totals = totals
  @unsettled += added
}
