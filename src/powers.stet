// Sums the products x^i y^j over some samples, up to the fourth degree. These 15 numbers are
// all that the fit needs, so a log of any length is read in constant memory.
part proofs/powers

import masks

const term_count = 15
const lanes = 4

// The sums are in order of degree, and then of the power of y: 1, x, y, x², xy, y², x³ and so on.
pub type Powers { sums: [F64; term_count] = [0.0; term_count] }

pub fn Powers.sum(self, x_power: Int, y_power: Int) -> F64 {
  require 0 <= x_power <= 4, 0 <= y_power <= 4, x_power + y_power <= 4

  degree = x_power + y_power
  @sums[degree * (degree + 1) / 2 + y_power]
}

// Joins groups of samples so that each group weighs 1, however many samples it has.
pub fn Powers.balanced(groups: [Powers]) -> Powers {
  var joined = Powers {}
  for group in groups {
    size = group.sum(0, 0)
    if size == 0.0 { continue }
    for term in 0..term_count { joined.sums[term] += group.sums[term] / size }
  }

  joined
}

// Two terms for each of the samples that are worked on side by side. That fills the widest vector.
type Row = [F64; 2 * lanes]

const row_count = 8

// Where each term after the first is added up, as twice its row, plus 1 for the second half. The
// last two rows have their term in both halves.
const homes = [0, 1, 2, 12, 3, 4, 6, 5, 7, 8, 10, 14, 11, 9]

// Powers that are still being added up. A sample goes to the lane that its position in the log
// picks, and `settle` moves the lanes to the sums. So the rounding doesn't depend on how the log is
// cut into batches.
pub type Adder {
  settled: Powers = Powers {},
  totals: [Row; row_count] = [[0.0; 2 * lanes]; row_count],
  unsettled: Int = 0,  // How many samples are in `totals`
}
  claim has_no_minus_zero(@totals)

pub fn Adder.new() -> Adder { Adder {} }

// What each sample of a run gives to the sums, which is nothing unless it's chosen
pub type Points = List<(F64, F64)?>

pub spec fn chosen_points(xs: [F64], ys: [F64], labels: [u8], wanted: Int) -> Points {
  require xs.size == labels.size, ys.size == labels.size

  range_list(0, labels.size)
    .map(at => if labels[at] == wanted { some((xs[at], ys[at])) } else { none })
}

// Each term after the first, in the order of the sums
spec fn product(term: Int, x: F64, y: F64) -> F64 {
  (xx, xy, yy) = (x * x, x * y, y * y)
  match term {
    1 => x
    2 => y
    3 => xx
    4 => xy
    5 => yy
    6 => xx * x
    7 => xx * y
    8 => yy * x
    9 => yy * y
    10 => xx * xx
    11 => xx * xy
    12 => xx * yy
    13 => yy * xy
    else => yy * yy
  }
}

// The plain loop. Of the first `size` points, it adds those whose positions are in the lane.
spec fn lane_sum(
  start: F64,
  points: Points,
  size: Int,
  position: Int,
  term: Int,
  lane: Int,
) -> F64 {
  decreases size

  if size <= 0 { return start }
  before = lane_sum(start, points, size - 1, position, term, lane)
  if points.get(size - 1) is some(some((x, y))) and (position + size - 1).floor_mod(lanes) == lane {
    before + product(term, x, y)
  } else {
    before
  }
}

// Whether this is what the plain loop makes of `before` and these points, in every bit
pub spec fn Adder.has_added(self, before: Adder, points: Points, position: Int) -> Bool {
  identical(@settled, before.settled)
    and @unsettled == before.unsettled + points.count(point => point is not none)
    and has_summed(@totals, before.totals, points, points.size, position)
}

spec fn block_sum(block: Points, term: Int) -> F64 {
  if term == 0 {
    return F64(min(block.count(point => point is not none), Int.max_value()))
  }

  four = [0, 1, 2, 3].map(lane => lane_sum(0.0, block, block.size, 0, term, lane))
  (four[0] + four[1]) + (four[2] + four[3])
}

spec fn settled_sum(blocks: [Points], term: Int) -> F64 {
  block = blocks.last() else return 0.0
  before = settled_sum(blocks[..blocks.size - 1], term)
  if block.any(point => point is not none) { before + block_sum(block, term) } else { before }
}

// Whether this has the plain sums of some settled blocks, and of one more that's still open
pub spec fn Adder.has_sums_of(self, blocks: [Points], open: Points) -> Bool {
  (every term in 0..term_count { identical(@settled.sums[term], settled_sum(blocks, term)) })
    and @unsettled == open.count(point => point is not none)
    and has_summed(@totals, no_totals, open, open.size, 0)
}

pub fn Adder.powers(self) -> Powers {
  claim every term in 0..term_count {
    identical(result.sums[term], @settled.sums[term] + @open_sum(term))
  }

  var powers = copy @settled
  powers.sums[0] += F64(@unsettled)
  for index, home in homes {
    four = @totals[home / 2][home % 2 * lanes..]
    powers.sums[index + 1] += (four[0] + four[1]) + (four[2] + four[3])
  }

  powers
}

pub inline fn Adder.settle(edit self) {
  claim @is_settled_from(old self)

  if @unsettled > 0 { self = Adder { settled: @powers() } }
}

// `point_in` gives the x and y for each lane. One that's (0, 0) adds nothing.
inline fn add_row(edit totals: [Row; row_count], point_in: fn(Int) -> (F64, F64)) {
  claim every term in 1..term_count {
    every lane in 0..lanes {
      identical(
        cell(totals, term, lane),
        cell(old totals, term, lane) + product(term, point_in(lane).0, point_in(lane).1),
      )
    }
  }

  var xs: Row = [0.0; 2 * lanes], ys: Row = [0.0; 2 * lanes], squares: Row = [0.0; 2 * lanes]
  for k in 0..2 * lanes { (xs[k], ys[k]) = point_in(k % lanes) }
  for k in 0..2 * lanes {
    own = if k < lanes { xs[k] } else { ys[k] }
    squares[k] = own * own
    totals[0][k] += own
  }

  for k in 0..2 * lanes {
    (square, xy) = (squares[k], xs[k] * ys[k])
    totals[1][k] += square
    totals[2][k] += square * xs[k]
    totals[3][k] += square * ys[k]
    totals[4][k] += square * square
    totals[5][k] += square * xy
    totals[6][k] += xy
    totals[7][k] += square * squares[k ^ lanes]
  }
}

// Adds the samples that have the wanted label. `position` is that of the first sample in its log.
pub fn Adder.add(edit self, xs: [F64], ys: [F64], labels: [u8], wanted: u8, position: Size) {
  require xs.size == labels.size, ys.size == labels.size
  claim @has_added(old self, chosen_points(xs, ys, labels, wanted), position)

  start = min((-position).floor_mod(lanes), labels.size)
  end = labels.size - (labels.size - start) % span
  spec points = chosen_points(xs, ys, labels, wanted)
  proof {
    chosen_slice(xs, ys, labels, wanted, 0, start)
    chosen_slice(xs, ys, labels, wanted, end, labels.size)
  }

  @add_singly(xs[..start], ys[..start], labels[..start], wanted, position)
  spec aligned = self
  @add_spans(xs[start..end], ys[start..end], labels[start..end], wanted)
  proof runs_join(old self, aligned, self, points[..start], points[start..end], position, 0)
  spec spanned = self
  @add_singly(xs[end..], ys[end..], labels[end..], wanted, position + end)
  proof runs_join(old self, spanned, self, points[..end], points[end..], position, position + end)
}

simd fn Adder.add_singly(
  edit self,
  xs: [F64],
  ys: [F64],
  labels: [u8],
  wanted: u8,
  position: Size,
) {
  require xs.size == labels.size, ys.size == labels.size
  spec points = chosen_points(xs, ys, labels, wanted)
  claim @has_added(old self, points, position)

  for index, label in labels {
    // The totals are the plain loop's, as far as `index`.
    invariant has_summed(@totals, old @totals, points, index, position)
      and has_no_minus_zero(@totals)

    if label != wanted { continue }
    own_lane = (position + index) % lanes
    point = (xs[index], ys[index])
    spec before = @totals
    add_row(edit @totals, lane => if lane == own_lane { point } else { (0.0, 0.0) })
    proof one_more(@totals, before, old @totals, points, index, position, point)
    @unsettled += 1
  }
}

// In a slow turn, most spans of this many samples have only the wanted label, or don't have it.
const span = 32

simd fn Adder.add_spans(edit self, xs: [F64], ys: [F64], labels: [u8], wanted: u8) {
  require xs.size == labels.size, ys.size == labels.size
  proved require labels.size % span == 0
  spec points = chosen_points(xs, ys, labels, wanted)
  claim @has_added(old self, points, 0)

  // With a plain copy in or out, the compiler stores the totals after every span.
  var totals = [[0.0; 2 * lanes]; row_count]
  for row in 0..row_count {
    for k in 0..2 * lanes { totals[row][k] = @totals[row][k] }
  }

  var added = 0, at: Size = 0
  while at + span <= labels.size {
    invariant at % span == 0 and added == points[..at].count(point => point is not none)
    invariant has_summed(totals, old @totals, points, at, 0) and has_no_minus_zero(totals)

    // The batch may have been filled by another core.
    for ahead in 256..256 + span by 8 {
      xs.prefetch(at + ahead)
      ys.prefetch(at + ahead)
    }

    chosen = masks.bitmask_x32(k => labels[at + k] == wanted)
    if chosen == 0xffff_ffff {
      for first in 0..span by lanes {
        invariant has_summed(totals, old @totals, points, at + first, 0)
          and has_no_minus_zero(totals)

        spec before = totals
        add_row(edit totals, lane => (xs[at + first + lane], ys[at + first + lane]))
        proof four_more(totals, before, old @totals, points, at + first)
      }
    } else if chosen != 0 {
      var chosen_xs = [0.0; span], chosen_ys = [0.0; span]
      for k in 0..span {
        (x, y, is_chosen) = (xs[at + k], ys[at + k], labels[at + k] == wanted)
        (chosen_xs[k], chosen_ys[k]) =
          (if is_chosen { x } else { 0.0 }, if is_chosen { y } else { 0.0 })
      }

      prove every k in 0..span {
        identical((chosen_xs[k], chosen_ys[k]), or_zero(points[at + k]))
      }

      for first in 0..span by lanes {
        spec before = totals
        add_row(edit totals, lane => (chosen_xs[first + lane], chosen_ys[first + lane]))
        proof four_more(totals, before, old @totals, points, at + first)
      }
    } else {
      proof none_more(totals, old @totals, points, at, at + span, 0)
    }

    prove chosen.count_ones() == points[at..at + span].count(point => point is not none)

    added += chosen.count_ones()
    at += span
  }

  for row in 0..row_count {
    for k in 0..2 * lanes { @totals[row][k] = totals[row][k] }
  }

  @unsettled += added
}
