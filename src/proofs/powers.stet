// Why the vector loops give the plain loop's sums. They add zeros for the samples that it skips,
// which changes nothing unless a total is -0.0, and none ever is.
part of powers

type LaneTotals = [Row; row_count]

spec fn cell(totals: LaneTotals, term: Int, lane: Int) -> F64 {
  require 1 <= term < term_count, 0 <= lane < lanes

  home = homes[term - 1]
  totals[home / 2][home % 2 * lanes + lane]
}

spec fn has_no_minus_zero(totals: LaneTotals) -> Bool {
  every term in 1..term_count {
    every lane in 0..lanes { not identical(cell(totals, term, lane), -0.0) }
  }
}

spec fn has_summed(
  totals: LaneTotals,
  start: LaneTotals,
  points: Points,
  size: Int,
  position: Int,
) -> Bool {
  every term in 1..term_count {
    every lane in 0..lanes {
      identical(
        cell(totals, term, lane),
        lane_sum(cell(start, term, lane), points, size, position, term, lane),
      )
    }
  }
}

spec fn or_zero(point: (F64, F64)?) -> (F64, F64) { point else (0.0, 0.0) }

proof fn zero_adds_nothing(total: F64, term: Int, other: F64) {
  require not identical(total, -0.0)
  claim identical(total + product(term, 0.0, 0.0), total)
  claim not identical(total + other, -0.0)
}

proof fn one_more(
  totals: LaneTotals,
  before: LaneTotals,
  start: LaneTotals,
  points: Points,
  at: Int,
  position: Int,
  point: (F64, F64),
) {
  require 0 <= at < points.size, 0 <= position, identical(points[at], some(point))
  require has_summed(before, start, points, at, position), has_no_minus_zero(before)
  require every term in 1..term_count {
    every lane in 0..lanes {
      spec given = if lane == (position + at) % lanes { point } else { (0.0, 0.0) }
      identical(
        cell(totals, term, lane),
        cell(before, term, lane) + product(term, given.0, given.1),
      )
    }
  }

  claim has_summed(totals, start, points, at + 1, position), has_no_minus_zero(totals)

  prove every term in 1..term_count {
    every lane in 0..lanes {
      identical(
        cell(totals, term, lane),
        lane_sum(cell(start, term, lane), points, at + 1, position, term, lane),
      ) and not identical(cell(totals, term, lane), -0.0)
    }
  } by {
    zero_adds_nothing(cell(before, term, lane), term, product(term, point.0, point.1))
  }
}

proof fn four_more(
  totals: LaneTotals,
  before: LaneTotals,
  start: LaneTotals,
  points: Points,
  at: Int,
) {
  require 0 <= at, at + lanes <= points.size, at % lanes == 0
  require has_summed(before, start, points, at, 0), has_no_minus_zero(before)
  require every term in 1..term_count {
    every lane in 0..lanes {
      spec given = or_zero(points[at + lane])
      identical(
        cell(totals, term, lane),
        cell(before, term, lane) + product(term, given.0, given.1),
      )
    }
  }

  claim has_summed(totals, start, points, at + lanes, 0), has_no_minus_zero(totals)

  prove every term in 1..term_count {
    every lane in 0..lanes {
      identical(
        cell(totals, term, lane),
        lane_sum(cell(start, term, lane), points, at + lanes, 0, term, lane),
      ) and not identical(cell(totals, term, lane), -0.0)
    }
  } by {
    spec given = or_zero(points[at + lane])
    zero_adds_nothing(cell(before, term, lane), term, product(term, given.0, given.1))
    unfold lane_sum(cell(start, term, lane), points, at + lanes, 0, term, lane) 4
  }
}

proof fn none_more(
  totals: LaneTotals,
  start: LaneTotals,
  points: Points,
  from: Int,
  to: Int,
  position: Int,
) {
  require 0 <= from <= to <= points.size, every at in from..to { points[at] is none }
  require has_summed(totals, start, points, from, position)
  claim has_summed(totals, start, points, to, position)
}

proof fn chosen_slice(xs: [F64], ys: [F64], labels: [u8], wanted: Int, from: Int, to: Int) {
  require xs.size == labels.size, ys.size == labels.size, 0 <= from <= to <= labels.size
  claim identical(
    chosen_points(xs[from..to], ys[from..to], labels[from..to], wanted),
    chosen_points(xs, ys, labels, wanted)[from..to],
  )
}

proof fn lanes_join(
  start: F64,
  a: Points,
  b: Points,
  size: Int,
  position: Int,
  next: Int,
  term: Int,
  lane: Int,
) {
  require 0 <= size <= b.size,
    size == 0 or (position + a.size).floor_mod(lanes) == next.floor_mod(lanes)
  decreases size
  claim identical(
    lane_sum(start, a + b, a.size + size, position, term, lane),
    lane_sum(lane_sum(start, a, a.size, position, term, lane), b, size, next, term, lane),
  )

  if size > 0 {
    lanes_join(start, a, b, size - 1, position, next, term, lane)
  }
}

// So the sums don't depend on where a log is cut.
pub proof fn runs_join(
  first: Adder,
  second: Adder,
  third: Adder,
  a: Points,
  b: Points,
  position: Int,
  next: Int,
) {
  require second.has_added(first, a, position), third.has_added(second, b, next)
  require b.size == 0 or (position + a.size).floor_mod(lanes) == next.floor_mod(lanes)
  claim third.has_added(first, a + b, position)

  prove every term in 1..term_count {
    every lane in 0..lanes {
      identical(
        cell(third.totals, term, lane),
        lane_sum(cell(first.totals, term, lane), a + b, a.size + b.size, position, term, lane),
      )
    }
  } by {
    lanes_join(cell(first.totals, term, lane), a, b, b.size, position, next, term, lane)
  }
}

const no_totals: LaneTotals = [[0.0; 2 * lanes]; row_count]

spec fn Adder.open_sum(self, term: Int) -> F64 {
  require 0 <= term < term_count

  if term == 0 { return F64(@unsettled) }
  (cell(@totals, term, 0) + cell(@totals, term, 1))
    + (cell(@totals, term, 2) + cell(@totals, term, 3))
}

pub spec fn Adder.is_settled_from(self, before: Adder) -> Bool {
  if before.unsettled <= 0 { return identical(self, before) }
  @unsettled == 0 and identical(@totals, no_totals) and every term in 0..term_count {
    identical(@settled.sums[term], before.settled.sums[term] + before.open_sum(term))
  }
}

pub proof fn adding_nothing(adder: Adder, points: Points, position: Int) {
  require every point in points { point is none }
  claim adder.has_added(adder, points, position)
}

pub proof fn adding_extends(
  before: Adder,
  after: Adder,
  blocks: [Points],
  open: Points,
  more: Points,
) {
  require before.has_sums_of(blocks, open), after.has_added(before, more, open.size)
  claim after.has_sums_of(blocks, open + more)

  prove every term in 1..term_count {
    every lane in 0..lanes {
      identical(
        cell(after.totals, term, lane),
        lane_sum(cell(no_totals, term, lane), open + more, open.size + more.size, 0, term, lane),
      )
    }
  } by {
    lanes_join(cell(no_totals, term, lane), open, more, more.size, 0, open.size, term, lane)
  }
}

pub proof fn settling_closes(before: Adder, after: Adder, blocks: [Points], open: Points) {
  require before.has_sums_of(blocks, open), after.is_settled_from(before)
  claim after.has_sums_of(blocks + [open], [])

  prove every term in 0..term_count {
    identical(after.settled.sums[term], settled_sum(blocks + [open], term))
  }

  if before.unsettled == 0 { none_more(no_totals, no_totals, open, 0, open.size, 0) }
}

pub proof fn same_points_same_powers(a: Adder, b: Adder, blocks: [Points], open: Points) {
  require a.has_sums_of(blocks, open), b.has_sums_of(blocks, open)
  claim identical(a.powers(), b.powers())
}
