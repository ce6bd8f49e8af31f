// All that's kept of one swing, which may have been recorded in several logs.
part proofs/swings

import ./attitudes { AngleTotals, Axis, Span }
import ./batches { Batch }
import ./directions { Counts, Direction }
import ./ellipses { Point }
import ./peaks { Peak }
import ./powers { Adder, Points, Powers }
import ./samples { Sample, TiltLimit }

// The sums are settled after each block of this many samples of a log, which keeps rounding small.
const block_size = 1024

pub type Swing {
  pub readonly max_tilt: TiltLimit,
  pub readonly samples_read: Int = 0,
  pub readonly counts: Counts = [0; directions.count],
  pub readonly strongest_toward: [Strongest?; directions.count] = [none; directions.count],
  pub readonly angles: AngleTotals = AngleTotals(),
  sums: Sums,
  pub readonly samples: ProofOnly<List<Sample>> = proof_only([]),  // All that have been added
}
  claim @samples_read == @samples.size
  claim every direction in 0..directions.count {
    @counts[direction] == directions.plain_count(@samples, @max_tilt, direction)
  }
  claim identical(@samples, @sums.samples()) and identical(@max_tilt, @sums.max_tilt)

  claim are_strongest_of(@strongest_toward, @samples, @max_tilt)
  claim @angles.are_of(@samples, @max_tilt)
  claim every method { identical(@max_tilt, old @max_tilt) }

spec fn are_strongest_of(strongest: [Strongest?], drawn: [Sample], max_tilt: F64) -> Bool {
  every direction, found in strongest { is_strongest_of(found, drawn, max_tilt, direction) }
}

// Whether this is the direction's strongest usable sample, or none if no such sample has a strength
spec fn is_strongest_of(found: Strongest?, drawn: [Sample], max_tilt: F64, direction: Int) -> Bool {
  if found is some(Strongest { point, index, .. }) {
    directions.is_strongest(drawn, index, max_tilt, direction)
      and identical((point.x, point.y), (drawn[index].x, drawn[index].y))
  } else {
    has_none_toward(drawn, max_tilt, direction)
  }
}

// A strength is at least 0, unless it's NaN.
spec fn has_none_toward(drawn: [Sample], max_tilt: F64, direction: Int) -> Bool {
  every sample in drawn {
    not (directions.is_counted(sample, max_tilt, direction)
      and directions.plain_strength(sample) >= 0.0)
  }
}

// Each direction's sums of powers, which are added up a block at a time
type Sums {
  adders: [Adder; directions.count] = [Adder(); directions.count],
  in_block: InBlock = 0,
  max_tilt: ProofOnly<F64>,

  // The samples, in the blocks that have ended and the one that hasn't
  blocks: ProofOnly<List<List<Sample>>> = proof_only([]),
  open: ProofOnly<List<Sample>> = proof_only([]),
}
  claim @open.size == @in_block
  claim every direction in 0..directions.count {
    @adders[direction].has_sums_of(
      blocks_toward(@blocks, @max_tilt, direction),
      points_toward(@open, @max_tilt, direction),
    )
  }
  claim every method { identical(@max_tilt, old @max_tilt) }

spec fn Sums.samples(self) -> List<Sample> { @blocks.flat_map(block => block) + @open }

// What each sample gives to one direction's sums. That's nothing if it's over the tilt limit.
spec fn points_toward(block: [Sample], max_tilt: F64, direction: Int) -> Points {
  block.map(sample => if directions.is_counted(sample, max_tilt, direction) {
    some((sample.x, sample.y))
  } else {
    none
  })
}

spec fn blocks_toward(blocks: [List<Sample>], max_tilt: F64, direction: Int) -> List<Points> {
  blocks.map(block => points_toward(block, max_tilt, direction))
}

// Whether these differ only in samples that are over the tilt limit in both
spec fn are_alike(a: [Sample], b: [Sample], max_tilt: F64) -> Bool {
  a.size == b.size and every at in 0..a.size {
    identical(a[at], b[at]) or (a[at].tilt > max_tilt and b[at].tilt > max_tilt)
  }
}

// Whatever the samples over the tilt limit read, the fit is given the very same numbers.
pub proof fn tilted_samples_never_move_the_fit(a: Swing, b: Swing) {
  require identical(a.max_tilt, b.max_tilt), a.sums.blocks.size == b.sums.blocks.size
  require every at in 0..a.sums.blocks.size {
    are_alike(a.sums.blocks[at], b.sums.blocks[at], a.max_tilt)
  }

  require are_alike(a.sums.open, b.sums.open, a.max_tilt)
  claim identical(a.powers(), b.powers())

  prove every direction in 0..directions.count {
    identical(a.sums.adders[direction].powers(), b.sums.adders[direction].powers())
  } by {
    alike_blocks_agree(a.sums.blocks, b.sums.blocks, a.max_tilt, direction)
    alike_samples_agree(a.sums.open, b.sums.open, a.max_tilt, direction)
    powers.same_points_same_powers(
      a.sums.adders[direction],
      b.sums.adders[direction],
      blocks_toward(a.sums.blocks, a.max_tilt, direction),
      points_toward(a.sums.open, a.max_tilt, direction),
    )
  }
}

// Samples over the tilt limit can be added or removed anywhere, and the means stay the same, as do
// the lowest and highest of the runs. Those are all that a warning goes by.
pub proof fn tilted_samples_never_move_warning_figures(a: Swing, b: Swing) {
  require identical(a.max_tilt, b.max_tilt), every count in a.counts { count > 0 }
  require identical(within(a.samples, a.max_tilt), within(b.samples, b.max_tilt))
  claim every axis: Axis {
    if a.mean_angle(axis) returns first {
      if b.mean_angle(axis) returns second { first == second }
    }
  }

  claim every axis: Axis {
    if a.angle_range(axis) returns first {
      if b.angle_range(axis) returns second { first == second }
    }
  }

  prove every direction in 0..directions.count { b.counts[direction] > 0 } by {
    tilted_samples_add_nothing(b.samples, b.max_tilt, direction)
  }

  run_means_agree(a, b, :pitch, 0, 24)
  run_means_agree(a, b, :roll, 0, 24)
  prove every axis: Axis {
    every first in 0..24 {
      if a.mean_angle(axis, first, 6) returns one {
        if b.mean_angle(axis, first, 6) returns other { one == other }
      }
    }
  } by {
    run_means_agree(a, b, axis, first, 6)
  }
}

spec fn within(drawn: [Sample], max_tilt: F64) -> List<Sample> {
  drawn.filter(sample => sample.tilt <= max_tilt)
}

type InBlock = Int where 0 <= it <= block_size

// A direction's strongest usable sample, with its index in the swing and where it was logged. One
// spike can drag the whole fit toward it.
pub data Strongest { point: Point, index: Int, place: Text }

fn strength_of(found: Strongest?) -> F64 {
  Strongest { point, .. } = found else return peaks.no_strength
  samples.strength(point.x, point.y)
}

pub fn Swing.new(max_tilt: TiltLimit) -> Swing {
  Swing { max_tilt, sums: Sums { max_tilt: proof_only(max_tilt) } }
}

pub fn Swing.samples_used(self) -> Int { @counts.sum() }

// Each direction has the same weight in the fit. Otherwise a logger that was left running on one
// heading would bend the ellipse toward the noise there, by several degrees.
pub fn Swing.powers(self) -> Powers { Powers.balanced(@sums.adders.map(adder => adder.powers())) }

// Returns the mean pitch or roll of `span` directions from `first` on, or else of them all, in
// tenths of a degree. Every direction has to have a sample.
pub fn Swing.mean_angle(
  self,
  axis: Axis,
  first: Direction = 0,
  span: Span = directions.count,
) -> Int {
  @angles.mean(@counts, axis, first, span)
}

// A quarter of a circle is long enough for the waves to average out.
const run_span = 6

// Returns the lowest and the highest mean of any run of six neighboring directions.
pub fn Swing.angle_range(self, axis: Axis) -> (Int, Int) {
  require every count in @counts { count > 0 }
  claim every first in 0..24 { result.0 <= @mean_angle(axis, first, 6) <= result.1 }
  claim any first in 0..24 { result.0 == @mean_angle(axis, first, 6) }
  claim any first in 0..24 { result.1 == @mean_angle(axis, first, 6) }

  means = List.filled_by(directions.count, first => @mean_angle(axis, first, run_span))
  (some(lowest), some(highest)) = (means.min(), means.max()) else panic("there are 24 runs")
  (lowest, highest)
}

// `place_of` says where the sample at an index of the batch was logged.
pub fn Swing.add(edit self, batch: Batch, place_of: fn(Int) -> Text) {
  require batch.max_tilt == @max_tilt
  claim identical(@samples, old @samples + batch.samples)
  claim every direction in 0..directions.count {
    @counts[direction]
      == (old @counts)[direction] + directions.samples_toward(batch.labels, batch.size, direction)
  }

  var at: Size = 0
  while at < batch.size {
    invariant identical(@sums.samples(), @samples + batch.samples[..at])
    invariant every direction in 0..directions.count {
      @counts[direction]
        == (old @counts)[direction] + directions.samples_toward(batch.labels, at, direction)
    }

    end = min(at + block_size - @sums.in_block, batch.size)
    @sums.add_to_block(batch, at, end, edit @counts)
    at = end
  }

  prove every direction in 0..directions.count {
    directions.samples_toward(batch.labels, batch.size, direction)
      == directions.plain_count(batch.samples, @max_tilt, direction)
  } by {
    labels_give_plain_count(batch, 0, batch.size, batch.size, @max_tilt, direction)
  }

  add_peaks(edit @strongest_toward, batch, @samples_read, @samples, place_of)
  @angles.add(batch.angles)
  @samples_read += batch.size
  @samples = proof_only(@samples + batch.samples)
}

// The batch follows `size` samples, which are `before`. An earlier one wins a tie.
fn add_peaks(
  edit strongest: [Strongest?; directions.count],
  batch: Batch,
  size: Int,
  before: ProofOnly<List<Sample>>,
  place_of: fn(Int) -> Text,
) {
  proved require size == before.size, are_strongest_of(strongest, before, batch.max_tilt)
  claim are_strongest_of(strongest, before + batch.samples, batch.max_tilt)

  for direction, Peak { strength, index } in batch.peaks {
    spec earlier = strongest[direction]
    if strength > strength_of(strongest[direction]) {
      point = Point { x: batch.xs[index], y: batch.ys[index] }
      strongest[direction] = Strongest { point, index: size + index, place: place_of(index) }
    }

    proof stronger_wins(earlier, strongest[direction], before, batch, direction)
  }
}

// The end of a log ends a block too.
pub fn Swing.end_block(edit self) {
  claim identical(@samples, old @samples)

  @sums.end_block()
}

// Also adds the samples to `totals`, which has a count for each direction.
fn Sums.add_to_block(edit self, batch: Batch, start: Size, end: Size, edit totals: Counts) {
  require start <= end <= batch.size, @in_block + end - start <= block_size
  proved require batch.max_tilt == @max_tilt
  claim identical(@samples(), (old self).samples() + batch.samples[start..end])
  claim every direction in 0..directions.count {
    totals[direction] - (old totals)[direction]
      == directions.samples_toward(batch.labels, end, direction)
        - directions.samples_toward(batch.labels, start, direction)
  }

  (xs, ys, labels) = (batch.xs[start..end], batch.ys[start..end], batch.labels[start..end])
  spec added = batch.samples[start..end]
  counts = directions.tally(labels)
  prove every direction in 0..directions.count {
    counts[direction] == directions.plain_count(added, @max_tilt, direction)
      and counts[direction]
        == directions.samples_toward(batch.labels, end, direction)
          - directions.samples_toward(batch.labels, start, direction)
  } by {
    labels_give_plain_count(batch, start, end, end - start, @max_tilt, direction)
  }

  for direction, count in counts {
    invariant every rest in direction..directions.count {
      identical(@adders[rest], (old @adders)[rest])
    }

    proof labels_choose_points(batch, start, end, @max_tilt, direction)
    totals[direction] += count
    if count > 0 {
      @adders[direction].add(xs, ys, labels, u8(direction), @in_block)
    } else {
      proof powers.adding_nothing(
        @adders[direction],
        points_toward(added, @max_tilt, direction),
        @in_block,
      )
    }
  }

  prove every direction in 0..directions.count {
    @adders[direction].has_sums_of(
      blocks_toward(@blocks, @max_tilt, direction),
      points_toward(@open + added, @max_tilt, direction),
    )
  } by {
    block_grows(
      (old @adders)[direction],
      @adders[direction],
      @blocks,
      @open,
      added,
      @max_tilt,
      direction,
    )
  }

  @open = proof_only(@open + added)
  @in_block += labels.size
  if @in_block == block_size { @end_block() }
}

fn Sums.end_block(edit self) {
  claim identical(@samples(), (old self).samples())

  for direction in 0..directions.count {
    // The adders are settled in turn, and none is touched before its own.
    invariant every done in 0..direction { @adders[done].is_settled_from((old @adders)[done]) }
    invariant every rest in direction..directions.count {
      identical(@adders[rest], (old @adders)[rest])
    }

    @adders[direction].settle()
  }

  prove every direction in 0..directions.count {
    @adders[direction].has_sums_of(blocks_toward(@blocks + [@open], @max_tilt, direction), [])
  } by {
    block_ends((old @adders)[direction], @adders[direction], @blocks, @open, @max_tilt, direction)
  }

  (@in_block, @blocks, @open) = (0, proof_only(@blocks + [@open]), proof_only([]))
}

// Returns the strongest usable sample of all, or the earliest in a tie. A field that's too weak for
// a float to hold its square doesn't count.
pub fn Swing.strongest(self) -> Strongest? {
  claim if result is some(found) { @has_within_limit(found) }
  claim result is none or any kept in @strongest_toward { identical(kept, result) }

  @strongest_toward
    .filter_map(found => found)
    .filter(found => strength_of(found) > 0.0)
    .min_by(found => (-strength_of(found), found.index))
}

// Whether this is a sample that was read, and is within the tilt limit
pub spec fn Swing.has_within_limit(self, found: Strongest) -> Bool {
  @samples.get(found.index) is some(sample)
    and sample.tilt <= @max_tilt
    and identical((sample.x, sample.y), (found.point.x, found.point.y))
}
