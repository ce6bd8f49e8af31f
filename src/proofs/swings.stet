// Why what's worked out from a batch's columns is what its samples would give one at a time.
part of swings

proof fn labels_give_plain_count(
  batch: Batch,
  start: Int,
  end: Int,
  size: Int,
  max_tilt: F64,
  direction: Int,
) {
  require 0 <= start, 0 <= size, start + size <= end <= batch.size
  require batch.max_tilt == max_tilt, 0 <= direction < directions.count
  decreases size

  spec found = directions.samples_toward(batch.labels[start..end], size, direction)
  claim found == directions.plain_count(batch.samples[start..start + size], max_tilt, direction)
  claim found
    == directions.samples_toward(batch.labels, start + size, direction)
      - directions.samples_toward(batch.labels, start, direction)

  if size > 0 {
    labels_give_plain_count(batch, start, end, size - 1, max_tilt, direction)
  }
}

proof fn labels_choose_points(batch: Batch, start: Int, end: Int, max_tilt: F64, direction: Int) {
  require 0 <= start <= end <= batch.size,
    batch.max_tilt == max_tilt,
    0 <= direction < directions.count
  claim identical(
    powers.chosen_points(
      batch.xs[start..end],
      batch.ys[start..end],
      batch.labels[start..end],
      direction,
    ),
    points_toward(batch.samples[start..end], max_tilt, direction),
  )
}

proof fn block_grows(
  before: Adder,
  after: Adder,
  blocks: [List<Sample>],
  open: [Sample],
  added: [Sample],
  max_tilt: F64,
  direction: Int,
) {
  spec ended = blocks_toward(blocks, max_tilt, direction)
  spec (first, more) =
    (points_toward(open, max_tilt, direction), points_toward(added, max_tilt, direction))

  require before.has_sums_of(ended, first), after.has_added(before, more, open.size)

  claim after.has_sums_of(ended, points_toward(open + added, max_tilt, direction))

  powers.adding_extends(before, after, ended, first, more)
}

proof fn block_ends(
  before: Adder,
  after: Adder,
  blocks: [List<Sample>],
  open: [Sample],
  max_tilt: F64,
  direction: Int,
) {
  spec (ended, last) =
    (blocks_toward(blocks, max_tilt, direction), points_toward(open, max_tilt, direction))

  require before.has_sums_of(ended, last), after.is_settled_from(before)

  claim after.has_sums_of(blocks_toward(blocks + [open], max_tilt, direction), [])

  powers.settling_closes(before, after, ended, last)
}

proof fn alike_samples_agree(a: [Sample], b: [Sample], max_tilt: F64, direction: Int) {
  require are_alike(a, b, max_tilt)
  claim identical(points_toward(a, max_tilt, direction), points_toward(b, max_tilt, direction))
}

proof fn alike_blocks_agree(a: [List<Sample>], b: [List<Sample>], max_tilt: F64, direction: Int) {
  require a.size == b.size, every at in 0..a.size { are_alike(a[at], b[at], max_tilt) }
  claim identical(blocks_toward(a, max_tilt, direction), blocks_toward(b, max_tilt, direction))
}

proof fn peak_is_strongest(batch: Batch, direction: Int) {
  require 0 <= direction < directions.count

  spec (strength, index) = (batch.peaks[direction].strength, batch.peaks[direction].index)
  claim if strength >= 0.0 {
    directions.is_strongest(batch.samples, index, batch.max_tilt, direction)
      and identical(strength, directions.plain_strength(batch.samples[index]))
      and identical(batch.xs[index], batch.samples[index].x)
      and identical(batch.ys[index], batch.samples[index].y)
  } else {
    strength == peaks.no_strength and has_none_toward(batch.samples, batch.max_tilt, direction)
  }
}

proof fn stronger_wins(
  earlier: Strongest?,
  later: Strongest?,
  before: [Sample],
  batch: Batch,
  direction: Int,
) {
  require 0 <= direction < directions.count
  require is_strongest_of(earlier, before, batch.max_tilt, direction)

  spec peak = batch.peaks[direction]

  require if peak.strength > strength_of(earlier) {
    later is some(Strongest { point, index, .. })
      and index == before.size + peak.index
      and peak.index < batch.size
      and identical((point.x, point.y), (batch.xs[peak.index], batch.ys[peak.index]))
  } else {
    identical(later, earlier)
  }

  claim is_strongest_of(later, before + batch.samples, batch.max_tilt, direction)

  peak_is_strongest(batch, direction)
}

proof fn tilted_samples_add_nothing(drawn: [Sample], max_tilt: F64, direction: Int) {
  spec kept = within(drawn, max_tilt)
  claim directions.plain_count(kept, max_tilt, direction)
    == directions.plain_count(drawn, max_tilt, direction)
  claim attitudes.plain_total(kept, max_tilt, direction, :pitch)
    == attitudes.plain_total(drawn, max_tilt, direction, :pitch)
  claim attitudes.plain_total(kept, max_tilt, direction, :roll)
    == attitudes.plain_total(drawn, max_tilt, direction, :roll)
}

proof fn run_means_agree(a: Swing, b: Swing, axis: Axis, first: Direction, span: Span) {
  require identical(a.max_tilt, b.max_tilt), every count in a.counts { count > 0 }
  require identical(within(a.samples, a.max_tilt), within(b.samples, b.max_tilt))
  claim if a.mean_angle(axis, first, span) returns one {
    if b.mean_angle(axis, first, span) returns other { one == other }
  }

  prove every direction in 0..directions.count {
    a.counts[direction] == b.counts[direction]
      and a.angles.exact(direction, axis) == b.angles.exact(direction, axis)
  } by {
    tilted_samples_add_nothing(a.samples, a.max_tilt, direction)
    tilted_samples_add_nothing(b.samples, b.max_tilt, direction)
  }

  // So the directions' means add up alike.
  prove a.angles.sum_of_means(a.counts, axis, first, span)
    == b.angles.sum_of_means(b.counts, axis, first, span)
}
