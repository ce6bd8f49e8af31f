// Holds level samples in columns, for the vector loops, on their way from a log to a swing.
import ./attitudes { AngleTotals }
import ./decimals { Places, Stage }
import ./directions
import ./peaks { Peaks }
import ./samples { Sample, TiltLimit }

// Each sample is labeled as it's added, so its tilt needn't be kept. The columns keep their length
// when the batch is cleared, and only the first `size` of each count.
pub type Batch {
  pub readonly max_tilt: TiltLimit,
  pub readonly size: Size = 0,
  pub readonly xs: List<F64> = [],
  pub readonly ys: List<F64> = [],
  pub readonly labels: List<u8> = [],
  pub readonly peaks: Peaks = peaks.unset,
  pub readonly angles: AngleTotals = AngleTotals(),
  skipped: List<Skipped> = [],
  pub readonly samples: ProofOnly<List<Sample>> = proof_only([]),  // As they were added
} where ys.size == xs.size and labels.size == xs.size and size <= xs.size
  claim @samples.size == @size
  claim every at in 0..@size {
    directions.stands_for(@xs[at], @ys[at], @labels[at], @samples[at], @max_tilt)
  }
  claim peaks.are_of(@peaks, @xs, @ys, @labels, @size)
  claim @angles.are_of(@samples, @max_tilt)
  claim every method { identical(@max_tilt, old @max_tilt) }

// In all, this many lines with no sample come before the sample at this index.
data Skipped { index: Size, lines: Int }

pub fn Batch.new(max_tilt: TiltLimit) -> Batch { Batch { max_tilt } }

// Room that isn't used takes no memory, whereas growing into it would leave smaller lists behind.
pub fn Batch.with_room(max_tilt: TiltLimit, size: Size) -> Batch {
  var batch = Batch(max_tilt)
  batch.xs.reserve(size)
  batch.ys.reserve(size)
  batch.labels.reserve(size)
  batch
}

pub fn Batch.of(samples: [Sample], max_tilt: TiltLimit) -> Batch {
  var batch = Batch(max_tilt)
  for sample in samples { batch.push(sample) }
  batch
}

// Whether this is `before` with just so many more samples
pub spec fn Batch.has_gained(self, before: Batch, count: Int) -> Bool {
  @size == before.size + count
    and count >= 0
    and identical(@samples[..before.size], before.samples)
    and identical(@max_tilt, before.max_tilt)
}

pub fn Batch.clear(edit self) {
  claim @samples.size == 0

  (@size, @peaks, @angles, @samples) = (0, peaks.unset, AngleTotals(), proof_only([]))
  @skipped.clear()
}

// Notes lines that have no sample of their own, such as blank ones.
pub fn Batch.skip_lines(edit self, lines: Int) {
  if edit @skipped.last() is some(last) and last.index == @size {
    last.lines += lines
  } else if lines > 0 {
    @skipped.push(Skipped { index: @size, lines: @line_count() - @size + lines })
  }
}

pub fn Batch.line_count(self) -> Int { @size + (@skipped.last()?.lines else 0) }

// The batch's first line is 1.
pub fn Batch.line_of(self, index: Int) -> Int {
  index + 1 + (@skipped.last_where(skipped => skipped.index <= index)?.lines else 0)
}

pub fn Batch.push(edit self, sample: Sample) {
  claim identical(@samples, old @samples + [sample])
  claim @size == old @size + 1 and @labels[..old @size] == (old @labels)[..old @size]
  claim every wanted in 0..directions.count {
    (@labels[old @size] == wanted) == directions.is_counted(sample, old @max_tilt, wanted)
  }

  @make_room(1)
  label = directions.label(sample.x, sample.y, sample.tilt <= @max_tilt)
  (@xs[@size], @ys[@size], @labels[@size]) = (sample.x, sample.y, u8(label))
  peaks.add_one(edit @peaks, @xs, @ys, @labels, @size)
  if label != directions.left_out { @angles.add_sample(label, sample) }
  @size += 1
  @samples = proof_only(@samples + [sample])
}

// Adds the first `count` of the stage's rows.
pub fn Batch.push_rows(edit self, edit stage: Stage, count: Size, places: Places) {
  require count <= decimals.capacity
  spec added = (old stage).rows[..count].map(row => decimals.sample_of(row, places))
  claim identical(@samples, old @samples + added)

  padded = count.round_up(decimals.group_size)
  @make_room(padded)
  (at, end) = (@size, @size + padded)
  stage.level_rows(
    count,
    places,
    @max_tilt,
    edit @xs[at..end],
    edit @ys[at..end],
    edit @labels[at..end],
    edit @angles,
  )
  peaks.add(edit @peaks, @xs, @ys, @labels, @size, @size + count)
  @size += count
  @samples = proof_only(@samples + added)
}

inline fn Batch.make_room(edit self, more: Size) {
  claim @size + more <= @xs.size

  if @size + more <= @xs.size { return }
  @xs.grow_to(@size + more, 0.0)
  @ys.grow_to(@size + more, 0.0)
  @labels.grow_to(@size + more, 0)
}
