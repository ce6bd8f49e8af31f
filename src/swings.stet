// All that's kept of one swing, which may have been recorded in several logs.
part proofs/swings

import ./batches { Batch }
import ./directions { Counts }
import ./ellipses { Point }
import ./powers { Adder, Powers }
import ./samples { Sample, TiltLimit }

// The sums are settled after each block of this many samples of a log, which keeps rounding small.
const block_size = 1024

pub type Swing {
  pub readonly max_tilt: TiltLimit,
  pub readonly samples_read: Int = 0,
  pub readonly counts: Counts = [0; directions.count],
  pub readonly strongest: Strongest? = none,
  adders: [Adder; directions.count] = [Adder(); directions.count],
  in_block: InBlock = 0,
  pub readonly samples: ProofOnly<List<Sample>> = proof_only([]),  // All that have been added
}
  claim @samples_read == @samples.size
  claim every direction in 0..directions.count {
    @counts[direction] == directions.plain_count(@samples, @max_tilt, direction)
  }
  claim every method { identical(@max_tilt, old @max_tilt) }

type InBlock = Int where 0 <= it < block_size

// The usable sample with the strongest field, and where it was logged. One spike can drag the whole
// fit toward it.
pub data Strongest { point: Point, place: Text }

pub fn Swing.new(max_tilt: TiltLimit) -> Swing { Swing { max_tilt } }

pub fn Swing.samples_used(self) -> Int { @counts.sum() }

// Each direction has the same weight in the fit. Otherwise a logger that was left running on one
// heading would bend the ellipse toward the noise there, by several degrees.
pub fn Swing.powers(self) -> Powers { Powers.balanced(@adders.map(adder => adder.powers())) }

// `place_of` says where the sample at an index of the batch was logged.
pub fn Swing.add(edit self, batch: Batch, place_of: fn(Int) -> Text) {
  require batch.max_tilt == @max_tilt
  claim identical(@samples, old @samples + batch.samples)
  claim every direction in 0..directions.count {
    @counts[direction]
      == (old @counts)[direction] + directions.samples_toward(batch.labels, batch.size, direction)
  }

  var at: Size = 0
  while at < batch.size {
    invariant identical(@samples, old @samples + batch.samples[..at])
    invariant every direction in 0..directions.count {
      @counts[direction]
        == (old @counts)[direction] + directions.samples_toward(batch.labels, at, direction)
    }

    end = min(at + block_size - @in_block, batch.size)
    @add_to_block(batch, at, end)
    at = end
  }

  if batch.peak > @record() {
    index = batch.find_peak() else panic("a batch's peak is one of its samples'")
    point = Point { x: batch.xs[index], y: batch.ys[index] }
    @strongest = Strongest { point, place: place_of(index) }
  }
}

fn Swing.add_to_block(edit self, batch: Batch, start: Size, end: Size) {
  require start <= end <= batch.size, @in_block + end - start <= block_size
  proved require batch.max_tilt == @max_tilt
  claim identical(@samples, old @samples + batch.samples[start..end])
  claim every direction in 0..directions.count {
    @counts[direction] - (old @counts)[direction]
      == directions.samples_toward(batch.labels, end, direction)
        - directions.samples_toward(batch.labels, start, direction)
  }

  (xs, ys, labels) = (batch.xs[start..end], batch.ys[start..end], batch.labels[start..end])
  spec added = batch.samples[start..end]
  counts = directions.tally(labels)
  prove every direction in 0..directions.count {
    counts[direction] == directions.plain_count(added, @max_tilt, direction)
      and counts[direction]
        == directions.samples_toward(batch.labels, end, direction)
          - directions.samples_toward(batch.labels, start, direction)
  } by {
    labels_give_plain_count(batch, start, end, end - start, @max_tilt, direction)
  }

  for direction, count in counts {
    @counts[direction] += count
    if count > 0 {
      @adders[direction].add(xs, ys, labels, u8(direction), @in_block)
    }
  }

  @samples_read += labels.size
  @samples = proof_only(@samples + added)
  if @in_block + labels.size == block_size { @end_block() } else { @in_block += labels.size }
}

// The end of a log ends a block too.
pub fn Swing.end_block(edit self) {
  claim identical(@samples, old @samples)

  for edit adder in @adders { adder.settle() }
  @in_block = 0
}

fn Swing.record(self) -> F64 {
  Strongest { point, .. } = @strongest else return 0.0
  samples.strength(point.x, point.y)
}
