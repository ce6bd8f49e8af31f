// All that's kept of one swing, which may have been recorded in several logs.
import ./batches { Batch }
import ./directions { Counts }
import ./ellipses { Point }
import ./powers { Adder, Powers }
import ./samples { TiltLimit }

// The sums are settled after each block of this many samples of a log, which keeps rounding small.
const block_size = 1024

pub type Swing {
  pub readonly max_tilt: TiltLimit,
  pub readonly samples_read: Int = 0,
  pub readonly counts: Counts = [0; directions.count],
  pub readonly strongest: Strongest? = none,
  adders: [Adder; directions.count] = [Adder(); directions.count],
  in_block: InBlock = 0,
}

type InBlock = Int where 0 <= it < block_size

// The usable sample with the strongest field, and where it was logged. One spike can drag the whole
// fit toward it.
pub data Strongest { point: Point, place: Text }

pub fn Swing.new(max_tilt: TiltLimit) -> Swing { Swing { max_tilt } }

pub fn Swing.samples_used(self) -> Int { @counts.sum() }

// Each direction has the same weight in the fit. Otherwise a logger that was left running on one
// heading would bend the ellipse toward the noise there, by several degrees.
pub fn Swing.powers(self) -> Powers { Powers.balanced(@adders.map(adder => adder.powers())) }

// `place_of` says where the sample at an index of the batch was logged.
pub fn Swing.add(edit self, batch: Batch, place_of: fn(Int) -> Text) {
  require batch.max_tilt == @max_tilt
  claim every direction in 0..directions.count {
    @counts[direction]
      == (old @counts)[direction] + directions.samples_toward(batch.labels, batch.size, direction)
  }

  var at: Size = 0
  while at < batch.size {
    end = min(at + block_size - @in_block, batch.size)
    @add_to_block(batch.xs[at..end], batch.ys[at..end], batch.labels[at..end])
    at = end
  }

  if batch.peak > @record() {
    index = batch.find_peak() else panic("a batch's peak is one of its samples'")
    point = Point { x: batch.xs[index], y: batch.ys[index] }
    @strongest = Strongest { point, place: place_of(index) }
  }
}

fn Swing.add_to_block(edit self, xs: [F64], ys: [F64], labels: [u8]) {
  require xs.size == labels.size, ys.size == labels.size, @in_block + labels.size <= block_size

  for direction, count in directions.tally(labels) {
    @counts[direction] += count
    if count > 0 {
      @adders[direction].add(xs, ys, labels, u8(direction), @in_block)
    }
  }

  @samples_read += labels.size
  if @in_block + labels.size == block_size { @end_block() } else { @in_block += labels.size }
}

// The end of a log ends a block too.
pub fn Swing.end_block(edit self) {
  for edit adder in @adders { adder.settle() }
  @in_block = 0
}

fn Swing.record(self) -> F64 {
  Strongest { point, .. } = @strongest else return 0.0
  samples.strength(point.x, point.y)
}
