// All that's kept of one swing, which may have been recorded in several logs.
import ./directions { Counts }
import ./ellipses { Point }
import ./powers { Powers }
import ./samples { Batch }

pub type Swing {
  pub readonly max_tilt: F64,
  pub readonly samples_read: Int = 0,
  pub readonly counts: Counts = [0; directions.count],
  pub readonly strongest: Strongest? = none,
  powers_by_direction: [Powers; directions.count] = [Powers.empty(); directions.count],
}

// The usable sample with the strongest field, and where it was logged. One spike can drag the whole
// fit toward it.
pub data Strongest { point: Point, place: Text }

pub fn Swing.new(max_tilt: F64) -> Swing { Swing { max_tilt } }

pub fn Swing.samples_used(self) -> Int { @counts.sum() }

// Each direction has the same weight in the fit. Otherwise a logger that was left running on one
// heading would bend the ellipse toward the noise there, by several degrees.
pub fn Swing.powers(self) -> Powers { Powers.balanced(@powers_by_direction) }

// `place_of` says where the sample at an index of the batch was logged.
pub fn Swing.add(edit self, batch: Batch, place_of: fn(Int) -> Text) {
  claim every direction in 0..directions.count {
    @counts[direction]
      == (old @counts)[direction]
        + directions.samples_toward(batch, batch.size(), old @max_tilt, direction)
  }

  tally = directions.tally(batch, @max_tilt)
  for direction, count in tally.counts {
    @counts[direction] += count
    if count > 0 {
      @powers_by_direction[direction].add(batch, tally.labels, u8(direction))
    }
  }

  @samples_read += batch.size()

  if @find_stronger(batch) is some(index) {
    sample = batch.at(index)
    @strongest = Strongest { point: Point { x: sample.x, y: sample.y }, place: place_of(index) }
  }
}

// Finds the batch's strongest usable sample, if it beats all those before it.
fn Swing.find_stronger(self, batch: Batch) -> Int? {
  var found: Int? = none, record = 0.0
  if @strongest is some(Strongest { point, .. }) { record = point.x * point.x + point.y * point.y }
  for index in 0..batch.size() {
    sample = batch.at(index)
    squared = sample.x * sample.x + sample.y * sample.y
    if squared > record and sample.is_usable(@max_tilt) { (found, record) = (index, squared) }
  }

  found
}
