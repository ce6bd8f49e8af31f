// Counts the usable samples in each direction that the compass shows. The angles are taken about
// the origin and not about a fitted center, because a yacht that never turned leaves a blob of
// noise, which surrounds its own center perfectly well.
import ./samples { Batch }

pub const count = 24
pub const degrees_each = 15

// Direction 0 is from north up to 15°, and the rest follow clockwise.
pub type Direction = Int where 0 <= it < count
pub type Counts = [Int; count]

// The tangents of 15°, 30°, 45°, 60° and 75°, which part the directions of a quadrant.
const slopes = [0.2679491924311227, 0.5773502691896257, 1.0, 1.7320508075688772, 3.732050807568877]

// The point (0, 0) has no direction, so its answer means nothing.
fn plain_direction(x: F64, y: F64) -> Direction {
  // Turn the point back into the first quadrant.
  (first, along, across) = if x > 0.0 and y >= 0.0 {
    (0, x, y)
  } else if x <= 0.0 and y > 0.0 {
    (6, y, -x)
  } else if x < 0.0 and y <= 0.0 {
    (12, -x, -y)
  } else {
    (18, -y, x)
  }

  for step in reverse 0..5 {
    if across >= along * slopes[step] { return first + step + 1 }
  }

  first
}

spec fn is_counted(batch: Batch, index: Int, max_tilt: F64, wanted: Int) -> Bool {
  0 <= index < batch.xs.size
    and batch.tilts[index] <= max_tilt
    and not (batch.xs[index] == 0.0 and batch.ys[index] == 0.0)
    and plain_direction(batch.xs[index], batch.ys[index]) == wanted
}

// How many of the first `size` samples are within the tilt limit and point in the wanted direction.
pub spec fn samples_toward(batch: Batch, size: Int, max_tilt: F64, wanted: Int) -> Int {
  if size <= 0 { return 0 }
  samples_toward(batch, size - 1, max_tilt, wanted)
    + Int(is_counted(batch, size - 1, max_tilt, wanted))
}

fn plain_counts(batch: Batch, max_tilt: F64) -> Counts {
  claim every wanted in 0..count {
    result[wanted] == samples_toward(batch, batch.size(), max_tilt, wanted)
  }

  var counts = [0; count]
  for index in 0..batch.size() {
    sample = batch.at(index)
    if sample.is_usable(max_tilt) { counts[plain_direction(sample.x, sample.y)] += 1 }
  }

  counts
}

// This only chooses between values, so that it can run in every lane of a vector at once.
inline fn direction(x: F64, y: F64) -> Direction {
  claim result == plain_direction(x, y)

  is_first = (x > 0.0) & (y >= 0.0)
  is_second = (x <= 0.0) & (y > 0.0)
  is_third = (x < 0.0) & (y <= 0.0)
  first = if is_first { 0 } else if is_second { 6 } else if is_third { 12 } else { 18 }
  along = if is_first { x } else if is_second { y } else if is_third { -x } else { -y }
  across = if is_first { y } else if is_second { -x } else if is_third { -y } else { x }

  var passed = 0
  for step in 0..5 {
    passed = if across >= along * slopes[step] { step + 1 } else { passed }
  }

  first + passed
}

spec fn are_labels_of(labels: [u8], batch: Batch, max_tilt: F64) -> Bool {
  labels.size == batch.xs.size and every index in 0..labels.size {
    every wanted in 0..count {
      (labels[index] == wanted) == is_counted(batch, index, max_tilt, wanted)
    }
  }
}

// Gives each sample a byte, which is its direction, or `count` if it isn't usable.
simd fn labels_of(batch: Batch, max_tilt: F64) -> List<u8> {
  claim are_labels_of(result, batch, max_tilt)

  var labels = List.filled(batch.size(), u8(0))
  for index in 0..batch.size() {
    sample = batch.at(index)
    found = direction(sample.x, sample.y)
    labels[index] = u8(if sample.is_usable(max_tilt) { found } else { count })
  }

  labels
}

pub data Tally { labels: List<u8>, counts: Counts }

// A vector can't add to a different counter from each lane. So this makes a pass over the labels
// for each direction, which compares 32 at a time.
pub simd fn tally(batch: Batch, max_tilt: F64) -> Tally {
  claim result.counts == plain_counts(batch, max_tilt)
  claim are_labels_of(result.labels, batch, max_tilt)
  claim every wanted in 0..count {
    result.counts[wanted] == samples_toward(batch, batch.size(), max_tilt, wanted)
  }

  labels = labels_of(batch, max_tilt)
  var counts = [0; count]
  for wanted in 0..count { counts[wanted] = labels.count(label => label == u8(wanted)) }

  Tally { labels, counts }
}
