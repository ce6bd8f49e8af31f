// Counts the usable samples in each direction that the compass shows. The angles are taken about
// the origin and not about a fitted center, because a yacht that never turned leaves a blob of
// noise, which surrounds its own center perfectly well.
import ./samples { Sample }

pub const count = 24
pub const degrees_each = 15

// Direction 0 is from north up to 15°, and the rest follow clockwise.
pub type Direction = Int where 0 <= it < count
pub type Counts = [Int; count]

// The tangents of 15°, 30°, 45°, 60° and 75°, which part the directions of a quadrant.
const slopes = [0.2679491924311227, 0.5773502691896257, 1.0, 1.7320508075688772, 3.732050807568877]

// The plain version's own copy, so that a slip in either table fails the proof that they agree.
const plain_slopes = [
  0.2679491924311227, 0.5773502691896257, 1.0, 1.7320508075688772, 3.732050807568877,
]

// The build works this out, since a proof knows no tangents.
const are_tangents: Bool = [0, 1, 2, 3, 4].all(step => {
  plain_slopes[step].is_near(F64((step + 1) * degrees_each).to_radians().tan(), 1e-15)
})

claim are_tangents and count * degrees_each == 360

// The point (0, 0) has no direction, so its answer means nothing.
fn plain_direction(x: F64, y: F64) -> Direction {
  // Turn the point back into the first quadrant.
  (first, along, across) = if x > 0.0 and y >= 0.0 {
    (0, x, y)
  } else if x <= 0.0 and y > 0.0 {
    (6, y, -x)
  } else if x < 0.0 and y <= 0.0 {
    (12, -x, -y)
  } else {
    (18, -y, x)
  }

  for step in reverse 0..5 {
    if across >= along * plain_slopes[step] { return first + step + 1 }
  }

  first
}

// Whether a sample is within the tilt limit, and points in the wanted direction.
pub spec fn is_counted(sample: Sample, max_tilt: F64, wanted: Int) -> Bool {
  sample.tilt <= max_tilt
    and not (sample.x == 0.0 and sample.y == 0.0)
    and plain_direction(sample.x, sample.y) == wanted
}

// The plain count, made one sample at a time
pub spec fn plain_count(samples: [Sample], max_tilt: F64, wanted: Int) -> Int {
  samples.count(sample => is_counted(sample, max_tilt, wanted))
}

// Whether no usable sample in this direction is stronger than the one at `index`, and no earlier
// one is as strong
pub spec fn is_strongest(drawn: [Sample], index: Int, max_tilt: F64, wanted: Int) -> Bool {
  0 <= index < drawn.size
    and is_counted(drawn[index], max_tilt, wanted)
    and plain_strength(drawn[index]) >= 0.0
    and every at in 0..drawn.size {
      if is_counted(drawn[at], max_tilt, wanted) {
        (other, own) = (plain_strength(drawn[at]), plain_strength(drawn[index]))
        not (other > own or (at < index and other >= own))
      }
    }
}

pub spec fn plain_strength(sample: Sample) -> F64 { sample.x * sample.x + sample.y * sample.y }

// This only chooses between values, so that it can run in every lane of a vector at once.
inline fn direction(x: F64, y: F64) -> Direction {
  claim result == plain_direction(x, y)

  is_first = (x > 0.0) & (y >= 0.0)
  is_second = (x <= 0.0) & (y > 0.0)
  is_third = (x < 0.0) & (y <= 0.0)
  first = if is_first { 0 } else if is_second { 6 } else if is_third { 12 } else { 18 }
  along = if is_first | is_third { x.abs() } else { y.abs() }
  across = if is_first | is_third { y.abs() } else { x.abs() }

  var passed = 0
  for step in 0..5 {
    passed = if across >= along * slopes[step] { step + 1 } else { passed }
  }

  first + passed
}

// A sample's direction, or `left_out` if it isn't usable.
pub type Label = Int where 0 <= it <= count
pub const left_out = count

// A field of zero, which some sensors log when they drop out, points nowhere.
pub spec fn plain_label(x: F64, y: F64, is_level: Bool) -> Int {
  if is_level and not (x == 0.0 and y == 0.0) { plain_direction(x, y) } else { left_out }
}

// Whether these are the sample's label and, if it's usable, its very coordinates
pub spec fn stands_for(x: F64, y: F64, label: Int, sample: Sample, max_tilt: F64) -> Bool {
  label == plain_label(sample.x, sample.y, sample.tilt <= max_tilt)
    and (label == left_out or (identical(x, sample.x) and identical(y, sample.y)))
}

pub inline fn label(x: F64, y: F64, is_level: Bool) -> Label {
  claim result == plain_label(x, y, is_level)

  found = direction(x, y)
  if is_level & ((x != 0.0) | (y != 0.0)) { found } else { left_out }
}

// How many of the first `size` labels are the wanted direction.
pub spec fn samples_toward(labels: [u8], size: Int, wanted: Int) -> Int {
  if size <= 0 { return 0 }
  samples_toward(labels, size - 1, wanted) + Int(size <= labels.size and labels[size - 1] == wanted)
}

// A vector can't add to a different counter from each lane. So this makes a pass over the labels
// for each direction, which compares 32 at a time. A yacht turns slowly, so most need no pass.
pub simd fn tally(labels: [u8]) -> Counts {
  claim every wanted in 0..count {
    result[wanted] == samples_toward(labels, labels.size, wanted)
  }

  var lowest: u8 = count, highest: u8 = 0
  for found in labels {
    lowest = min(lowest, found)
    highest = max(highest, if found < count { found } else { 0 })
  }

  var counts = [0; count]
  for wanted in Int(lowest)..=Int(highest) {
    counts[wanted] = labels.count(found => found == u8(wanted))
  }

  counts
}
