// Finds the pitch and roll that a swing was made at. The angles are added up as whole numbers, so
// the totals don't depend on how a log is cut up, or on which path its rows take.
import ./directions { Counts, Direction }
import ./samples { Sample }

// A unit is 1e-12 degrees.
pub const units_per_hundredth = 10_000_000_000

// Wherever the two angles are kept side by side, they're in this order.
pub type Axis = pitch | roll

// Each direction's total pitch and roll. The fast path's share is kept in hundredths of a degree,
// which are quicker to add.
pub type AngleTotals {
  units: [[i128; 2]; directions.count] = [[0; 2]; directions.count],
  hundredths: [[Int; 2]; directions.count] = [[0; 2]; directions.count],
}

pub fn AngleTotals.new() -> AngleTotals { AngleTotals {} }

// In units
pub spec fn AngleTotals.exact(self, direction: Direction, axis: Axis) -> Int {
  @units[direction][Int(axis)] + @hundredths[direction][Int(axis)] * units_per_hundredth
}

pub fn AngleTotals.get(self, direction: Direction, axis: Axis) -> i128 {
  claim result == @exact(direction, axis)

  @units[direction][Int(axis)] + i128(@hundredths[direction][Int(axis)]) * units_per_hundredth
}

pub spec fn plain_units(sample: Sample, axis: Axis) -> Int {
  degrees = if axis is :pitch { sample.pitch } else { sample.roll }
  (degrees * 1e12).round().to_int() else 0
}

// The plain total, made one sample at a time
pub spec fn plain_total(drawn: [Sample], max_tilt: F64, direction: Int, axis: Axis) -> Int {
  drawn.sum(sample => {
    if directions.is_counted(sample, max_tilt, direction) { plain_units(sample, axis) } else { 0 }
  })
}

// Whether these are the totals of just the usable samples
pub spec fn AngleTotals.are_of(self, drawn: [Sample], max_tilt: F64) -> Bool {
  every direction in 0..directions.count {
    every axis: Axis {
      @exact(direction, axis) == plain_total(drawn, max_tilt, direction, axis)
    }
  }
}

fn to_units(degrees: F64) -> Int {
  (degrees * 1e12).round().to_int() else panic("a log's angles are within 180 degrees")
}

pub fn AngleTotals.add_sample(edit self, direction: Direction, sample: Sample) {
  @units[direction][0] += to_units(sample.pitch)
  @units[direction][1] += to_units(sample.roll)
}

// A label that isn't a direction adds nothing.
pub inline fn AngleTotals.add_hundredths(edit self, label: u8, pitch: Int, roll: Int) {
  if label >= directions.count { return }
  @hundredths[label][0] += pitch
  @hundredths[label][1] += roll
}

pub fn AngleTotals.add(edit self, more: AngleTotals) {
  claim every direction in 0..directions.count {
    every axis: Axis {
      @exact(direction, axis) == (old self).exact(direction, axis) + more.exact(direction, axis)
    }
  }

  for direction in 0..directions.count {
    for axis in Axis.all { @units[direction][Int(axis)] += more.get(direction, axis) }
  }
}

// How many neighboring directions are averaged
pub type Span = Int where 1 <= it <= directions.count

pub spec fn AngleTotals.sum_of_means(
  self,
  counts: Counts,
  axis: Axis,
  first: Int,
  span: Int,
) -> Int {
  require every count in counts { count > 0 }

  range_list(0, span).sum(step => {
    direction = (first + step).floor_mod(24)
    @exact(direction, axis) / counts[direction]
  })
}

// Averages the directions' own means, so that lying on one heading doesn't sway it. They run
// clockwise from `first`, and may cross north. The answer is in tenths of a degree.
pub fn AngleTotals.mean(self, counts: Counts, axis: Axis, first: Direction, span: Span) -> Int {
  require every count in counts { count > 0 }

  // It's within half a tenth of a degree, which is 5e10 units, of the average.
  spec error = @sum_of_means(counts, axis, first, span) - span * result * 100_000_000_000
  claim -span * 50_000_000_000 <= error < span * 50_000_000_000

  var sum: i128 = 0
  for step in 0..span {
    invariant sum == @sum_of_means(counts, axis, first, step)

    direction = (first + step) % directions.count
    sum += @get(direction, axis) / counts[direction]
  }

  divisor = span * 10 * units_per_hundredth
  Int((sum + divisor / 2).floor_div(divisor))
}
