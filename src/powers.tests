import random
import ./batches { Batch }
import ./directions
import ./samples { Sample }

fn powers_of(drawn: [Sample]) -> Powers {
  var adder = Adder()
  adder.add_usable(drawn, 0)
  adder.powers()
}

fn Adder.add_usable(edit self, drawn: [Sample], position: Size) {
  batch = Batch.of(drawn, 10.0)
  for direction in 0..directions.count {
    @add(batch.xs, batch.ys, batch.labels, u8(direction), position)
  }
}

fn plain_sum(drawn: [Sample], x_power: Int, y_power: Int) -> F64 {
  var total = 0.0
  for sample in drawn {
    if sample.tilt > 10.0 or (sample.x == 0.0 and sample.y == 0.0) { continue }
    total += sample.x.powi(x_power) * sample.y.powi(y_power)
  }

  total
}

// Small whole numbers add up without rounding, so the order of the additions can't matter.
test "each sum matches a plain loop's, however the samples are split" (
  points: List<(i8, i8, Bool)>,
  split: u8,
) {
  drawn = points.map(((x, y, is_level)) => Sample {
    x: F64(x),
    y: F64(y),
    tilt: if is_level { 10.0 } else { 10.5 },
  })

  at = Int(split) % (drawn.size + 1)
  var adder = Adder()
  adder.add_usable(drawn[..at], 0)
  if split % 2 == 0 { adder.settle() }
  adder.add_usable(drawn[at..], at)
  powers = adder.powers()
  for x_power in 0..=4 {
    for y_power in 0..=4 - x_power {
      expect powers.sum(x_power, y_power) == plain_sum(drawn, x_power, y_power)
    }
  }
}

test "a wild sample over the tilt limit adds nothing, in any lane" {
  var rng = random.new(1)
  var drawn = List.filled_by(19, _ => Sample { x: rng.normal(), y: rng.normal(), tilt: 1.0 })
  at = each(0..19)
  drawn[at] = Sample { x: 0.0, y: 0.0, tilt: 0.0 }
  without = powers_of(drawn)
  drawn[at] = Sample { x: 1e300, y: -1e300, tilt: 11.0 }
  expect powers_of(drawn) == without
  expect without.sum(0, 0) == 18.0
}

test "balanced groups count equally, and an empty one not at all" {
  crowd = powers_of(List.filled(50, Sample { x: 2.0, y: 1.0, tilt: 0.0 }))
  single = powers_of([Sample { x: -1.0, y: 3.0, tilt: 0.0 }])
  joined = Powers.balanced([crowd, Powers {}, single])
  expect joined.sum(0, 0) == 2.0 and joined.sum(3, 1) == 8.0 - 3.0
}
