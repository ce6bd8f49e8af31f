import random

fn sample_at(degrees: F64, tilt: F64) -> Sample {
  Sample { x: 10.0 * degrees.to_radians().cos(), y: 10.0 * degrees.to_radians().sin(), tilt }
}

fn counts(drawn: [Sample], max_tilt: F64) -> Counts {
  tally(drawn.map(sample => u8(label(sample.x, sample.y, sample.tilt <= max_tilt))))
}

fn plain_counts(drawn: [Sample], max_tilt: F64) -> Counts {
  var totals = [0; count]
  for sample in drawn {
    if sample.tilt > max_tilt or (sample.x == 0.0 and sample.y == 0.0) { continue }
    totals[plain_direction(sample.x, sample.y)] += 1
  }

  totals
}

fn only(wanted: Direction) -> Counts {
  var totals = [0; count]
  totals[wanted] = 1
  totals
}

test "each direction reaches from its own edge to the next one's" {
  wanted = each(0..count)
  degrees = F64(wanted * degrees_each) + each(1e-9, 7.5, 15.0 - 1e-9)
  expect counts([sample_at(degrees, 0.0)], 10.0) == only(wanted)
}

test "a point on an edge belongs to the direction that starts there" {
  zero = each(0.0, -0.0)
  edges = [
    (1.0, zero),
    (1.0, 1.0),
    (zero, 1.0),
    (-1.0, 1.0),
    (-1.0, zero),
    (-1.0, -1.0),
    (zero, -1.0),
    (1.0, -1.0),
  ]
  for eighth, (x, y) in edges {
    expect counts([Sample { x, y, tilt: 0.0 }], 10.0) == only(3 * eighth)
  }
}

test "only a sample within the tilt limit that points somewhere is counted" {
  drawn = [sample_at(20.0, 10.0), sample_at(50.0, 10.000001), Sample { x: 0.0, y: -0.0, tilt: 0.0 }]
  expect counts(drawn, 10.0) == only(1)
}

test "a long stay on one heading overflows no lane" {
  expect counts(List.filled(9001, sample_at(350.0, 0.0)), 10.0)[23] == 9001
}

test "the counts match the plain version's, and the angles that were drawn" (seed: u32, size: u8) {
  var rng = random.new(seed), drawn = List<Sample>(), expected = [0; count]
  for _ in 0..Int(size) {
    degree = rng.below(360)
    tilt = rng.below(15)
    drawn.push(sample_at(F64(degree) + 0.5, F64(tilt)))
    if tilt <= 10 { expected[degree / 15] += 1 }
  }

  expect counts(drawn, 10.0) == expected
  expect plain_counts(drawn, 10.0) == expected
}

// This uses neither table of slopes.
test "a point of any size is in the direction that its angle gives" (seed: u32) {
  var rng = random.new(seed)
  for _ in 0..100 {
    size = F64(10).powi(rng.below(61) - 30)
    edge = rng.below(count)
    offset = F64(10).powi(rng.below(14) - 12) * if rng.below(2) == 0 { 1.0 } else { -1.0 }
    angle = (F64(edge * 15) + offset).to_radians()
    wanted = if offset > 0.0 { edge } else { (edge + 23) % 24 }
    expect label(size * angle.cos(), size * angle.sin(), true) == wanted
  }
}
