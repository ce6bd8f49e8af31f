import random
import ./samples { Sample }
import ./yachts { Iron, Yacht, card_of, swing_of, usual, with_noise }
import ./alignments { Alignment, align }
import ./comparisons

fn shown_on(yacht: Yacht, magnetic: F64) -> F64 {
  sample = yacht.sample(magnetic)
  sample.y.atan2(sample.x).to_degrees()
}

fn degrees_apart(a: F64, b: F64) -> F64 { ((a - b + 180.0).floor_mod(360.0) - 180.0).abs() }

test "steering by the card gives the heading that was wanted" (iron: Iron) {
  yacht = iron.yacht()
  card = card_of(yacht.turn(0, 720))  // Strong iron leaves some directions few samples per circle.
  for line in 0..directions.count {
    heading = heading_of(line)
    degrees = F64(heading.degrees)
    expect degrees_apart(F64(card.steer(heading).degrees), shown_on(yacht, degrees)) <= 0.500001

    // The true magnetic heading is within half a tenth of the corrected one.
    magnetic = degrees + F64(card.correction(heading)) / 10.0
    expect (degrees - shown_on(yacht, magnetic - 0.050001)).floor_mod(360.0) < 1.0
    expect (shown_on(yacht, magnetic + 0.050001) - degrees).floor_mod(360.0) < 1.0
  }
}

// The sensor faces `offset` to port of the bow, so it's on the yacht's heading minus that.
test "steering by a card with an offset gives the heading that was wanted" (
  iron: Iron,
  offset: Turn,
) {
  yacht = iron.yacht()
  plain = card_of(yacht.turn(0, 720))
  card = align(plain, Alignment { offset })
  for line in 0..directions.count {
    heading = heading_of(line)
    shown = shown_on(yacht, F64(heading.degrees) - F64(offset) / 10.0)
    expect degrees_apart(F64(card.steer(heading).degrees), shown) <= 0.500001
    expect (card.correction(heading) - plain.correction(heading) - offset) % 3600 == 0
  }
}

test "steering by the true table gives the heading that was wanted" (
  iron: Iron,
  offset: Turn,
  variation: Turn,
) {
  yacht = iron.yacht()
  card = card_of(yacht.turn(0, 720)).with_offset(offset)
  turned = F64(offset + variation) / 10.0
  for line in 0..directions.count {
    heading = heading_of(line)
    degrees = F64(heading.degrees)
    steer = F64(card.steer_true(heading, variation).degrees)
    expect degrees_apart(steer, shown_on(yacht, degrees - turned)) <= 0.500001

    // The yacht's real heading is within half a degree and half a tenth of the one in the table.
    sensor = F64(card.true_heading(heading, variation).degrees) - turned
    expect (degrees - shown_on(yacht, sensor - 0.550001)).floor_mod(360.0) < 10.0
    expect (shown_on(yacht, sensor + 0.550001) - degrees).floor_mod(360.0) < 10.0
  }
}

test "a true heading or a course that a variation puts halfway goes clockwise" {
  (variation, to_true, to_steer) = each((-265, -26, 27), (265, 27, -26), (-1795, -179, 180))
  card = card_of(Yacht {}.turn())
  for line in 0..directions.count {
    expect card.true_heading(heading_of(line), variation) == Heading(15 * line + to_true)
    expect card.steer_true(heading_of(line), variation) == Heading(15 * line + to_steer)
  }
}

test "a course that an offset puts halfway goes clockwise" {
  (offset, turned) = each((45, -4), (-45, 5), (1795, -179))
  card = card_of(Yacht {}.turn()).with_offset(offset)
  for line in 0..directions.count {
    expect card.steer(heading_of(line)) == Heading(15 * line + turned)
  }
}

// Worked by hand: asin(0.2) is 11.54°, and atan(0.2) is 11.31°.
test "a magnet ahead of the sensor makes it read low on easterly headings" {
  card = card_of(Yacht { offset_x: 2.0 }.turn())
  expect [0, 90, 180, 270].map(degrees => card.correction(Heading(degrees))) == [0, 115, 0, -115]
  expect [90, 270].map(degrees => card.steer(Heading(degrees)).degrees) == [79, 281]
}

test "a logger that was left running on one heading doesn't bend the card" {
  var rng = random.new(3)
  yacht = Yacht { offset_x: 1.3, stretch: 0.06 }
  perfect = card_of(yacht.turn())
  idle = List.filled(30_000, yacht.sample(each(100.0, 180.0)))
  card = card_of(with_noise(yacht.turn(0, 1080) + idle, 0.3, edit rng))
  for line in 0..directions.count {
    expect comparisons.change(perfect, card, heading_of(line)).abs() <= 3
  }
}

test "one sample too few in any direction withholds the card" {
  start = 15 * each(0..24)
  expect card_of(Yacht {}.turn(start + 10, start + 360)).correction(Heading(start)) == 0
  expect card_of(Yacht {}.turn(start + 11, start + 360)) fails :lacks_coverage
}

test "tilted samples give no coverage" {
  tilted = Yacht {}.turn(0, 15).map(sample => Sample { ..sample, tilt: 10.1 })
  expect card_of(tilted + Yacht {}.turn(15, 360)) fails :lacks_coverage
}

test "a yacht that never turned gets no card" {
  var rng = random.new(3)
  drawn = with_noise(List.filled(2000, Yacht {}.sample(100.0)), 0.3, edit rng)
  expect card_of(drawn) fails :lacks_coverage
  expect not seems_overpowered(swing_of(drawn), usual)
}

test "readings that cover every direction but aren't an ellipse get no card" {
  var two_lines = List<Sample>()
  for x in -100..=100 {
    for y in [-1.0, 1.0] { two_lines.push(Sample { x: F64(x) / 20.0, y, tilt: 0.0 }) }
  }

  expect card_of(two_lines) fails :not_an_ellipse(some(_))
  rings = Yacht {}.turn() + Yacht {}.turn().map(s => Sample { ..s, x: s.x * 0.7, y: s.y * 0.7 })
  expect card_of(rings) fails :scattered(_, _)
}

test "a spike of any size withholds the card" {
  spike = Sample { x: each(20.0, 50.0, 1e3, 1e6, 1e29), y: 3.0, tilt: 0.0 }
  expect card_of(Yacht {}.turn(0, 1080) + [spike]) fails _
}

test "iron that outweighs the earth's field gets no card" {
  var rng = random.new(3)
  swing = swing_of(Yacht { offset_x: 14.0 }.turn())
  expect issue(swing, usual) fails :lacks_coverage
  expect seems_overpowered(swing, usual)

  // Noise can reach the directions that the ellipse itself just misses.
  expect card_of(
    with_noise(Yacht { offset_x: 10.2 }.turn(0, 36_000), 0.6, edit rng)
  ) fails :overpowered(_)
}

// So a swing that's refused for its scatter or its weakest field always has a strongest sample
// to name.
test "readings that are too weak for a float to hold their squares aren't an ellipse" {
  drawn = Yacht { offset_x: 5.0 }.turn()
  swing = swing_of(drawn.map(s => Sample { ..s, x: 1e-170 * s.x, y: 1e-170 * s.y }))
  expect swing.strongest() is none
  expect issue(swing, usual) fails :not_an_ellipse(none)
}

// One reading among so many hardly moves the circle, whose radius is 10.
test "a reading may be five times the scatter limit outside the ellipse, and no more" {
  (max_scatter, limit) = each((0.1, 15.0), (0.02, 11.0))
  standard = Standard { min_samples: 5, max_scatter }
  circle = Yacht {}.turn(0, 7200)
  expect issue(
    swing_of(circle + [Sample { x: limit - 0.01, y: 0.0, tilt: 0.0 }]),
    standard,
  ) succeeds
  expect issue(
    swing_of(circle + [Sample { x: limit + 0.01, y: 0.0, tilt: 0.0 }]),
    standard,
  ) fails :spike(_, none)
}

test "the scatter may be at its limit, and no more" {
  var rng = random.new(3)
  swing = swing_of(with_noise(Yacht {}.turn(), 0.3, edit rng))
  scatter = issue(swing, usual).fit.scatter
  expect issue(swing, Standard { ..usual, max_scatter: scatter }) succeeds
  expect issue(swing, Standard { ..usual, max_scatter: scatter.nextafter(0.0) }) fails :scattered(
    _, _,
  )
}

// A scatter of 2% needs 6% of the earth's field, so the iron may cancel up to 9.4 of its 10.
test "the weakest field has to be three times the scatter" {
  (offset_x, is_too_weak) = each((9.399, false), (9.401, true))
  exact = ellipses.fit(swing_of(Yacht { offset_x }.turn()).powers()) else panic("no fit")
  expect is_overpowered(Fit { ..exact, scatter: 0.02 }) == is_too_weak
}

// These are so far out that the rounding in the fitted center is lost.
test "of two spikes that are equally far outside, the lower direction's is named" {
  circle = card_of(Yacht {}.turn()).fit.ellipse
  (north, south) = (Sample { x: 1e20, y: 0.0, tilt: 0.0 }, Sample { x: -1e20, y: 0.0, tilt: 0.0 })
  swing = swing_of(each([north, south], [south, north]))
  expect circle.radii_to(Point { x: 1e20, y: 0.0 }) == circle.radii_to(Point { x: -1e20, y: 0.0 })
  expect furthest_beyond(1.5, circle, swing)?.point == Point { x: 1e20, y: 0.0 }
}

// The glitch is 1.6 radii from the center, where it's far weaker than the readings opposite.
test "a weaker spike is only reported if nothing else is wrong" {
  var rng = random.new(3)
  swing = swing_of(
    with_noise(Yacht { offset_x: 9.5 }.turn(0, 36_000), 0.3, edit rng)
      + [Sample { x: -6.5, y: 0.1, tilt: 0.0 }]
  )

  expect issue(swing, usual) fails :overpowered(_)
  expect issue(swing, Standard { ..usual, max_scatter: 0.029 }) fails :scattered(_, _)
}

// An ellipse with radii of `length` and 1, whose long axis is at the heading `axis`. The origin is
// `offset` radii from its center, at `bearing` degrees from that axis once it's been made round.
data Oval { length: F64, axis: F64, offset: F64, bearing: F64, unit: F64 = 1.0 }

fn Oval.sample(self, compass: F64) -> Sample {
  (ray, start) = (Point.at(compass - @axis), Point.at(@bearing))
  (along, across) = (ray.x / @length, ray.y)
  (a, b) = (along * along + across * across, @offset * (start.x * along + start.y * across))
  reach = @unit * ((b * b + a * (1.0 - @offset * @offset)).sqrt() - b) / a
  Sample { x: reach * Point.at(compass).x, y: reach * Point.at(compass).y, tilt: 0.0 }
}

// Takes one sample in each direction, at so many degrees into it. What's expected comes from the
// oval and not from the fit, so a fit that gives up too soon can't excuse itself.
fn expect_card(oval: Oval, degrees_into: fn(Int) -> F64) {
  drawn =
    List.filled_by(24, direction => oval.sample(F64(15 * direction) + degrees_into(direction)))
  ellipse = issue(swing_of(drawn), Standard { min_samples: 1, max_scatter: 0.1 }).fit.ellipse
  (longest, shortest) = ellipse.radii()
  expect (longest / oval.unit).is_near(oval.length, 1e-3)
  expect (shortest / oval.unit).is_near(1.0, 1e-3)
  expect ellipse.radii_to_origin().is_near(oval.offset, 1e-5)
}

test "any ellipse within the limits gets a card, however long and far off center" (seed: u32) {
  var rng = random.new(seed)
  oval = Oval {
    length: [1.0 + 18.94 * rng.float(), 19.94][rng.below(2)],
    axis: 360.0 * rng.float(),
    offset: [0.9999 * rng.float(), 1.0 - F64(10).powi(-1 - rng.below(4))][rng.below(2)],
    bearing: [360.0 * rng.float(), 0.0][rng.below(2)],
    unit: F64(10).powi(rng.below(41) - 20),
  }

  expect_card(oval, _ => [0.001, 15.0 * rng.float(), 14.999][rng.below(3)])
}

// A search found no smaller pivots than these, at about 2e-8 of their first values. The origin is
// at the tip, and the only two samples far from it are side by side on the long axis.
test "the ellipses that are hardest to fit get a card" {
  edge = each(0..24)
  oval = Oval { length: 19.94, axis: F64(15 * edge), offset: 0.9999, bearing: 180.0 }
  expect_card(oval, direction => {
    is_after = (direction - edge).floor_mod(24) < 12
    is_beside = direction == edge or (direction + 1) % 24 == edge
    if is_after == is_beside { 0.001 } else { 14.999 }
  })
}
