import random
import ./alignments { MagneticBearing }
import ./ellipses { Ellipse, Point }
import ./headings { Turn }
import ./samples { Sample }
import ./yachts { Iron, Yacht, swing_of, usual, with_noise }

// A magnet of 0.175 turns a field of 10 by up to 1.003°, and one of 0.192 by 1.100°.
test "one card will do up to a change of 1.0 degrees, either way" {
  (offset_y, ending) = each(
    (0.175, "-1.0 degrees, at 000. One card will do for both.\n"),
    (-0.175, "+1.0 degrees, at 000. One card will do for both.\n"),
    (0.192, "-1.1 degrees, at 000. Keep a card for each.\n"),
    (-0.192, "+1.1 degrees, at 000. Keep a card for each.\n"),
  )

  report = comparison_report(swing_of(Yacht {}.turn()), swing_of(Yacht { offset_y }.turn()), usual)
  expect report.is_issued and report.text.ends_with("The largest change is {ending}")
}

// Returns the cells of the 24 rows that follow a table's title and its column names.
fn rows_under(title: Str, report: Report) -> List<List<Text>> {
  (_, some(table)) = report.text.cut_text(title) else panic("the table is missing")
  table.lines()[2..26].map(line => line.words().map(word => copy word))
}

fn tenths_in(cell: Str) -> Int {
  cell.replace(".", "").to_int() else panic("it isn't a number")
}

test "an offset turns both of a comparison's columns, and leaves the changes" (
  off: Iron,
  on: Iron,
  offset: Turn,
) {
  (before, after) = (swing_of(off.yacht().turn(0, 720)), swing_of(on.yacht().turn(0, 720)))
  plain = comparison_report(before, after, usual)
  turned = comparison_report(before, after, usual, Alignment { offset })
  expect turned.text.count("Offset") == 1
  expect turned.text.contains("Offset: {headings.signed_text(offset)}, as given\n\nEQUIPMENT ON")
  expect turned.text.lines().last() == plain.text.lines().last()

  plain_rows = rows_under("COMPARISON", plain)
  for line, row in rows_under("COMPARISON", turned) {
    expect row[3] == plain_rows[line][3]
    for column in 1..=2 {
      correction = tenths_in(row[column])
      expect -1799 <= correction <= 1800
      expect (correction - tenths_in(plain_rows[line][column]) - offset) % 3600 == 0
    }
  }
}

// The bearings come from the yacht and not from the fit, and some are misread.
test "a card agrees with every bearing, in any order, or there's none" (
  iron: Iron,
  askew: Turn,
  seed: u32,
) {
  var rng = random.new(seed)
  yacht = iron.yacht()
  swing = swing_of(yacht.turn(0, 720))
  (max_spread, worst_error) = ([0, 30, 450][rng.below(3)], [0, 40, 500, 3599][rng.below(4)])
  var bearings = List.filled_by(1 + rng.below(4), _ => {
    compass = 150 * rng.below(24)
    MagneticBearing {
      compass,
      magnetic: sensor_heading(yacht, compass) + askew + rng.below(worst_error + 1),
    }
  })

  report = card_report(swing, usual, Alignment { bearings, max_spread })
  if worst_error <= max_spread { expect report.is_issued }
  rng.shuffle(edit bearings)
  shuffled = card_report(swing, usual, Alignment { bearings, max_spread })
  expect shuffled.is_issued == report.is_issued
  if not report.is_issued {
    expect report.text.contains("NO CARD: the bearings disagree")
      and not report.text.contains("Steer")
    return
  }

  rows = rows_under("CORRECTION CARD", report)
  expect rows_under("CORRECTION CARD", shuffled) == rows
  for bearing in bearings {
    corrected = bearing.compass + tenths_in(rows[bearing.compass / 150][1])
    expect headings.shortest_turn(corrected - bearing.magnetic).abs()
      <= min(max_spread, worst_error)
  }
}

// The offset is near the sensor's real one, or far off. Some bearings are misread.
test "bearings never move a given offset's figures, and withhold those that they contradict" (
  iron: Iron,
  askew: Turn,
  seed: u32,
) {
  var rng = random.new(seed)
  yacht = iron.yacht()
  (off, on) = (swing_of(yacht.turn(0, 720)), swing_of(Yacht { offset_x: 1.0 }.turn()))
  (max_spread, worst_error) = ([0, 30, 450][rng.below(3)], [0, 20, 500, 1800][rng.below(4)])
  offset = headings.shortest_turn(askew + rng.below(2 * worst_error + 1) - worst_error)
  misread = [0, 25, 500][rng.below(3)]
  errors = List.filled_by(1 + rng.below(4), _ => rng.below(misread + 1))
  bearings = errors.map(error => {
    compass = 150 * rng.below(24)
    MagneticBearing { compass, magnetic: sensor_heading(yacht, compass) + askew + error }
  })

  variation = Variation { tenths: rng.below(1801), is_west: rng.below(2) == 0 }
  card = card_report(off, usual, Alignment { offset, bearings, max_spread }, variation)
  comparison = comparison_report(off, on, usual, Alignment { offset, bearings, max_spread })
  alone = card_report(off, usual, Alignment { offset }, variation)

  // What's expected is read from the card that the offset gives alone.
  rows = rows_under("CORRECTION CARD", alone)
  is_right = bearings.all(bearing => {
    corrected = bearing.compass + tenths_in(rows[bearing.compass / 150][1])
    headings.shortest_turn(corrected - bearing.magnetic).abs() <= max_spread
  })

  do_agree = errors.all(a => errors.all(b => a - b <= max_spread))
  expect card.is_issued == (is_right and do_agree) and comparison.is_issued == card.is_issued
  if not card.is_issued {
    expect card.text.contains("NO CARD: the bearings disagree") == not do_agree
    expect not card.text.contains("Offset:") and not card.text.contains("Steer")
    expect not comparison.text.contains("Offset:") and not comparison.text.contains("Correction")
    return
  }

  listed = errors.map(error => headings.signed_text(headings.shortest_turn(askew + error)))
  line = "as given, with bearings that give {listed.join(", ")}\n"
  lone = "Nothing checks a single bearing. Take another, on a different heading.\n"
  expect card.text == alone.text
    .replace("as given\n", line)
    .replace("westerly.\n", "westerly.\n{if bearings.size == 1 { lone } else { "" }}")
  expect comparison.text
    == comparison_report(off, on, usual, Alignment { offset }).text.replace("as given\n", line)
}

// Returns the sensor's magnetic heading when the compass has this reading, both in tenths.
fn sensor_heading(yacht: Yacht, compass: Int) -> Int {
  var magnetic = F64(compass) / 10.0
  for _ in 0..200 {
    sample = yacht.sample(magnetic)
    error = Point { x: sample.x, y: sample.y }.degrees() - F64(compass) / 10.0
    magnetic -= 0.3 * ((error + 180.0).floor_mod(360.0) - 180.0)
  }

  (10.0 * magnetic).round().to_int() else panic("it's an angle")
}

test "every printed heading is from 000 through 359, even where it rounds up to north" {
  yacht = Yacht { offset_y: F64(each(-12..=12)) / 100.0 }
  text = card_report(swing_of(yacht.turn()), usual).text
  figures = text.replace("-", " ").replace("\n", " ").words().filter(word => word.size == 3)
  headings_shown = figures.filter_map(word => word.parse_digits(10))

  // The coverage has two for each direction, the card has four, and 360 samples were used.
  expect headings_shown[0] == 360 and headings_shown.size == 1 + 6 * 24
  expect headings_shown[1..].all(heading => heading <= 359)
}

test "the arcs that are printed hold every thin direction, and no other" (is_thin: [Bool; 24]) {
  // A thin direction has one sample too few, and a tilted one that mustn't make up for it.
  var drawn = List<Sample>()
  for direction, thin in is_thin {
    five = Yacht {}.turn(15 * direction, 15 * direction + 5)
    drawn.extend(five[1..])
    drawn.push(Sample { ..five[0], tilt: if thin { 10.01 } else { 10.0 } })
  }

  report = card_report(swing_of(drawn), usual)
  expect report.is_issued == not is_thin.has(true)

  var is_repeated = [false; 360]
  for line in report.text.lines() {
    if line.size != "  000-014".size { continue }
    (some(start), some(end)) = (line[2..5].to_int(), line[6..].to_int()) else continue
    for step in 0..=(end - start).floor_mod(360) { is_repeated[(start + step) % 360] = true }
  }

  for degrees in 0..360 { expect is_repeated[degrees] == is_thin[degrees / 15] }
  for direction, thin in is_thin {
    arc = "{(15 * direction).zero_pad(3)}-{(15 * direction + 14).zero_pad(3)}"
    expect report.text.contains("{arc}  4 !") == thin
  }
}

test "a swing that has no strongest reading is refused without naming one" {
  drawn = Yacht {}.turn().map(s => Sample { ..s, x: 1e-170 * s.x, y: 1e-170 * s.y })
  expect card_report(swing_of(drawn), usual).text.ends_with(
    "NO CARD: the readings don't lie on an ellipse.\n"
      + "Repeat the whole swing in calm water, away from steel, and switch nothing on or off.\n"
  )
}

test "a swing is sent around again just if it's too scattered, whatever else is wrong" (seed: u32) {
  var rng = random.new(seed)
  (noise, glitch) = (3.0 * rng.float(), [0.0, 16.0, 25.0, 60.0][rng.below(4)])
  standard = Standard { min_samples: 1, max_scatter: [0.01, 0.1, 0.2][rng.below(3)] }
  drawn = with_noise(Yacht { offset_x: 8.0 * rng.float() }.turn(0, 720), noise, edit rng)
  swing = swing_of(drawn + [Sample { x: glitch, y: 0.0, tilt: 0.0 }])
  fit = ellipses.fit(swing.powers()) else return
  if swing.counts.has(0) { return }

  is_scattered = fit.scatter > standard.max_scatter
  for report in [card_report(swing, standard), comparison_report(swing, swing, standard)] {
    expect report.text.contains("Repeat the whole swing") == is_scattered
    expect report.text.contains("scatter by ") == is_scattered
    expect report.text.contains(scatter_text(fit.scatter, standard)) == is_scattered
  }
}

// Returns the index of each direction's strongest usable sample, going by angles and lengths.
fn strongest_of(drawn: [Sample]) -> List<Int> {
  usable = List.filled_by(drawn.size, at => at).filter(at => drawn[at].tilt <= 10.0)
  List.filled_by(24, direction => {
    inside = usable.filter(at => {
      (drawn[at].y.atan2(drawn[at].x).to_degrees().floor_mod(360.0) / 15.0).floor()
        == F64(direction)
    })

    inside.min_by(at => -drawn[at].x.hypot(drawn[at].y)) else panic("the swing is covered")
  })
}

fn Ellipse.radii_of(self, sample: Sample) -> F64 { @radii_to(Point { x: sample.x, y: sample.y }) }

test "glitches on any heading get no card, and the report names the right one" (seed: u32) {
  var rng = random.new(seed)
  iron = Point.at(360.0 * rng.float())
  yacht = Yacht { offset_x: 6.0 * iron.x, offset_y: 6.0 * iron.y, skew: 0.1 * rng.float() }
  standard = Standard { min_samples: 1, max_scatter: [0.02, 0.05, 0.1][rng.below(3)] }
  limit = 1.0 + 5.0 * standard.max_scatter

  // Some are within the limit, some are tilted, and some are logged twice.
  var drawn = yacht.turn(0, 1080)
  for _ in 0..rng.below(4) {
    (good, radii) = (yacht.sample(360.0 * rng.float()), 1.0 + 2.0 * (limit - 1.0) * rng.float())
    glitch = Sample {
      x: yacht.offset_x + radii * (good.x - yacht.offset_x),
      y: yacht.offset_y + radii * (good.y - yacht.offset_y),
      tilt: [0.0, 10.0, 10.01][rng.below(3)],
    }

    for _ in 0..=rng.below(2) { drawn.insert(rng.below(drawn.size), glitch) }
  }

  swing = swing_of(drawn)
  fit = ellipses.fit(swing.powers()) else panic("no fit")
  tested = strongest_of(drawn)
  strongest = tested.min_by(at => (-drawn[at].x.hypot(drawn[at].y), at)) else panic("there are 24")
  furthest = tested.min_by(at => -fit.ellipse.radii_of(drawn[at])) else panic("there are 24")
  report = card_report(swing, standard)
  if fit.ellipse.radii_of(drawn[strongest]) > limit or fit.scatter > standard.max_scatter {
    expect report.text.contains(
      "the strongest reading is a glitch, delete it: sample {strongest}\n"
    )
    expect not report.is_issued and report.text.count("delete it") == 1
  } else if fit.ellipse.radii_of(drawn[furthest]) > limit {
    expect not report.is_issued
      and report.text.ends_with(
        "\nNO CARD: a reading is far outside the ellipse.\n"
          + "If this reading is a glitch, delete it: sample {furthest}\n"
      )
  } else {
    expect report.is_issued
  }
}

test "deleting each reading that's named leads from any large glitches to a card" (
  iron: Iron,
  seed: u32,
) {
  var rng = random.new(seed), drawn = iron.yacht().turn(0, 720)
  glitches = 1 + rng.below(6)
  for _ in 0..glitches {
    (toward, size) = (Point.at(360.0 * rng.float()), 500.0 + 4500.0 * rng.float())
    drawn.insert(rng.below(drawn.size), Sample {
      x: size * toward.x,
      y: size * toward.y,
      tilt: 0.0,
    })
  }

  for _ in 0..glitches {
    text = card_report(swing_of(drawn), usual).text
    expect text.contains("delete it: sample ")
    named = text.cut_text("delete it: sample ").1?.cut('\n').0.to_int() else panic("it's a number")
    glitch = drawn.remove(named)
    expect glitch.x.hypot(glitch.y) > 100.0
  }

  expect card_report(swing_of(drawn), usual).is_issued
}

// The iron is anything up to half again the earth's field, and may all but cancel it.
test "advice to move the sensor always follows a reading to check or arcs to repeat" (seed: u32) {
  var rng = random.new(seed)
  yacht = Yacht { offset_x: [15.0 * rng.float(), 9.0 + rng.float()][rng.below(2)] }
  (noise, unit) = ([0.0, 0.3, 1.0][rng.below(3)], [1.0, 1.0, 1e-78, 1e-170][rng.below(4)])
  var drawn = with_noise(yacht.turn(0, [100, 2160, 2160][rng.below(3)]), noise, edit rng)
  for _ in 0..rng.below(5) {
    drawn.push(Sample { x: 2000.0 * rng.normal(), y: 2000.0 * rng.normal(), tilt: 0.0 })
  }

  swing = swing_of(drawn.map(s => Sample { ..s, x: unit * s.x, y: unit * s.y }))
  standard = Standard { min_samples: 1, max_scatter: 0.1 }
  for report in [card_report(swing, standard), comparison_report(swing, swing, standard)] {
    (before, advice) = report.text.lower_ascii().cut_text("move the sensor")
    expect advice is none
      or before.contains("delete it: sample ")
      or before.contains("repeat these arcs")
  }
}

// This iron is under half the field, but what's left of the circles can look like far more.
test "a yacht that's heeled on any arc isn't blamed for its iron, and a level circle gets a card" (
  iron: Iron,
  seed: u32,
) {
  var rng = random.new(seed)
  (yacht, first, size) = (iron.yacht(), rng.below(360), 10 + rng.below(240))
  level = with_noise(yacht.turn(first, first + size), 0.12, edit rng)
  drawn = level + yacht.turn(first + size, first + 360).map(s => Sample { ..s, tilt: 14.0 })
  swing = swing_of(drawn)
  for report in [card_report(swing, usual), comparison_report(swing, swing, usual)] {
    text = report.text.replace("\n", " ").lower_ascii()
    expect text.contains("repeat these arcs") and text.count("iron") == text.count("iron may")

    // Nothing is said of the sensor until a level circle has been tried.
    expect not text.cut_text("level circle").0.contains("sensor")
  }

  expect card_report(swing_of(drawn + yacht.turn(0, 720)), usual).is_issued
}

test "only a swing that has a card has a warning, even if there's no comparison" {
  drawn = Yacht {}.turn().map(sample => Sample { ..sample, roll: 8.0 })
  refused = swing_of(each(drawn[..300], drawn + [Sample { x: 22.0, y: 0.0, tilt: 0.0 }]))
  expect not card_report(refused, usual).text.contains("Warning")

  text = comparison_report(swing_of(drawn), refused, usual).text
  expect text.count("Warning") == 1
  expect text.contains("roll +8.0. The card is only for that tilt.\n\nEQUIPMENT ON")
}

fn without_warnings(report: Report) -> Report {
  kept = report.text.lines().filter(line => not line.starts_with("Warning: "))
  Report { ..report, text: kept.map(line => "{line}\n").join("") }
}

test "a lean adds warnings to a swing with a card, and changes nothing else" (
  iron: Iron,
  offset: Turn,
  has_gap: Bool,
) {
  level = iron.yacht().turn(0, 720).filter(s => not (has_gap and s.x > 0.0 and s.y > 0.0))
  leaning = level.map(s => Sample { ..s, pitch: s.x / 2.0, roll: 4.0 + s.y / 2.0 })
  (a, b) = (swing_of(level), swing_of(leaning))
  for (plain, warned) in [
    (card_report(a, usual, Alignment { offset }), card_report(b, usual, Alignment { offset })),
    (comparison_report(a, a, usual), comparison_report(a, b, usual)),
  ] {
    expect without_warnings(warned) == plain
    expect warned.text.count("with the heading") == if has_gap { 0 } else { 2 }
  }
}

test "a refusal's scatter reads as more than its limit, in the fewest decimals" (seed: u32) {
  var rng = random.new(seed)
  (noise, glitch) = (0.05 + rng.float(), [0.0, 20.0][rng.below(2)])
  drawn = with_noise(Yacht {}.turn(0, 720), noise, edit rng)
  swing = swing_of(drawn + [Sample { x: glitch, y: 0.0, tilt: 0.0 }])
  scatter = ellipses.fit(swing.powers())?.scatter else panic("no fit")
  max_scatter = scatter * (1.0 - F64(10).powi(-1 - rng.below(10)))
  standard = Standard { min_samples: 1, max_scatter }
  for report in [card_report(swing, standard), comparison_report(swing, swing, standard)] {
    (_, some(rest)) = report.text.cut_text("scatter by ") else panic("it's over the limit")
    words = rest.split(' ').list()
    (shown, limit) = (words[0].cut('%').0, words[8].cut('%').0)
    places = shown.size - 1 - (shown.find('.') else panic("it has decimals"))
    expect 1 <= places <= 6
    expect shown == (100.0 * scatter).to_fixed(places)
    expect limit == (100.0 * max_scatter).to_fixed(places)
    expect shown != limit or places == 6
    for fewer in 1..places {
      expect (100.0 * scatter).to_fixed(fewer) == (100.0 * max_scatter).to_fixed(fewer)
    }
  }
}
