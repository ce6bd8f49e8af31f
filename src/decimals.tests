import random
import ./batches { Batch }

fn number(whole: Int, places: Int) -> F64 {
  "{whole}e-{places}".to_float() else panic("it's a number")
}

fn digits_of(wholes: [Int; 5]) -> Digits {
  var row: Digits = [0; 16], at = 0
  for column, whole in wholes {
    for pair in reverse 0..if column < 3 { 4 } else { 2 } {
      row[at] = i16(whole / Int(100).pow(pair) % 100)
      at += 1
    }
  }

  row
}

fn expect_plain_samples(rows: [[Int; 5]], places: Places, max_tilt: F64) {
  var fast = Batch(max_tilt), plain = Batch(max_tilt), stage = Stage()
  for some_rows in rows.chunks(capacity) {
    stage.rows.fill(digits_of([99_999_999, 0, 0, 0, 0]))  // What's past the end mustn't count.
    for index, row in some_rows { stage.rows[index] = digits_of(row) }
    fast.push_rows(edit stage, some_rows.size, places)
  }

  expect fast.size == rows.size
  for index, [x, y, z, pitch, roll] in rows {
    reading = Reading {
      x: number(x, places),
      y: number(y, places),
      z: number(z, places),
      pitch: number(pitch, 2),
      roll: number(roll, 2),
    }

    plain.push(reading.level())
    expect fast.labels[index] == plain.labels[index]
    if reading.pitch.abs() <= 90.0 and reading.roll.abs() <= 90.0 {
      expect (fast.xs[index], fast.ys[index]) == (plain.xs[index], plain.ys[index])
    }
  }

  expect fast.peaks == plain.peaks
  for direction in 0..directions.count {
    for axis in Axis.all {
      expect fast.angles.get(direction, axis) == plain.angles.get(direction, axis)
    }
  }
}

test "scaling rounds as reading the number does" (seed: u32, places: Places) {
  var rng = random.new(seed)
  for _ in 0..100 {
    whole = rng.below(Int(10).pow(1 + rng.below(8)))
    expect Scale(places).times(F64(whole)) == number(whole, places)
    expect Scale(places).times(F64(-whole)) == number(-whole, places)
  }
}

test "every angle is leveled as the plain version does" {
  (pitch, roll) = each((1, 0), (0, 1))
  rows = List.filled_by(19_999, n => [9601, -1234, -23_007, pitch * (n - 9999), roll * (n - 9999)])
  expect_plain_samples(rows, 3, 90.0)
  for index, [sine, cosine] in sines {
    angle = number(index - max_angle, 2).to_radians()
    expect sine == angle.sin() and cosine == angle.cos()
  }
}

test "samples on an edge or at the tilt limit are labeled as the plain version does" {
  var rows = List<[Int; 5]>()
  for x in [-5, 0, 5] {
    for y in [-5, 0, 5] {
      for (pitch, roll) in [(0, 0), (600, -800), (-280, 960), (1000, 0), (1000, 1), (352, 936)] {
        rows.push([x, y, 0, pitch, roll])
      }
    }
  }

  expect_plain_samples(rows, 1, each(0.0, 9.999999999999998, 10.0))
}

test "any tilt limit divides the samples near it as the plain version does" (
  pitch: u16,
  roll: u16,
) {
  (a, b) = (Int(pitch) % 6000, Int(roll) % 6000)
  tilt = samples.tilt(number(a, 2), number(b, 2))
  var rows = List<[Int; 5]>()
  for step in -1..=1 {
    rows.extend([[5, 1, 0, a + step, b], [5, 1, 0, -b, a + step]])
  }

  expect_plain_samples(
    rows,
    0,
    each(tilt, tilt.nextafter(0.0), tilt.nextafter(90.0), tilt.round_to(2)),
  )
}

test "generated readings give the plain version's samples" (seed: u32, size: u8, places: Places) {
  var rng = random.new(seed), rows = List.filled(size, [0; 5])
  limit = Int(10).pow(rng.below(9))
  for edit row in rows {
    for at in 0..3 { row[at] = rng.below(2 * limit - 1) - limit + 1 }
    for at in 3..5 { row[at] = rng.below(2001) - 1000 }
  }

  expect_plain_samples(rows, places, 10.0)
}
