import random
import ./batches { Batch }

fn number(whole: Int, places: Int) -> F64 {
  "{whole}e-{places}".to_float() else panic("it's a number")
}

fn digits_of(x: Int, y: Int, z: Int, pitch: Int, roll: Int) -> Digits {
  var row: Digits = [0; 8]
  for at, quad in [
    x / 10_000,
    x % 10_000,
    y / 10_000,
    y % 10_000,
    z / 10_000,
    z % 10_000,
    pitch,
    roll,
  ] {
    row[at] = i32(quad)
  }

  row
}

fn expect_plain_samples(wholes: [[Int; 5]], places: Places, max_tilt: F64) {
  var fast = Batch(max_tilt), plain = Batch(max_tilt), rows = List<Digits>()
  for [x, y, z, pitch, roll] in wholes {
    rows.push(digits_of(x, y, z, pitch, roll))
    reading = Reading {
      x: number(x, places),
      y: number(y, places),
      z: number(z, places),
      pitch: number(pitch, 2),
      roll: number(roll, 2),
    }

    plain.push(reading.level())
  }

  rows.grow_by(group_size, [9999, 9999, 0, 0, 0, 0, 0, 0])  // What's past the end mustn't count.
  fast.push_digits(edit rows, wholes.size, places)
  size = wholes.size
  expect fast.size == size and fast.peak == plain.peak
  expect fast.xs[..size] == plain.xs[..size] and fast.ys[..size] == plain.ys[..size]
  expect fast.labels[..size] == plain.labels[..size]
}

test "scaling rounds as reading the number does" (seed: u32, places: Places) {
  var rng = random.new(seed)
  for _ in 0..100 {
    whole = rng.below(Int(10).pow(1 + rng.below(8)))
    expect Scale(places).times(i32(whole)) == number(whole, places)
    expect Scale(places).times(i32(-whole)) == number(-whole, places)
  }
}

test "every angle is leveled as the plain version does" {
  rows = List.filled_by(19_999, index => [9601, -1234, -23_007, index - 9999, 9999 - index])
  expect_plain_samples(rows, 3, 90.0)
  for index, [sine, cosine] in sines {
    angle = number(index - 9999, 2).to_radians()
    expect sine == angle.sin() and cosine == angle.cos()
  }
}

test "samples on an edge or at the tilt limit are labeled as the plain version does" {
  var rows = List<[Int; 5]>()
  for x in [-5, 0, 5] {
    for y in [-5, 0, 5] {
      for (pitch, roll) in [(0, 0), (600, -800), (-280, 960), (1000, 0), (1000, 1), (352, 936)] {
        rows.push([x, y, 0, pitch, roll])
      }
    }
  }

  expect_plain_samples(rows, 1, each(0.0, 9.999999999999998, 10.0))
}

test "generated readings give the plain version's samples" (seed: u32, size: u8, places: Places) {
  var rng = random.new(seed), rows = List.filled(size, [0; 5])
  limit = Int(10).pow(rng.below(9))
  for edit row in rows {
    for at in 0..3 { row[at] = rng.below(2 * limit - 1) - limit + 1 }
    for at in 3..5 { row[at] = rng.below(2001) - 1000 }
  }

  expect_plain_samples(rows, places, 10.0)
}
