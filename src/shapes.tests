import csv
import random

const usual = Layout { positions: [1, 2, 3, 4, 5], width: 6 }

fn padded(line: [u8]) -> List<u8> { concat([line, "9".repeat(window_size)]) }

// Returns x, y, z, pitch and roll, without their points.
fn Shapes.known_digits(self, line: [u8]) -> [Int; 5]? {
  var rows: [Digits; 1] = [[0; 16]], wholes = [0; 5]
  if @decode(padded(line), [0, u16(line.size)], edit rows) == 0 { return none }
  for at, pair in rows[0] {
    edit whole = wholes[if at < 14 { at / 4 } else { 4 }]
    whole = 100 * whole + pair
  }

  wholes
}

fn Shapes.learned_digits(edit self, line: [u8]) -> [Int; 5]? {
  if @known_digits(line) is some(row) { return row }
  if not @learn(padded(line), line.size) { return none }
  @known_digits(line) else panic("a shape that was just learned is found")
}

test "a shape reads every row like the one that it was learned from" {
  var shapes = Shapes(usual)
  expect shapes.learned_digits("1.50,11.63,-0.245,-22.9,2.0,-14.85\n")
    == [11_630, -245, -22_900, 200, -1485]
  expect shapes.known_digits("9.99,90.01,-9.000,-10.1,0.1,-99.99\n")
    == [90_010, -9000, -10_100, 10, -9999]
  expect shapes.known_digits("9.99,90.01,+9.000,-10.1,0.1,-99.99\n") is none
}

test "columns may be in any order, quoted or padded" {
  var shapes = Shapes(Layout { positions: [5, 3, 1, 4, 0], width: 6 })
  expect shapes.learned_digits("+.5,\" -7 \",\"T10:00 ok\",  12345.,-89,0\r\n")
    == [0, 12_345_000, -7000, -8900, 50]
}

test "the first shape may move the point, to make room for more decimals" {
  var shapes = Shapes(usual)
  expect shapes.learned_digits("0,0.12345,2,3,4,5\n") == [12_345, 200_000, 300_000, 400, 500]
  expect shapes.learned_digits("0,1,2,3,4,5\n") == [100_000, 200_000, 300_000, 400, 500]
  expect shapes.learned_digits("0,0.123456,2,3,4,5\n") is none
  expect shapes.places == 5
}

test "an unusual or bad row has no shape" {
  var shapes = Shapes(usual)
  expect shapes.learned_digits("0,1,2,3,89.9,5\n") is not none
  line = each(
    "\n",
    "0,1,2,3,90.1,5\n",
    "0,1,2,3,4,181\n",
    "0,1,2,3,4.001,5\n",
    "0,123456,2,3,4,5\n",
    "0,0.12345678,2,3,4,5\n",
    "0,1e1,2,3,4,5\n",
    "0,-.,2,3,4,5\n",
    "0,1,2,3,4\n",
    "0,1,2,3,4,5,\n",
    "0,1,2,3,4,5\r\r\n",
    "\"a,1,2,3,4,5\n",
    "\",1,2,3,4,5\n",
    "°,1,2,3,4,5\n",
    "{"0".repeat(54)},1,2,3,4,5\n",
  )

  expect shapes.learned_digits(line) is none
}

test "a row with any one byte changed is read as the plain reader does, or not at all" {
  var shapes = Shapes(usual), line = copy "\"T1\",11.63,-0.245, 22,-82.0,4.85\r\n".bytes
  expect shapes.learned_digits(line) is not none
  at = each(0..line.size)
  for byte in 0..256 {
    line[at] = u8(byte)
    row = shapes.learned_digits(line) else continue
    cells = csv.rows(line.utf8() else panic("a shape is ASCII"), ',')
    reading = usual.reading(cells[0])
    expect cells.size == 1
    unit = F64(Int(10).pow(shapes.places))
    expect row[..3].map(whole => F64(whole) / unit) == [reading.x, reading.y, reading.z]
    expect (F64(row[3]) / 100.0, F64(row[4]) / 100.0) == (reading.pitch, reading.roll)
  }
}

test "a log with more shapes than the table holds is still read" {
  var shapes = Shapes(usual), rng = random.new(1)
  for _ in 0..max_shapes + 1000 {
    cells = List.filled_by(
      5,
      _ => ["", " ", "-", "+"][rng.below(4)] + ["1", "1.", "1.0", "01"][rng.below(4)],
    )
    signs = cells.map(cell => if cell.starts_with("-") { -1 } else { 1 })
    [x, y, z, pitch, roll] = signs else panic("there are five")
    expect shapes.learned_digits("0,{cells.join(",")}\n")
      == [1000 * x, 1000 * y, 1000 * z, 100 * pitch, 100 * roll]
  }

  expect shapes.known.size <= max_shapes
}
