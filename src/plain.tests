// Reads logs in the plainest way, a line and a sample at a time, for the fast code to be compared
// with. It adds floats in the same order as the program, so the two have to agree in every bit.
import csv
import ./attitudes { Axis }
import ./directions { Counts }
import ./ellipses { Point }
import ./samples { Reading, Sample }
import ./swings { Strongest, Swing }

// All that a report can depend on, or the message for the first bad log.
pub type Outcome = read(Summary) | refused(Text)

pub data Summary {
  samples_read: Int = 0,
  counts: Counts = [0; 24],
  strongest: Strongest? = none,
  strongest_toward: [Strongest?; 24] = [none; 24],
  angles: [[i128; 2]; 24] = [[0; 2]; 24],
  sums: List<F64> = [],
}

pub fn outcome_of(swing: Swing) -> Outcome {
  powers = swing.powers()
  var sums = List<F64>()
  for degree in 0..=4 {
    for y_power in 0..=degree { sums.push(powers.sum(degree - y_power, y_power)) }
  }

  var angles: [[i128; 2]; 24] = [[0; 2]; 24]
  for direction in 0..24 {
    for axis in Axis.all {
      angles[direction][Int(axis)] = swing.angles.get(direction, axis)
    }
  }

  :read(Summary {
    samples_read: swing.samples_read,
    counts: swing.counts,
    strongest: swing.strongest(),
    strongest_toward: swing.strongest_toward,
    angles,
    sums,
  })
}

// Each log has a name and its bytes.
pub fn read(logs: [(Text, List<u8>)], max_tilt: F64) -> Outcome {
  var summary = Summary {}
  var sums = [[0.0; 15]; 24], record = 0.0, records = [-1.0; 24]
  for (name, log) in logs {
    rows = rows_of(name, log) catch refusal { return :refused(refusal.message) }
    for batch in rows.chunks(1024) {
      var lanes = [[[0.0; 4]; 15]; 24]
      for index, (sample, line) in batch {
        summary.samples_read += 1
        if sample.tilt > max_tilt or (sample.x == 0.0 and sample.y == 0.0) { continue }
        direction = direction_of(sample.x, sample.y)
        summary.counts[direction] += 1
        for term, product in products(sample.x, sample.y) {
          lanes[direction][term][index % 4] += product
        }

        for axis, degrees in [sample.pitch, sample.roll] {
          summary.angles[direction][axis] += (1e12 * degrees).round().to_int()
            else panic("too steep")
        }

        strength = sample.x * sample.x + sample.y * sample.y
        if strength > records[direction] {
          point = Point { x: sample.x, y: sample.y }
          found = Strongest { point, index: summary.samples_read - 1, place: "{name}, line {line}" }
          if strength > record { (record, summary.strongest) = (strength, found) }
          (records[direction], summary.strongest_toward[direction]) = (strength, found)
        }
      }

      for direction, terms in lanes {
        for term, [a, b, c, d] in terms { sums[direction][term] += (a + b) + (c + d) }
      }
    }
  }

  summary.sums = List.filled(15, 0.0)
  for group in sums {
    if group[0] == 0.0 { continue }
    for term in 0..15 { summary.sums[term] += group[term] / group[0] }
  }

  :read(summary)
}

fn level(reading: Reading) -> Sample {
  (pitch, roll) = (reading.pitch.to_radians(), reading.roll.to_radians())
  down = reading.y * roll.sin() + reading.z * roll.cos()
  Sample {
    x: reading.x * pitch.cos() + down * pitch.sin(),
    y: reading.z * roll.sin() - reading.y * roll.cos(),
    tilt: reading.pitch.hypot(reading.roll).round_to(12),  // A tie stays a tie.
    pitch: reading.pitch,
    roll: reading.roll,
  }
}

fn products(x: F64, y: F64) -> List<F64> {
  (xx, xy, yy) = (x * x, x * y, y * y)
  low: List<F64> = [1.0, x, y, xx, xy, yy]
  low + [xx * x, xx * y, yy * x, yy * y, xx * xx, xx * xy, xx * yy, xy * yy, yy * yy]
}

fn direction_of(x: F64, y: F64) -> Int {
  if not (x > 0.0 and y >= 0.0) { return 6 + direction_of(y, -x) }
  [0.2679491924311227, 0.5773502691896257, 1.0, 1.7320508075688772, 3.732050807568877].count(
    slope => y >= x * slope
  )
}

data Refusal { message: Text }

const columns: List<(Text, F64, Text)> = [
  ("x", 1e30, "1e30"),
  ("y", 1e30, "1e30"),
  ("z", 1e30, "1e30"),
  ("pitch", 90.0, "90"),
  ("roll", 180.0, "180"),
]

// Returns each sample with its line.
fn rows_of(name: Str, log: [u8]) -> List<(Sample, Int)> {
  var rows = List<(Sample, Int)>(), reader = csv.line_reader(','), names = List<Text>()
  for line in (log.strip_prefix("\u{feff}") else log).split_inclusive('\n') {
    parsed = reader.add_line(line.strip_suffix("\r\n") else line.strip_suffix("\n") else line)
    refuse = "{name}, line {reader.line}: "
    if parsed is :invalid(kind) { fail Refusal { message: "{refuse}{kind.message()}" } }
    if parsed is :need_input { continue }
    if names.is_empty() {
      names = reader.row.map(cell => cell.trim().lower_ascii())
      if header_problem(names) is some(problem) { fail Refusal { message: refuse + problem } }
    } else {
      reading = reading_of(names, reader.row) catch e {
        fail Refusal { message: refuse + e.message }
      }

      rows.push((level(reading), reader.line))
    }
  }

  if reader.end() is :invalid(kind) {
    fail Refusal { message: "{name}, line {reader.line}: {kind.message()}" }
  }

  if names.is_empty() { fail Refusal { message: "{name}: the log is empty" } }
  rows
}

fn header_problem(names: [Text]) -> Text? {
  for (column, _, _) in columns {
    found = names.count(name => name == column)
    if found == 0 {
      return "the header has no {column} column. It needs x, y, z, pitch and roll"
    }

    if found > 1 { return "the header has more than one {column} column" }
  }

  none
}

fn reading_of(names: [Text], cells: [Text]) -> Reading {
  if cells.size != names.size {
    fail Refusal { message: "expected {names.size} cells, but found {cells.size}" }
  }

  var numbers = List<F64>()
  for (column, limit, limit_text) in columns {
    cell = cells[names.find(column) else panic("the header was checked")]
    if cell.trim().to_float() is some(number) and number.abs() <= limit {
      numbers.push(number)
    } else {
      fail Refusal { message: "{column} must be a number from -{limit_text} to {limit_text}" }
    }
  }

  Reading { x: numbers[0], y: numbers[1], z: numbers[2], pitch: numbers[3], roll: numbers[4] }
}
