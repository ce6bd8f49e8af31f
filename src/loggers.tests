// Generates logs as many different loggers might write them.
import random { Rng }

const headers: List<Text> = [
  "seconds,x,y,z,pitch,roll",
  "x,y,z,pitch,roll",
  "roll,z,note,y,pitch,x",
  "pitch,roll,time,x,y,z,note",
]

const notes: List<Text> = [
  "",
  "calm",
  "Wake 2",
  "\"rain\"",
  "\"wake, to port\"",
  "\"a \"\"gust\"\"\"",
  "\"two\n1,2,3,4,5,6\nlines\"",
  "5°",
  "a note that makes its row too long for one vector to hold all of it",
]

// These are valid in every column.
const odd_numbers: List<Text> = [
  "0", "-0.00", "+7", ".5", "-.25", "5.", "6", "8.00", "2.8", "-9.6", "89.99", "90", "-90.00",
  "007.5", "1e1", "-2.5E-3", " 4.25 ", "\t3", "\"3.5\"", "\" -1\"", "1.005", "0.1234567",
  "0.30000000000000004",
]

const bad_numbers: List<Text> = [
  "",
  "-",
  ".",
  "-.",
  "1-2",
  "--1",
  "+-1",
  "1..2",
  "1.2.3",
  "1 2",
  "- 1",
  "1:5",
  "1/2",
  "nan",
  "90.01",
  "-95.5",
  "180.1",
  "2e30",
  "1,5",
  "\"1",
  "1\"",
  "1\r",
  "\u{feff}1",
]

// Returns a valid log. Its logger has habits, such as a number of decimals, and sometimes breaks
// them.
pub fn log(edit rng: Rng, rows: Int) -> List<u8> {
  header = headers[rng.below(headers.size)]
  ending = ["\n", "\n", "\r\n"][rng.below(3)]
  (field_places, angle_places) = ([2, 3, 3, 0, 5][rng.below(5)], [1, 2, 2, 0, 3][rng.below(5)])
  unit = [1.0, 1.0, 0.01, 1000.0, 10_000.0][rng.below(5)]
  (style, oddness) = (rng.below(6), [0, 0, 1, 20][rng.below(4)])
  (start, turn) = (7.0 * rng.float(), [0.0, 0.001, 0.02, 1.0][rng.below(4)])

  var text = "{["", "", "\u{feff}", "\n"][rng.below(4)]}{header}"
  for row in 0..rows {
    heading = start + turn * F64(row)
    var cells = List<Text>()
    for column in header.split(',') {
      noise = 0.2 * rng.normal()
      is_odd = rng.below(400) < oddness
      cells.push(match column {
        "seconds" => (F64(row) / 100.0).to_fixed(2)
        "time" => "10:{(row / 60).zero_pad(2)}:{(row % 60).zero_pad(2)}Z"
        "note" => notes[rng.below(if is_odd { notes.size } else { 4 })]
        _ if is_odd => odd_numbers[rng.below(odd_numbers.size)]
        "x" => written(unit * (1.0 + 10.0 * heading.cos() + noise), field_places, style)
        "y" => written(unit * (10.0 * heading.sin() + noise), field_places, style)
        "z" => written(unit * (noise - 23.0), field_places, style)
        else => written(25.0 * noise, angle_places, style)
      })
    }

    text.add("{ending}{cells.join(",")}")
    if rng.below(400) < oddness { text.add(ending) }
  }

  if rng.below(4) > 0 { text.add(ending) }
  text.into_bytes()
}

fn written(number: F64, places: Int, style: Int) -> Text {
  fixed = number.to_fixed(places)
  match style {
    0 => "{number.round_to(places)}"
    1 => fixed.pad_start(7)
    2 if not fixed.starts_with("-") => "+{fixed}"
    else => fixed
  }
}

// Changes a byte or a cell, or cuts the log short. The log may still be valid.
pub fn damage(edit rng: Rng, edit log: List<u8>) {
  if log.is_empty() { return }
  at = rng.below(log.size)
  match rng.below(5) {
    0 => log.truncate(at)
    1 => log[at] = u8(rng.below(256))
    2 => log[at] = "0189.-+, \"\r\n/:e"[rng.below(15)]
    else => {
      start = (log[..at].find_last_where(byte => byte is ',' | '\n') else -1) + 1
      end = at + log[at..].find_in_or_end(ascii_set(",\r\n"))
      log = concat([log[..start], bad_numbers[rng.below(bad_numbers.size)], log[end..]])
    }
  }
}
