import random
import system { FakeDisk }
import ./ellipses { Point }
import ./loggers
import ./plain { Outcome }

with Fs, Disk, FileInfo, FileControl = FakeDisk.new()

fn parse(log: [u8]) -> Swing {
  Fs.files["log"] = copy log
  var swing = Swing(10.0), parser = Parser("log", 10.0), input = io.reader("log")
  parser.read(edit input, edit swing)
  swing
}

fn problem_in(log: [u8]) -> Text {
  _ = parse(log) catch BadLog(bad) { return bad.message }
  "none"
}

const header = "x,y,z,pitch,roll\n"

test "columns are found by name, and others are ignored" {
  swing = parse("\"Roll\", note, Z, y, x, pitch\r\n\r\n0,\"wake, to port\", -23, -4e0, +3.0, 0\r\n")
  expect swing.samples_read == 1
  expect swing.strongest()?.point == Point { x: 3.0, y: 4.0 }
  expect swing.strongest()?.place == "log, line 3"
}

test "no sample is lost between batches" {
  size = each(0, 1, batch_size - 1, batch_size, batch_size + 1, 2 * batch_size)
  swing = parse(header + "10,-1,0,0,0\n".repeat(size) + "-11,1,0,0,0")
  expect swing.counts[0] == size and swing.counts[12] == 1
  expect swing.strongest()?.place == "log, line {size + 2}"
}

test "a line that's longer than the input's buffer is one row, with or without an ending" {
  long = "10,-1,0,0,0,{"a".repeat(each(4000, 70_000, 200_000))}"
  swing = parse("x,y,z,pitch,roll,note\n{long}\r\n\r\n{long}{each("", "\n", "\r\n")}")
  expect swing.samples_read == 2 and swing.counts[0] == 2
}

// A logger that sets its file's size in advance leaves zeros after the last row.
test "a line that never ends is refused, without reading the rest of the log" {
  Fs.files["log"] = concat([header, "1,2,3,4,5\n", List.filled(4 << 20, u8(0))])
  var swing = Swing(10.0), parser = Parser("log", 10.0), input = io.reader("log")
  expect parser.read(edit input, edit swing) fails BadLog {
    message: "log, line 3: a row is too long",
  }

  expect input.position() + input.buffered().size < 2 << 20
}

test "a bad header is refused" {
  expect problem_in("\n\n") == "log: the log is empty"
  expect problem_in("x,y,z,pitch\n")
    == "log, line 1: the header has no roll column. It needs x, y, z, pitch and roll"
  expect problem_in("x,y,z,pitch,roll,X\n") == "log, line 1: the header has more than one x column"
}

test "a bad row is refused, with its line" {
  expect problem_in(header + "1,2,3,4,5\n1,2,3") == "log, line 3: expected 5 cells, but found 3"
  expect problem_in(header + "1,2,3,4,5,6") == "log, line 2: expected 5 cells, but found 6"
  expect problem_in(header + "1,{each("", "NaN", "inf", "2e30", "1e999", "1 2")},3,4,5")
    == "log, line 2: y must be a number from -1e30 to 1e30"
  expect problem_in(header + "1,2,3,-90.5,5")
    == "log, line 2: pitch must be a number from -90 to 90"
  expect problem_in(header + "1,2,3,4,359") == "log, line 2: roll must be a number from -180 to 180"
  expect problem_in(header + "1,2,3,4,\"5\n1,2,3,4,5").starts_with("log, line 2: ")
}

test "a number may be at its column's limit, and no more" {
  expect parse(header + "1e30,-1e30,1e30,90,180\n-1e30,1e30,-1e30,-90,-180\n").samples_read == 2
  for (row, column) in [
    ("1.001e30,0,0,0,0", "x"),
    ("0,0,-1.001e30,0,0", "z"),
    ("0,0,0,90.01,0", "pitch"),
    ("0,0,0,0,-180.01", "roll"),
  ] {
    expect problem_in(header + row).starts_with("log, line 2: {column} must be")
  }
}

test "a damaged log is read or refused, and never panics" (position: u16, new_byte: u8?) {
  var log = concat([header, "1.5,-2,\"3\",4e0,5\r\n\n6,7,8,9,10\n"])
  index = Int(position) % log.size
  if new_byte is some(byte) { log[index] = byte } else { log.truncate(index) }
  swing = parse(log) catch BadLog(bad) {
    expect bad.message.starts_with("log")
    return
  }

  expect swing.samples_read <= 2
}

fn outcome_of(log: [u8]) -> Outcome {
  plain.outcome_of(parse(log) catch BadLog(bad) { return :refused(bad.message) })
}

const real_logs = embed "../samples/"

test "the sample logs give the plain version's totals" {
  for (name, log) in real_logs {
    if name.ends_with(".csv") { expect outcome_of(log) == plain.read([("log", log)], 10.0) }
  }
}

test "a generated log gives the plain version's totals" (seed: u32) {
  var rng = random.new(seed)
  log = loggers.log(edit rng, rng.below([40, 2500][rng.below(2)]))
  expected = plain.read([("log", log)], 10.0)
  expect expected is :read(_)
  expect outcome_of(log) == expected
}

test "a damaged log gives the plain version's totals or message" (seed: u32) {
  var rng = random.new(seed)
  var log = loggers.log(edit rng, rng.below(100))
  loggers.damage(edit rng, edit log)
  expect outcome_of(log) == plain.read([("log", log)], 10.0)
}

test "a line near the limit or far over it gives the plain version's totals or message" {
  names = "x,y,z,pitch,roll,note"
  (before, start, end) = each(
    ("\u{feff}", names, ""),
    ("\n\n", names, ""),
    ("{names}\n1,2,3,4,5,\n\n", "1,2,3,4,5,", ""),
    ("{names}\n1,2,3,4,5,\n", "1,2,3,4,5,\"\n\n", "\""),
  )

  size = (1 << 20) + each(-2, -1, 0, 1, 9, 1 << 19)
  log = concat([before, start, "a".repeat(size - start.size - end.size), end, each("", "\r\n")])
  expect outcome_of(log) == plain.read([("log", log)], 10.0)
}
