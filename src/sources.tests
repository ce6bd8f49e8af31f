import random
import system { FakeDisk }
import ./loggers
import ./logs { BadLog }
import ./plain { Outcome }

with Fs, Disk, FileInfo, FileControl = FakeDisk.new()

fn read_files(sources: [Source], piece_size: PieceSize, max_tilt: TiltLimit = 10.0) -> Swing {
  var redirected: io.File? = none
  read_swing(sources, edit redirected, max_tilt, piece_size)
}

fn outcome_of(
  logs: [(Text, List<u8>)],
  piece_size: PieceSize,
  max_tilt: TiltLimit = 10.0,
) -> Outcome {
  for (name, log) in logs { Fs.files[name] = copy log }
  sources = logs.map(((name, _)) => Source { name, path: "./{name}" })
  swing = read_files(sources, piece_size, max_tilt) catch BadLog(bad) {
    return :refused(bad.message)
  }

  plain.outcome_of(swing)
}

test "logs give the plain version's totals or message, however they're cut" (seed: u32) {
  var rng = random.new(seed)
  var logs =
    List.filled_by(1 + rng.below(3), n => ("log{n}", loggers.log(edit rng, rng.below(200))))
  for edit (_, log) in logs {
    if rng.below(4) == 0 { loggers.damage(edit rng, edit log) }
  }

  piece_size = 16 + rng.below(500)
  max_tilt = [10.0, 10.0, 0.0, 5.0, 7.25, 90.0][rng.below(6)]
  expect outcome_of(logs, piece_size, max_tilt) == plain.read(logs, max_tilt)
}

test "more logs than are opened at once, some with no rows, are read in order" {
  var rng = random.new(each(1, 2))
  logs = List.filled_by(2 * max_open_files + 1, n => ("log{n}", loggers.log(edit rng, n % 4 * 20)))
  expect outcome_of(logs, 64) == plain.read(logs, 10.0)
}

test "a log's blocks of sums carry on from piece to piece" {
  var rng = random.new(each(1, 2, 3))
  logs = List.filled_by(2, n => ("log{n}", loggers.log(edit rng, 2500)))
  expect outcome_of(logs, 4096) == plain.read(logs, 10.0)
}

test "the first bad log is the one that's reported" {
  rows = "x,y,z,pitch,roll\n" + "1,2,3,4,5\n".repeat(100)
  Fs.files["first"] = concat([rows, "1,2\n", rows])
  Fs.files["headless"] = copy "1,2,3,4,5\n".bytes
  sources = ["first", each("headless", "missing")].map(name => Source { name, path: "./{name}" })
  expect read_files(sources, 64) fails BadLog {
    message: "first, line 102: expected 5 cells, but found 2",
  }
}

// No two rows are alike, so the sums show one that's lost, repeated or swapped for another.
fn distinct_rows(from: Int, to: Int) -> Text {
  List.filled_by(to - from, n => "{from + n + 1}.5,-{(from + n) % 7},-23,0,{n % 12},\n").join("")
}

fn log_with(odd: Str, at: Int) -> List<u8> {
  concat(["x,y,z,pitch,roll,note\n", distinct_rows(0, at), odd, distinct_rows(at, 12)])
}

// The pieces read it first if they're small, and otherwise only the parser does.
test "a log that's cut short after its header was read is named, and said to be" {
  Fs.files["a"] = concat(["x,y,z,pitch,roll,note\n", distinct_rows(0, 1000)])
  var swing = Swing(10.0), queue = Queue {}
  queue.add("a", io.open("./a"), 10.0)
  Fs.files["a"].truncate(10_000)
  expect queue.read(edit swing, each(256, 1 << 20)) fails BadLog {
    message: "a: the log was cut short while it was being read",
  }
}

// The log is cut just after its size is taken. A file that can't be opened at first is tried again
// in its turn.
test "a log that's cut short in its header is said to be, as standard input or at a second try" {
  Fs.files["a"] = concat(["x,y,z,pitch,roll,note\n", distinct_rows(0, 10)])
  var redirected: io.File? = io.open("./a")
  whole = io.open("./a").stat()
  Fs.files["a"].truncate(8)
  for _ in 0..2 { Disk.stat_file.answer_next(:ok(whole)) }
  Disk.open.answer_next(:failed(:too_many))
  source = each(Source { name: "standard input", path: none }, Source { name: "a", path: "./a" })
  expect read_swing([source], edit redirected, 10.0) fails BadLog {
    message: "{source.name}: the log was cut short while it was being read",
  }
}

test "a file that the system calls busy isn't taken for a log that was cut short" {
  Fs.files["a"] = concat(["x,y,z,pitch,roll,note\n", distinct_rows(0, 1000)])
  var swing = Swing(10.0), queue = Queue {}
  queue.add("a", io.open("./a"), 10.0)
  Disk.read_at_yielding.answer_next(:failed(:busy))
  expect queue.read(edit swing, 1 << 20) fails io.Error { reason: :busy, .. }
}

// The pieces can't take this row, and its middle line would pass for a row of its own.
const spanning_row = "9,9,9,0,0,\"\n8,8,8,0,0,\n\"\n"

test "the parser takes over from the pieces at any row, wherever the pieces are cut" {
  logs: List<(Text, List<u8>)> = [
    ("a", log_with(spanning_row, each(0..=12))),
    ("b", log_with("\n", 5)),
  ]
  expected = plain.read(logs, 10.0)
  expect expected is :read(plain.Summary { samples_read: 25, .. })
  for piece_size in 1..=40 { expect outcome_of(logs, piece_size) == expected }
}

test "in any order of cores and with any failed reads, each row is added once or the run fails" {
  logs: List<(Text, List<u8>)> = [
    ("a", log_with("", 0)),
    ("b", log_with(spanning_row, 7)),
    ("c", log_with("", 0)),
  ]
  for (name, log) in logs { Fs.files[name] = copy log }
  sources = logs.map(((name, _)) => Source { name, path: "./{name}" })
  expected = plain.read(logs, 10.0)
  simulate(only: [], () => { expect plain.outcome_of(read_files(sources, 64)) == expected })
  simulate(() => {
    swing = read_files(sources, 64) catch io.Error(_) { return }
    expect plain.outcome_of(swing) == expected
  })
}
