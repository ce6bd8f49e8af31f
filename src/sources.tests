import random
import system { FakeDisk }
import ./loggers
import ./logs { BadLog }
import ./plain { Outcome }

with Fs, Disk, FileInfo, FileControl = FakeDisk.new()

fn read_files(sources: [Source], piece_size: PieceSize) -> Swing {
  var redirected: io.File? = none
  read_swing(sources, edit redirected, 10.0, piece_size)
}

fn outcome_of(logs: [(Text, List<u8>)], piece_size: PieceSize) -> Outcome {
  for (name, log) in logs { Fs.files[name] = copy log }
  sources = logs.map(((name, _)) => Source { name, path: "./{name}" })
  swing = read_files(sources, piece_size) catch BadLog(bad) { return :refused(bad.message) }
  plain.outcome_of(swing)
}

test "logs give the plain version's totals or message, however they're cut" (seed: u32) {
  var rng = random.new(seed)
  var logs =
    List.filled_by(1 + rng.below(3), n => ("log{n}", loggers.log(edit rng, rng.below(200))))
  for edit (_, log) in logs {
    if rng.below(4) == 0 { loggers.damage(edit rng, edit log) }
  }

  expect outcome_of(logs, 16 + rng.below(500)) == plain.read(logs, 10.0)
}

test "more logs than are opened at once, some with no rows, are read in order" {
  var rng = random.new(each(1, 2))
  logs = List.filled_by(2 * max_open_files + 1, n => ("log{n}", loggers.log(edit rng, n % 4 * 20)))
  expect outcome_of(logs, 64) == plain.read(logs, 10.0)
}

test "a log's blocks of sums carry on from piece to piece" {
  var rng = random.new(each(1, 2, 3))
  logs = List.filled_by(2, n => ("log{n}", loggers.log(edit rng, 2500)))
  expect outcome_of(logs, 4096) == plain.read(logs, 10.0)
}

test "the first bad log is the one that's reported" {
  rows = "x,y,z,pitch,roll\n" + "1,2,3,4,5\n".repeat(100)
  Fs.files["first"] = concat([rows, "1,2\n", rows])
  Fs.files["headless"] = copy "1,2,3,4,5\n".bytes
  sources = ["first", each("headless", "missing")].map(name => Source { name, path: "./{name}" })
  expect read_files(sources, 64) fails BadLog {
    message: "first, line 102: expected 5 cells, but found 2",
  }
}
