import system { FakeDisk }
import ./plain

with Fs, Disk, FileInfo, FileControl = FakeDisk.new()

const header = "x,y,z,pitch,roll,note\n"
const layout = Layout { positions: [0, 1, 2, 3, 4], width: 6 }

fn rows(count: Int) -> Text {
  List.filled_by(count, n => "{n % 23 - 11}.25,{n % 17 - 8}.5,-23,1.{n % 10},{n % 12},\n").join("")
}

fn body_of(name: Str, log: [u8]) -> Body {
  Fs.files[name] = copy log
  Body { name, layout, lines_before: 1, start: header.size, end: log.size }
}

fn read_bodies(bodies: [Body], piece_size: PieceSize) -> (Swing, Progress) {
  var swing = Swing(10.0), spares = Spares()
  files = bodies.map(body => io.open("./{body.name}"))
  progress = read(files.map(file => file), bodies, 3, piece_size, edit swing, edit spares)
  (swing, progress)
}

test "ordinary logs are read to their ends, with pieces of any size" {
  logs: List<(Text, List<u8>)> = [
    ("a", concat([header, rows(30)])),
    ("b", concat([header])),
    ("c", concat([header, "\n", rows(50)])),
  ]

  bodies = logs.map(((name, log)) => body_of(name, log))
  (swing, progress) = read_bodies(bodies, each(1, 7, header.size, 100, 5000))
  expect progress.log == 3
  expect plain.outcome_of(swing) == plain.read(logs, 10.0)
}

test "nothing is added from a line that the scanner refuses, or from after it" {
  odd = each("1,2,3,4,5,\"\n{rows(20)}\"\n", "1,2\n", "1,2,3,4,5,{"a".repeat(2 * overlap)}\n")
  bodies = [body_of("a", header + rows(30) + odd + rows(30)), body_of("b", header + rows(9))]
  (swing, progress) = read_bodies(bodies, each(7, 100))
  expect progress == Progress { log: 0, at: header.size + rows(30).size, lines: 30 }
  expect swing.samples_read == 30
}

test "a file that has shrunk isn't taken to be finished" {
  body = body_of("a", header + rows(60))
  Fs.files["a"] = concat([header, rows(30)])
  (_, progress) = read_bodies([body], 100)
  expect progress == Progress { log: 0, at: header.size + rows(30).size, lines: 30 }
}

test "whatever order the cores run in and whichever reads fail, the swing has just the lines reported" {
  body = body_of("a", header + rows(40))
  file = io.open("./a")
  simulate(() => {
    var swing = Swing(10.0), spares = Spares()
    progress = read([file], [body], 3, 64, edit swing, edit spares)
    lines = if progress.log == 1 { 40 } else { progress.lines }
    expect progress.log == 1 or progress.at == header.size + rows(lines).size
    expect plain.outcome_of(swing) == plain.read([("a", concat([header, rows(lines)]))], 10.0)
  })
}

test "pieces that finish out of order are added in order, and only so many are dealt ahead" {
  log = header + rows(40)
  body = body_of("a", log)
  var jobs = Jobs([body], 64, 2, Swing(10.0), Spares()), worker = Worker(64), held = List<Job>()
  file = io.open("./a")

  // Take every job on offer, and then do the latest.
  var job = jobs.trade(:nothing)
  while job is not :finish or not held.is_empty() {
    if job is :wait | :finish {
      expect 0 < held.size <= 4
      job = jobs.trade(worker.run(held.pop() else :wait, [file], [body]))
    } else {
      held.push(job)
      job = jobs.trade(:nothing)
    }
  }

  expect plain.outcome_of(jobs.outcome().swing) == plain.read([("a", copy log.bytes)], 10.0)
}
