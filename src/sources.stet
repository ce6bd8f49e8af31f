// Opens the logs of a swing, and reads them in order, on several cores if they're long enough.
import cores
import io
import system
import ./lines { is_simple, rows_to_end }
import ./logs { BadLog, Parser }
import ./pieces { Body, PieceSize, Progress, Spares }
import ./samples { TiltLimit }
import ./swings { Swing }

// There's no path for standard input.
pub data Source { name: Text, path: Path? }

// One core at a time adds up the sums, which is over an eighth of the work.
const max_cores = 8

// A core isn't worth starting for fewer pieces than this.
const pieces_per_core = 4

// This many files share one start of the cores.
const max_open_files = 16

// Regular files whose headers have been read, and that are waiting for the cores.
unique type Queue { logs: List<Log> = [], spares: Spares = Spares() }

// The cores read `body` from `file`, and then `parser` reads whatever they leave from `input`.
unique type Log { file: io.File, body: Body, parser: Parser, input: io.Reader }
  claim @parser.is_between_rows() and @parser.held() == 0 and @input.end == system.no_limit

// `redirected` is the file that standard input comes from, if any. It's taken when its turn comes.
pub fn read_swing(
  sources: [Source],
  edit redirected: io.File?,
  max_tilt: TiltLimit,
  piece_size: PieceSize = 256 * 1024,
) -> Swing {
  claim if succeeds { identical(result.max_tilt, max_tilt) }

  var swing = Swing(max_tilt), queue = Queue {}
  for source in sources {
    if queue.logs.size == max_open_files { queue.read(edit swing, piece_size) }
    if queue.try_to_add(source, max_tilt) { continue }
    queue.read(edit swing, piece_size)

    opened = if source.path is some(path) { some(io.open(path)) } else { redirected.take() }
    if take opened is some(file) {
      if is_regular(file.stat()) {
        queue.add(source.name, file, max_tilt)
      } else {
        read_alone(source.name, file.into_reader(), edit swing)
      }
    } else {
      read_alone(source.name, io.stdin(), edit swing)
    }
  }

  queue.read(edit swing, piece_size)
  swing
}

fn read_alone(name: Str, take input: io.Reader, edit swing: Swing) {
  var parser = Parser(name, swing.max_tilt)
  parser.read(edit input, edit swing)
}

// Some files that the system makes up, as in /proc, claim to be empty.
fn is_regular(stat: io.Stat) -> Bool { stat.kind is :file and stat.size > 0 }

// A pipe mustn't be opened twice or ahead of its turn, so this only opens a regular file. It drops
// any failure, which is met again once the logs before this one have been read.
fn Queue.try_to_add(edit self, source: Source, max_tilt: TiltLimit) -> Bool {
  path = source.path else return false
  {
    if not (io.stat(path) is some(stat) and is_regular(stat)) { return false }
    @add(source.name, io.open(path), max_tilt)
    true
  } catch _ {
    false
  }
}

fn Queue.add(edit self, name: Str, take file: io.File, max_tilt: TiltLimit) {
  var parser = Parser(name, max_tilt), input = file.reader()
  layout = noticing_cuts(name, file, edit input, (edit reader) => parser.read_header(edit reader))
  (start, end) = (input.position(), input.size() else fail file.error(:changed))
  body = Body { name, layout, lines_before: parser.line_count(), start, end }
  @logs.push(Log { file, body, parser, input })
}

// Reads the rest of each log, and empties the queue.
fn Queue.read(edit self, edit swing: Swing, piece_size: PieceSize) {
  claim identical(swing.max_tilt, old swing.max_tilt)

  while not @logs.is_empty() {
    bodies = @logs.map(log => log.body)
    bytes = bodies.sum(body => body.end - body.start)
    core_count = min(bytes / (pieces_per_core * piece_size), max_cores)
    progress = if core_count > 0 {
      pieces.read(
        @logs.map(log => log.file),
        bodies,
        min(core_count, cores.count()),
        piece_size,
        edit swing,
        edit @spares,
      )
    } else {
      pieces.start_of(bodies, 0)
    }

    @logs.remove_range(0, progress.log)
    if not @logs.is_empty() { finish(@logs.remove(0), progress, edit swing) }
  }
}

// Adds the rows that the pieces didn't.
fn finish(take log: Log, progress: Progress, edit swing: Swing) {
  claim never uses files except [files.read]
  claim identical(swing.max_tilt, old swing.max_tilt)
  claim every contents: List<u8> {
    if succeeds
        and io.holds(log.input.name, contents)
        and progress.at <= contents.size
        and is_simple(contents[progress.at..]) {
      swing.samples_read == (old swing).samples_read + rows_to_end(contents[progress.at..])
    }
  }

  var parser = take log.parser, input = take log.input
  parser.skip_lines(progress.lines)
  if not input.seek(progress.at) { fail log.file.error(:changed) }
  noticing_cuts(
    log.body.name,
    log.file,
    edit input,
    (edit reader) => parser.read_rows(edit reader, edit swing),
  )
}

// Runs one step of reading `input`, which reads `file`, and says so if the log was cut short. A
// reader then fails with `busy`, just as if the system had called the file busy.
inline fn noticing_cuts<T>(
  name: Str,
  file: io.File,
  edit input: io.Reader,
  step: fn(edit io.Reader) -> T fails io.Error | BadLog,
) -> T {
  step(edit input) catch io.Error(failure) {
    if failure.reason is :busy and input.size() is some(size) and file.size() < size {
      fail BadLog { message: "{name}: the log was cut short while it was being read" }
    }

    fail failure
  }
}
