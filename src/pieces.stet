// Reads long logs on several cores. Each core scans a piece of a file as if it began between two
// rows. A ledger adds the pieces to the swing in order, and only if each starts just where the last
// one ended. So the swing is the same as if one core had read it, and at the first line that a
// scanner refuses, the rest of that log can be left to its parser.
part proofs/pieces

import cores
import io
import tasks
import ./batches { Batch }
import ./layouts { Layout }
import ./lines { is_whole, rows_in }
import ./logs
import ./samples { TiltLimit }
import ./scanners { Scanner }
import ./swings { Swing }

// A piece has the lines that start in it, so this much more is read, to find the end of its last.
const overlap = 1024

// A piece is read in this many parts, into one buffer.
const reads_per_piece = 2

const shortest_row = "0,0,0,0,0\n".size

// The rows of a log, which are from byte `start` of its file up to `end`.
pub data Body { name: Text, layout: Layout, lines_before: Int, start: Size, end: Size }

// How far the pieces got. The logs before `log` are finished, and of that one, the rows before byte
// `at` were added. They took `lines` lines, with any blank ones.
pub data Progress { log: Size, at: Size, lines: Int }

pub type PieceSize = Int where 1 <= it <= 1 << 30

// A log's pieces start at multiples of their size, which are quicker to read.
data Piece { number: Size, log: Size, start: Size, end: Size }

// The batch has the lines from byte `start` up to `end`. There's no `start` if none was found.
type Scanned { piece: Piece, start: Size?, end: Size, batch: Batch, text: ProofOnly<List<u8>> }
  claim is_whole(@text) and @batch.size == rows_in(@text)

// Whether the text that was scanned is what this file has at that place
spec fn Scanned.is_from(self, contents: [u8]) -> Bool {
  start = @start else return true
  start <= @end <= contents.size and @text == contents[start..@end]
}

// The pieces that have been added so far
type Ledger {
  bodies: List<Body>,
  swing: Swing,
  progress: Progress,
  is_stopped: Bool = false,
  samples_before: ProofOnly<Int>,
  added: ProofOnly<List<Scanned>> = proof_only([]),
}
  claim @progress.log <= @bodies.size

  // Whichever pieces it's offered, in any order, the swing has each row up to `progress` just once.
  claim every files: List<List<u8>> {
    if are_from(@added, files) and files.size == @bodies.size {
      is_inside(@progress, @bodies, files)
        and @swing.samples_read == @samples_before + rows_before(@progress, @bodies, files)
    }
  }
  claim every method { identical(@swing.max_tilt, old @swing.max_tilt) }

spec fn are_from(added: [Scanned], files: [List<u8>]) -> Bool {
  every scanned in added {
    scanned.piece.log < files.size and scanned.is_from(files[scanned.piece.log])
  }
}

spec fn rows_between(contents: [u8], start: Int, end: Int) -> Int {
  if 0 <= start <= end <= contents.size { rows_in(contents[start..end]) } else { 0 }
}

// The rows in the logs that are finished, and in the next one up to `progress.at`
spec fn rows_before(progress: Progress, bodies: [Body], files: [List<u8>]) -> Int {
  require progress.log <= bodies.size, files.size == bodies.size

  log = progress.log
  range_list(0, log).sum(done => rows_between(files[done], bodies[done].start, bodies[done].end))
    + if log < bodies.size { rows_between(files[log], bodies[log].start, progress.at) } else { 0 }
}

// Whether it's at the start of a line, where a parser can take over
spec fn is_inside(progress: Progress, bodies: [Body], files: [List<u8>]) -> Bool {
  require progress.log <= bodies.size, files.size == bodies.size

  if progress.log == bodies.size { return true }
  (start, contents) = (bodies[progress.log].start, files[progress.log])
  progress.at == start
    or (start <= progress.at <= contents.size and is_whole(contents[start..progress.at]))
}

fn Ledger.new(bodies: [Body], take swing: Swing) -> Ledger {
  spec samples_before = swing.samples_read
  Ledger {
    bodies,
    swing,
    progress: start_of(bodies, 0),
    samples_before: proof_only(samples_before),
  }
}

fn Ledger.add(edit self, scanned: Scanned) {
  claim if @is_stopped {
    @progress == old @progress and identical(@swing, old @swing)
  } else {
    identical(@swing.samples, old @swing.samples + scanned.batch.samples)
      and identical(@added, old @added + [scanned])
  }

  Scanned { piece, start, end, batch, .. } = scanned
  if piece.log != @progress.log or start != @progress.at { @is_stopped = true }
  if @is_stopped { return }

  body = @bodies[piece.log]
  lines_before = body.lines_before + @progress.lines
  @swing.add(batch, index => logs.place(body.name, lines_before + batch.line_of(index)))
  @progress = Progress { log: piece.log, at: end, lines: @progress.lines + batch.line_count() }
  if end == body.end and piece.end >= body.end {
    @swing.end_block()
    @progress = start_of(@bodies, piece.log + 1)
  }

  @added = proof_only(@added + [scanned])
  prove every files: List<List<u8>> {
    if are_from(@added, files) and files.size == @bodies.size {
      are_from(old @added, files)
        and is_inside(@progress, @bodies, files)
        and rows_before(@progress, @bodies, files)
          == rows_before(old @progress, @bodies, files) + batch.size
    }
  } by {
    piece_follows(old @progress, @progress, scanned, @bodies, files)
  }
}

// The ledger is lent to one core at a time, so that the others needn't wait for the lock.
type Job = scan(Piece, Batch) | add(Box<Ledger>, Scanned) | wait | finish
type Done = nothing | scanned(Scanned) | added(Box<Ledger>, Batch)

// What's left from one `read` for the next of the same swing, so that it isn't allocated again.
pub unique type Spares { workers: List<Worker> = [], batches: List<Batch> = [] }

pub fn Spares.new() -> Spares { Spares {} }

locked type Jobs {
  bodies: List<Body>,
  piece_size: PieceSize,
  max_tilt: TiltLimit,
  max_ahead: Size,  // This limits the memory that's used while one core is held up.
  has_room: tasks.Notify,
  ledger: Box<Ledger>?,
  next: Piece,
  added: Size = 0,
  is_stopped: Bool = false,
  early: List<Scanned> = [],
  spares: Spares,
}

locked port Dealer = Jobs { take_worker, return_worker, trade, is_full, outcome, take_spares }

fn Jobs.new(
  bodies: [Body],
  piece_size: PieceSize,
  core_count: Size,
  take swing: Swing,
  take spares: Spares,
) -> Jobs {
  Jobs {
    bodies,
    piece_size,
    max_tilt: swing.max_tilt,
    max_ahead: core_count + 2,
    has_room: tasks.Notify.new(),
    ledger: Box.of(Ledger(bodies, swing)),
    next: first_piece(bodies, 0, 0, piece_size),
    spares,
  }
}

fn Jobs.take_worker(edit self) -> Worker? { @spares.workers.pop() }
fn Jobs.return_worker(edit self, take worker: Worker) { @spares.workers.push(worker) }
fn Jobs.take_spares(edit self) -> Spares { replace(edit @spares, Spares()) }
fn Jobs.outcome(self) -> Box<Ledger> { @ledger else panic("every core has finished") }

fn Jobs.is_full(self) -> Bool { @next.number - @added >= @max_ahead and not @is_stopped }

// Takes what a core has done, and says what it should do next.
fn Jobs.trade(edit self, take done: Done) -> Job {
  match take done {
    :nothing => {}
    :scanned(scanned) => @early.push(scanned)
    :added(ledger, batch) => {
      if @is_full() { @has_room.wake_all() }
      @added += 1
      @is_stopped = ledger.is_stopped
      @ledger = ledger
      @spares.batches.push(batch)
    }
  }

  if @is_stopped { return :finish }
  if @early.find_where(found => found.piece.number == @added) is some(index) {
    return :add(
      @ledger.take() else panic("it's only lent for this piece"),
      @early.swap_remove(index),
    )
  }

  if @next.log == @bodies.size { return :finish }
  if @is_full() { return :wait }
  piece = copy @next
  @next = if piece.end < @bodies[piece.log].end {
    Piece {
      number: piece.number + 1,
      log: piece.log,
      start: piece.end,
      end: piece.end + @piece_size,
    }
  } else {
    first_piece(@bodies, piece.log + 1, piece.number + 1, @piece_size)
  }

  :scan(piece, @spares.batches.pop() else Batch.with_room(@max_tilt, @piece_size / shortest_row))
}

pub fn start_of(bodies: [Body], log: Size) -> Progress {
  Progress { log, at: bodies.get(log)?.start else 0, lines: 0 }
}

// This is the piece that has the header's last byte.
fn first_piece(bodies: [Body], log: Size, number: Size, piece_size: PieceSize) -> Piece {
  start = max(start_of(bodies, log).at - 1, 0).round_down(piece_size)
  Piece { number, log, start, end: start + piece_size }
}

// Adds as much of the logs to the swing as it can. `files` has the file for each body.
pub fn read(
  files: [read io.File],
  bodies: [Body],
  core_count: Int,
  piece_size: PieceSize,
  edit swing: Swing,
  edit spares: Spares,
) -> Progress {
  require files.size == bodies.size, 1 <= core_count <= 256
  claim identical(swing.max_tilt, old swing.max_tilt)

  jobs = Jobs(bodies, piece_size, core_count, swing, replace(edit spares, Spares()))
  has_room = jobs.has_room
  with Dealer = take jobs {
    cores.each(core_count, _ => {
      var worker = Dealer.take_worker() else Worker(piece_size), done: Done = :nothing
      loop {
        job = Dealer.trade(done)
        if job is :finish { break }
        if job is :wait { _ = has_room.wait_until(() => not Dealer.is_full()) }
        done = worker.run(job, files, bodies)
      }

      Dealer.return_worker(worker)
    })

    spares = Dealer.take_spares()
    ledger = Dealer.outcome()

    // A proof can't tell that this is the ledger that the cores were given.
    if ledger.swing.max_tilt.bits() != swing.max_tilt.bits() {
      panic("a swing keeps its tilt limit")
    }

    swing = copy ledger.swing
    ledger.progress
  }
}

// What a core keeps from one piece to the next
unique type Worker { buffer: List<u8>, scanner: Scanner? = none }

fn Worker.new(piece_size: PieceSize) -> Worker {
  Worker { buffer: List.filled(piece_size.ceil_div(reads_per_piece) + overlap, 0) }
}

fn Worker.run(edit self, take job: Job, files: [read io.File], bodies: [Body]) -> Done {
  match take job {
    :scan(piece, batch) => :scanned(@scan(files[piece.log], bodies[piece.log], piece, batch))
    :add(lent, scanned) => {
      var ledger = lent
      ledger.add(scanned)
      :added(ledger, take scanned.batch)
    }
    :wait | :finish => :nothing
  }
}

fn Worker.scan(edit self, file: io.File, body: Body, piece: Piece, take spare: Batch) -> Scanned {
  claim never uses files except [files.read]
  claim result.piece == piece
  claim every contents: List<u8> {
    if io.holds(file.name, contents) { result.is_from(contents) }
  }

  var batch = spare, start: Size? = none, end: Size = 0
  spec var taken: List<u8> = []
  batch.clear()
  if @scanner?.layout() != body.layout { @scanner = Scanner(body.layout) }
  edit scanner = @scanner else panic("there's one for this layout")

  part_size = @buffer.size - overlap
  for at in piece.start..min(piece.end, body.end) by part_size {
    invariant is_whole(taken)
      and batch.size == rows_in(taken)
      and (start is not none or taken.size == 0)
    invariant every contents: List<u8> {
      if io.holds(file.name, contents) and start is some(from) {
        from <= end <= contents.size and taken == contents[from..end]
      }
    }

    // If a read fails or falls short, the parser will try again from here, and report it.
    got = file.read_at(at, edit @buffer[..min(@buffer.size, body.end - at)]) catch _ { break }
    text = @buffer[..got]
    if at + part_size < body.start { continue }
    first = at + (line_after(text, max(body.start - 1 - at, 0)) else break)
    if start is none { (start, end) = (first, first) }
    if first != end { break }

    size = at + (line_after(text, min(part_size, piece.end - at)) else text.size) - first
    scanned = scanner.scan(text[first - at..], size, edit batch)
    proof lines.rows_add_up(taken, text[first - at..][..scanned])
    spec taken += text[first - at..][..scanned]
    end += scanned
  }

  Scanned { piece, start, end, batch, text: proof_only(taken) }
}

// Returns where the next line starts, after the first line feed at `from` or later.
fn line_after(text: [u8], from: Int) -> Size? {
  from + 1 + (try (try text.slice(from, text.size)).find('\n'))
}
