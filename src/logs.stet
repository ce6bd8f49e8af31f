// Reads a CSV log in order, and adds its samples to a swing in batches.
import csv
import io
import ./batches { Batch }
import ./layouts { Layout }
import ./scanners { Scanner }
import ./swings { Swing }

// Three columns of this many samples fit in a processor's first cache.
const batch_size = 1024

// After a line that the scanner refuses, the parser reads this many, since more may be like it.
const slow_lines = 64

// The message says where the log is wrong, and how.
pub data BadLog { message: Text }

// Reads any line, and words the errors. It leaves runs of ordinary rows to a scanner.
pub unique type Parser {
  name: Text,
  rows: csv.LineReader = csv.line_reader(','),
  scanner: Scanner? = none,  // There's one once the header has been read.
  pending: Batch,
  lines_before_pending: Int = 0,
  lines_in_row: Int = 0,
  scanned_lines: Int = 0,  // The lines that `rows` hasn't seen
}

pub fn Parser.new(name: Str, max_tilt: F64) -> Parser { Parser { name, pending: Batch(max_tilt) } }

// Reads to the end of the log.
pub fn Parser.read(edit self, edit input: io.Reader, edit swing: Swing) {
  while input.fill(1) > 0 {
    input.skip(@scan(input.buffered()))

    // If that took every whole line, the next is only cut off by the end of the buffer.
    for _ in 0..if input.buffered().has('\n') { slow_lines } else { 1 } {
      @add_line(input.read_line() else break)
    }

    if @pending.line_count() >= batch_size { @flush(edit swing) }
  }

  @handle(@rows.end())
  if @scanner is none { fail BadLog { message: "{@name}: the log is empty" } }
  @flush(edit swing)
  swing.end_block()
}

// Returns how many bytes the scanner took.
fn Parser.scan(edit self, text: [u8]) -> Size {
  if @rows.is_mid_row() { return 0 }
  edit scanner = @scanner else return 0
  lines_before = @pending.line_count()
  size = scanner.scan(text, text.size, edit @pending)
  @scanned_lines += @pending.line_count() - lines_before
  size
}

fn Parser.add_line(edit self, line: [u8]) {
  size_before = @pending.size
  @handle(@rows.add_line(line))
  @lines_in_row += 1
  if @rows.is_mid_row() { return }
  @pending.skip_lines(@lines_in_row - (@pending.size - size_before))
  @lines_in_row = 0
}

fn Parser.handle(edit self, parsed: csv.LineResult) {
  match parsed {
    :need_input => {}
    :invalid(kind) => fail @problem("{kind.message()}")
    :row => if @scanner is some(scanner) {
      reading = scanner.layout().reading(@rows.row) catch bad { fail @problem(bad.message) }
      @pending.push(reading.level())
    } else {
      @scanner = Scanner(Layout.of(@rows.row) catch bad { fail @problem(bad.message) })
    }
  }
}

fn Parser.flush(edit self, edit swing: Swing) {
  swing.add(@pending, index => place(@name, @lines_before_pending + @pending.line_of(index)))
  @lines_before_pending += @pending.line_count()
  @pending.clear()
}

fn Parser.problem(self, message: Str) -> BadLog {
  BadLog { message: "{place(@name, @scanned_lines + @rows.line)}: {message}" }
}

fn place(name: Str, line: Int) -> Text { "{name}, line {line}" }
