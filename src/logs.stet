// Reads a CSV log in order, and adds its samples to a swing in batches.
import csv
import io
import ./batches { Batch }
import ./layouts { Layout }
import ./samples { TiltLimit }
import ./scanners { Scanner }
import ./swings { Swing }

// Three columns of this many samples fit in a processor's first cache.
const batch_size = 1024

// After a line that the scanner refuses, the parser reads this many, since more may be like it.
const slow_lines = 64

// The message says where the log is wrong, and how.
pub data BadLog { message: Text }

// Reads any line, and words the errors. It leaves runs of ordinary rows to a scanner.
pub unique type Parser {
  name: Text,
  rows: csv.LineReader = csv.line_reader(','),
  layout: Layout? = none,
  pending: Batch,
  lines_before_pending: Int = 0,
  lines_in_row: Int = 0,
  scanned_lines: Int = 0,  // The lines that `rows` hasn't seen
}

pub fn Parser.new(name: Str, max_tilt: TiltLimit) -> Parser {
  Parser { name, pending: Batch(max_tilt) }
}

pub fn Parser.line_count(self) -> Int { @lines_before_pending + @pending.line_count() }

// Reads to the end of the header, unless that has been done.
pub fn Parser.read_header(edit self, edit input: io.Reader) -> Layout {
  loop {
    if @layout is some(layout) { return layout }
    @add_line(input.read_line() else break)
  }

  @handle(@rows.end())
  fail BadLog { message: "{@name}: the log is empty" }
}

// Counts lines just after the header that were read some other way.
pub fn Parser.skip_lines(edit self, lines: Int) {
  @lines_before_pending += lines
  @scanned_lines += lines
}

// Reads to the end of the log.
pub fn Parser.read(edit self, edit input: io.Reader, edit swing: Swing) {
  var scanner = Scanner(@read_header(edit input))
  while input.fill(1) > 0 {
    if not @rows.is_mid_row() {
      lines_before = @pending.line_count()
      input.skip(scanner.scan(input.buffered(), input.buffered().size, edit @pending))
      @scanned_lines += @pending.line_count() - lines_before
    }

    // If that took every whole line, the next is only cut off by the end of the buffer.
    for _ in 0..if input.buffered().has('\n') { slow_lines } else { 1 } {
      @add_line(input.read_line() else break)
    }

    if @pending.line_count() >= batch_size { @flush(edit swing) }
  }

  @handle(@rows.end())
  @flush(edit swing)
  swing.end_block()
}

fn Parser.add_line(edit self, line: [u8]) {
  size_before = @pending.size
  @handle(@rows.add_line(line))
  @lines_in_row += 1
  if @rows.is_mid_row() { return }
  @pending.skip_lines(@lines_in_row - (@pending.size - size_before))
  @lines_in_row = 0
}

fn Parser.handle(edit self, parsed: csv.LineResult) {
  match parsed {
    :need_input => {}
    :invalid(kind) => fail @problem("{kind.message()}")
    :row => if @layout is some(layout) {
      reading = layout.reading(@rows.row) catch bad { fail @problem(bad.message) }
      @pending.push(reading.level())
    } else {
      @layout = Layout.of(@rows.row) catch bad { fail @problem(bad.message) }
    }
  }
}

fn Parser.flush(edit self, edit swing: Swing) {
  swing.add(@pending, index => place(@name, @lines_before_pending + @pending.line_of(index)))
  @lines_before_pending += @pending.line_count()
  @pending.clear()
}

fn Parser.problem(self, message: Str) -> BadLog {
  BadLog { message: "{place(@name, @scanned_lines + @rows.line)}: {message}" }
}

pub fn place(name: Str, line: Int) -> Text { "{name}, line {line}" }
