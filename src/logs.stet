// Reads a CSV log a line at a time, and adds its samples to a swing in batches.
import csv
import ./batches { Batch }
import ./layouts { Layout }
import ./swings { Swing }

// Three columns of this many samples fit in a processor's first cache.
const batch_size = 1024

// The message says where the log is wrong, and how.
pub data BadLog { message: Text }

pub unique type Parser {
  name: Text,
  rows: csv.LineReader,
  layout: Layout? = none,
  pending: Batch,
  pending_lines: List<Int> = [],
}

pub fn Parser.new(name: Str, max_tilt: F64) -> Parser {
  Parser { name, rows: csv.line_reader(','), pending: Batch(max_tilt) }
}

pub fn Parser.add_line(edit self, line: [u8], edit swing: Swing) {
  @handle(@rows.add_line(line))
  if @pending.size == batch_size { @flush(edit swing) }
}

pub fn Parser.end(edit self, edit swing: Swing) {
  @handle(@rows.end())
  if @layout is none { fail BadLog { message: "{@name}: the log is empty" } }
  @flush(edit swing)
  swing.end_block()
}

fn Parser.handle(edit self, parsed: csv.LineResult) {
  match parsed {
    :need_input => {}
    :invalid(kind) => fail @problem("{kind.message()}")
    :row => if @layout is some(layout) {
      reading = layout.reading(@rows.row) catch bad { fail @problem(bad.message) }
      @pending.push(reading.level())
      @pending_lines.push(@rows.line)
    } else {
      @layout = Layout.of(@rows.row) catch bad { fail @problem(bad.message) }
    }
  }
}

fn Parser.flush(edit self, edit swing: Swing) {
  swing.add(@pending, index => place(@name, @pending_lines[index]))
  @pending.clear()
  @pending_lines.clear()
}

fn Parser.problem(self, message: Str) -> BadLog {
  BadLog { message: "{place(@name, @rows.line)}: {message}" }
}

fn place(name: Str, line: Int) -> Text { "{name}, line {line}" }
