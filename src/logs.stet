// Reads a CSV log a line at a time, and adds its samples to a swing in batches.
import csv
import ./batches { Batch }
import ./samples { Reading }
import ./swings { Swing }

// Three columns of this many samples fit in a processor's first cache.
const batch_size = 1024

// No unit needs more, and the fit's products of fourth powers stay finite.
const max_field = 1e30

table Column | limit: F64 | range: Str {
  x          | max_field  | "-1e30 to 1e30"
  y          | max_field  | "-1e30 to 1e30"
  z          | max_field  | "-1e30 to 1e30"
  pitch      | 90.0       | "-90 to 90"
  roll       | 180.0      | "-180 to 180"
}

// The message says where the log is wrong, and how.
pub data BadLog { message: Text }

// Where each Column is in a row, and how many cells a row has.
data Layout { positions: [Size; 5], width: Size }

pub unique type Parser {
  name: Text,
  rows: csv.LineReader,
  layout: Layout? = none,
  pending: Batch,
  pending_lines: List<Int> = [],
}

pub fn Parser.new(name: Str, max_tilt: F64) -> Parser {
  Parser { name, rows: csv.line_reader(','), pending: Batch(max_tilt) }
}

pub fn Parser.add_line(edit self, line: [u8], edit swing: Swing) {
  @handle(@rows.add_line(line))
  if @pending.size == batch_size { @flush(edit swing) }
}

pub fn Parser.end(edit self, edit swing: Swing) {
  @handle(@rows.end())
  if @layout is none { fail BadLog { message: "{@name}: the log is empty" } }
  @flush(edit swing)
  swing.end_block()
}

fn Parser.handle(edit self, parsed: csv.LineResult) {
  match parsed {
    :need_input => {}
    :invalid(kind) => fail @problem("{kind.message()}")
    :row => if @layout is some(layout) {
      @pending.push(@reading(layout).level())
      @pending_lines.push(@rows.line)
    } else {
      @layout = @header()
    }
  }
}

fn Parser.header(self) -> Layout {
  names = @rows.row.map(cell => cell.trim().lower_ascii())
  var positions: [Size; 5] = [0; 5]
  for column in Column.all {
    positions[Int(column)] = names.find_where(name => name == column.name)
      else fail @problem("the header has no {column.name} column. It needs x, y, z, pitch and roll")
    if names.count(name => name == column.name) > 1 {
      fail @problem("the header has more than one {column.name} column")
    }
  }

  Layout { positions, width: names.size }
}

fn Parser.reading(self, layout: Layout) -> Reading {
  if @rows.row.size != layout.width {
    fail @problem("expected {layout.width} cells, but found {@rows.row.size}")
  }

  Reading {
    x: @number(layout, :x),
    y: @number(layout, :y),
    z: @number(layout, :z),
    pitch: @number(layout, :pitch),
    roll: @number(layout, :roll),
  }
}

fn Parser.number(self, layout: Layout, column: Column) -> F64 {
  cell = @rows.row[layout.positions[Int(column)]]
  if cell.trim().to_float() is some(number) and number.abs() <= column.limit { return number }
  fail @problem("{column.name} must be a number from {column.range}")
}

fn Parser.flush(edit self, edit swing: Swing) {
  swing.add(@pending, index => place(@name, @pending_lines[index]))
  @pending.clear()
  @pending_lines.clear()
}

fn Parser.problem(self, message: Str) -> BadLog {
  BadLog { message: "{place(@name, @rows.line)}: {message}" }
}

fn place(name: Str, line: Int) -> Text { "{name}, line {line}" }
