// Reads a CSV log in order, and adds its samples to a swing in batches.
import csv
import io
import system
import ./batches { Batch }
import ./layouts { Layout }
import ./lines { is_simple, is_simple_line, is_whole, rows_in, rows_to_end }
import ./samples { TiltLimit }
import ./scanners { Scanner }
import ./swings { Swing }

// Three columns of this many samples fit in a processor's first cache.
const batch_size = 1024

// After a line that the scanner refuses, the parser reads this many, since more may be like it.
const slow_lines = 64

// The CSV reader refuses a row of over 1 MiB, so there's no use in reading more of one line. This
// leaves room for a byte-order mark and a line ending.
const max_line_bytes = (1 << 20) + 8

// The message says where the log is wrong, and how.
pub data BadLog { message: Text }

// Reads any line, and words the errors. It leaves runs of ordinary rows to a scanner.
pub unique type Parser {
  pub readonly name: Text,
  rows: csv.LineReader = csv.line_reader(','),
  layout: Layout? = none,
  pending: Batch,
  lines_before_pending: Int = 0,
  lines_in_row: Int = 0,
  scanned_lines: Int = 0,  // The lines that `rows` hasn't seen
}
  claim is_plain(@rows)

spec fn is_plain(rows: csv.LineReader) -> Bool {
  rows.is_strict() and not rows.has_names() and rows.separator_byte() == ','
}

pub spec fn Parser.is_new(self) -> Bool { @layout is none and @held() == 0 }

// Whether it has read a header, and isn't partway through a row
pub spec fn Parser.is_between_rows(self) -> Bool { @layout is not none and not @rows.is_mid_row() }

// The samples that haven't reached the swing yet
pub spec fn Parser.held(self) -> Int { @pending.size }

// Whether the input reads a whole file, whose text is simple from here on
pub spec fn has_simple_rest(input: io.Reader, contents: [u8]) -> Bool {
  input.end == system.no_limit
    and input.position() <= contents.size
    and is_simple(contents[input.position()..])
}

pub spec fn rows_left(input: io.Reader, contents: [u8]) -> Int {
  rows_to_end(contents[min(input.position(), contents.size)..])
}

pub fn Parser.new(name: Str, max_tilt: TiltLimit) -> Parser {
  Parser { name, pending: Batch(max_tilt) }
}

pub fn Parser.line_count(self) -> Int { @lines_before_pending + @pending.line_count() }

// Reads to the end of the header, unless that has been done.
pub fn Parser.read_header(edit self, edit input: io.Reader) -> Layout {
  claim input.name == (old input).name and input.end == (old input).end
  claim if succeeds and (old self).is_new() { @is_between_rows() and @held() == 0 }

  loop {
    invariant if (old self).is_new() { @held() == 0 }

    if @layout is some(layout) {
      if @rows.is_mid_row() { panic("the header is a whole row") }
      return layout
    }

    line = input.read_line(max_line_bytes) catch io.Error { reason: :too_large, .. } {
      fail @too_long()
    }

    @add_line(line else break)
  }

  @handle(@rows.end())
  fail BadLog { message: "{@name}: the log is empty" }
}

// Counts lines just after the header that were read some other way.
pub fn Parser.skip_lines(edit self, lines: Int) {
  @lines_before_pending += lines
  @scanned_lines += lines
}

// Reads to the end of the log.
pub fn Parser.read(edit self, edit input: io.Reader, edit swing: Swing) {
  claim identical(swing.max_tilt, old swing.max_tilt)

  _ = @read_header(edit input)
  @read_rows(edit input, edit swing)
}

// Reads from after the header, or after any row, to the end of the log.
pub fn Parser.read_rows(edit self, edit input: io.Reader, edit swing: Swing) {
  claim never uses files except [files.read]
  claim identical(swing.max_tilt, old swing.max_tilt)
  claim every contents: List<u8> {
    if succeeds
        and io.holds(input.name, contents)
        and (old self).is_between_rows()
        and has_simple_rest(old input, contents) {
      swing.samples_read
        == (old swing).samples_read + (old self).held() + rows_left(old input, contents)
    }
  }

  var scanner = Scanner(@layout else panic("the header has been read"))
  while input.fill(1) > 0 {
    invariant identical(swing.max_tilt, old swing.max_tilt) and input.name == (old input).name
    invariant every contents: List<u8> {
      if io.holds(input.name, contents) {
        @has_taken(
          old self,
          input,
          old input,
          contents,
          swing.samples_read - (old swing).samples_read,
        )
      }
    }

    if not @rows.is_mid_row() { @scan(edit scanner, edit input) }

    // If that took every whole line, the next is only cut off by the end of the buffer.
    for _ in 0..if input.buffered().has('\n') { slow_lines } else { 1 } {
      invariant input.name == (old input).name
      invariant every contents: List<u8> {
        if io.holds(input.name, contents) {
          @has_taken(
            old self,
            input,
            old input,
            contents,
            swing.samples_read - (old swing).samples_read,
          )
        }
      }

      if not @read_line(edit input) { break }
    }

    if @pending.line_count() >= batch_size { @flush(edit swing) }
  }

  @handle(@rows.end())
  @flush(edit swing)
  swing.end_block()
}

// Whether the rows that the input has lost are just those that the parser has gained or flushed
spec fn Parser.has_taken(
  self,
  before: Parser,
  input: io.Reader,
  from: io.Reader,
  contents: [u8],
  flushed: Int,
) -> Bool {
  not (before.is_between_rows() and has_simple_rest(from, contents))
    or (@is_between_rows()
      and has_simple_rest(input, contents)
      and flushed + @held() + rows_left(input, contents)
        == before.held() + rows_left(from, contents))
}

fn Parser.scan(edit self, edit scanner: Scanner, edit input: io.Reader) {
  claim input.name == (old input).name
  claim every contents: List<u8> {
    if appears_at(contents, (old input).buffered(), (old input).position()) {
      @has_taken(old self, input, old input, contents, 0)
    }
  }

  lines_before = @pending.line_count()
  size = scanner.scan(input.buffered(), input.buffered().size, edit @pending)
  spec (at, text) = (input.position(), input.buffered())
  input.skip(size)
  @scanned_lines += @pending.line_count() - lines_before
  prove every contents: List<u8> {
    if appears_at(contents, text, at) {
      rows_to_end(contents[at..]) == rows_in(text[..size]) + rows_to_end(contents[at + size..])
    }
  } by {
    lines.rest_adds_up(contents, at, at + size)
  }
}

// Returns false at the end of the log. A proof can't follow the input's own `read_line`.
fn Parser.read_line(edit self, edit input: io.Reader) -> Bool {
  claim input.name == (old input).name
  claim every contents: List<u8> {
    if succeeds and io.holds(input.name, contents) {
      @has_taken(old self, input, old input, contents, 0)
    }
  }

  size = fill_line(edit input) else fail @too_long()
  if size == 0 { return false }
  line = input.buffered()[..size]
  spec at = input.position()
  prove every contents: List<u8> {
    if io.holds(input.name, contents) and has_simple_rest(old input, contents) {
      is_simple_line(without_ending(line))
        and rows_to_end(contents[at..])
          == Int(without_ending(line).size > 0) + rows_to_end(contents[at + size..])
    }
  }

  @add_line(without_ending(line))
  input.skip(size)
  true
}

fn without_ending(line: [u8]) -> [u8] {
  line.strip_suffix("\r\n") else line.strip_suffix("\n") else line
}

// Buffers the next line, and returns its size with any line feed. That's 0 at the end of the input,
// and none if it gave up on a line that's too long.
fn fill_line(edit input: io.Reader) -> Size? {
  claim input.name == (old input).name
    and input.end == (old input).end
    and input.position() == (old input).position()
  claim if succeeds and result is some(size) {
    size <= input.buffered().size and every at in 0..size - 1 { input.buffered()[at] != '\n' }
  }

  claim every contents: List<u8> {
    if succeeds
        and result is some(size)
        and io.holds(input.name, contents)
        and has_simple_rest(old input, contents) {
      appears_at(contents, input.buffered(), input.position())
        and ((size > 0 and input.buffered()[size - 1] == '\n')
          or input.position() + size == contents.size)
    }
  }

  var size: Size = 0
  while input.fill(size + 1) > size {
    invariant input.name == (old input).name
      and input.end == (old input).end
      and input.position() == (old input).position()
    invariant size <= input.buffered().size and every at in 0..size { input.buffered()[at] != '\n' }

    if input.buffered()[size..].find('\n') is some(at) { return size + at + 1 }
    size = input.buffered().size
    if size > max_line_bytes { return none }
  }

  size
}

fn Parser.add_line(edit self, line: [u8]) {
  claim if succeeds and (old self).is_between_rows() and is_simple_line(line) {
    @is_between_rows() and @held() == (old self).held() + Int(line.size > 0)
  }

  size_before = @pending.size
  @handle(parse_line(edit @rows, line))
  @lines_in_row += 1
  if @rows.is_mid_row() { return }
  @pending.skip_lines(@lines_in_row - (@pending.size - size_before))
  @lines_in_row = 0
}

fn parse_line(edit rows: csv.LineReader, line: [u8]) -> csv.LineResult {
  proved require is_plain(rows)
  spec is_one_row = not (old rows).is_mid_row() and is_simple_line(line)
  claim is_plain(rows)
  claim if is_one_row { not rows.is_mid_row() }
  claim if is_one_row and line.size == 0 { result is not :row }
  claim if is_one_row and line.size > 0 { result is not :need_input }

  rows.add_line(line)
}

fn Parser.handle(edit self, parsed: csv.LineResult) {
  claim if succeeds and old @layout is not none {
    @layout is not none
      and parsed is not :invalid(_)
      and @held() == (old self).held() + Int(parsed is :row)
  }

  match parsed {
    :need_input => {}
    :invalid(kind) => fail @problem("{kind.message()}")
    :row => if @layout is some(layout) {
      reading = layout.reading(@rows.row) catch bad { fail @problem(bad.message) }
      @pending.push(reading.level())
    } else {
      @layout = Layout.of(@rows.row) catch bad { fail @problem(bad.message) }
    }
  }
}

fn Parser.flush(edit self, edit swing: Swing) {
  claim swing.samples_read == (old swing).samples_read + (old self).held() and @held() == 0
  claim identical(swing.max_tilt, old swing.max_tilt)

  swing.add(@pending, index => place(@name, @lines_before_pending + @pending.line_of(index)))
  @lines_before_pending += @pending.line_count()
  @pending.clear()
}

fn Parser.problem(self, message: Str) -> BadLog {
  BadLog { message: "{place(@name, @scanned_lines + @rows.line)}: {message}" }
}

// The CSV reader hasn't seen the line, so this counts to the start of its row.
fn Parser.too_long(self) -> BadLog {
  BadLog { message: "{place(@name, @line_count() + 1)}: {csv.ErrorKind.row_too_long.message()}" }
}

pub fn place(name: Str, line: Int) -> Text { "{name}, line {line}" }
