// The plain count of a log's rows, for claims that each one is added exactly once. It's only right
// for text in which no row spans lines.

// A line here has no line feed.
pub spec fn is_blank(line: [u8]) -> Bool { line.size == 0 or (line.size == 1 and line[0] == '\r') }

// Counts the lines that have ended, and aren't blank.
pub spec fn rows_in(text: [u8]) -> Int {
  decreases text.size
  claim result >= 0

  end = text.find_where(byte => byte == '\n') else return 0
  Int(not is_blank(text[..end])) + rows_in(text[end + 1..])
}

// The same for the rest of a log, whose last row needn't have a line feed
pub spec fn rows_to_end(text: [u8]) -> Int { rows_in(text) + Int(not is_whole(text)) }

// Whether it's ASCII, with no quotes or stray carriage returns. A proof can then tell that the CSV
// reader takes each line as one row.
pub spec fn is_simple(text: [u8]) -> Bool {
  every at, byte in text {
    byte < 128 and byte != '"' and (byte != '\r' or (at + 1 < text.size and text[at + 1] == '\n'))
  }
}

// The same for one line, without its ending
pub spec fn is_simple_line(line: [u8]) -> Bool {
  every byte in line { byte < 128 and byte is not '"' | '\r' | '\n' }
}

// Whether the text stops at the end of a line
pub spec fn is_whole(text: [u8]) -> Bool { text.size == 0 or text[text.size - 1] == '\n' }

// Whether these bytes are just one line, with its line feed
pub spec fn is_line(text: [u8], start: Int, end: Int) -> Bool {
  0 <= start < end <= text.size
    and text[end - 1] == '\n'
    and every at in start..end - 1 { text[at] != '\n' }
}

pub proof fn rows_add_up(first: [u8], second: [u8]) {
  require is_whole(first)
  decreases first.size
  claim rows_in(first + second) == rows_in(first) + rows_in(second)

  if first.find_where(byte => byte == '\n') is some(end) { rows_add_up(first[end + 1..], second) }
}

// The same, for two neighboring parts of one text
pub proof fn parts_add_up(text: [u8], start: Int, middle: Int, end: Int) {
  require 0 <= start <= middle <= end <= text.size, is_whole(text[start..middle])
  claim rows_in(text[start..end]) == rows_in(text[start..middle]) + rows_in(text[middle..end])

  rows_add_up(text[start..middle], text[middle..end])
}

pub proof fn one_more_line(text: [u8], start: Int, end: Int) {
  require is_line(text, start, end), is_whole(text[..start])
  claim rows_in(text[..end]) == rows_in(text[..start]) + Int(not is_blank(text[start..end - 1]))

  parts_add_up(text, 0, start, end)
}

pub proof fn rest_adds_up(contents: [u8], start: Int, end: Int) {
  require 0 <= start <= end <= contents.size, is_whole(contents[start..end])
  claim rows_to_end(contents[start..])
    == rows_in(contents[start..end]) + rows_to_end(contents[end..])

  parts_add_up(contents, start, end, contents.size)
}
