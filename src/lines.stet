// The plain count of a log's rows, for claims that each one is added exactly once. It's only right
// for text in which no row spans lines.

// A line here has no line feed.
pub spec fn is_blank(line: [u8]) -> Bool { line.size == 0 or (line.size == 1 and line[0] == '\r') }

// Counts the lines that have ended, and aren't blank.
pub spec fn rows_in(text: [u8]) -> Int {
  decreases text.size
  claim result >= 0

  end = text.find_where(byte => byte == '\n') else return 0
  Int(not is_blank(text[..end])) + rows_in(text[end + 1..])
}

// Whether the text stops at the end of a line
pub spec fn is_whole(text: [u8]) -> Bool { text.size == 0 or text[text.size - 1] == '\n' }

// Whether these bytes are just one line, with its line feed
pub spec fn is_line(text: [u8], start: Int, end: Int) -> Bool {
  0 <= start < end <= text.size
    and text[end - 1] == '\n'
    and every at in start..end - 1 { text[at] != '\n' }
}

pub proof fn rows_add_up(first: [u8], second: [u8]) {
  require is_whole(first)
  decreases first.size
  claim rows_in(first + second) == rows_in(first) + rows_in(second)

  if first.find_where(byte => byte == '\n') is some(end) {
    prove (first + second).find_where(byte => byte == '\n') == end
    prove (first + second)[..end] == first[..end],
      (first + second)[end + 1..] == first[end + 1..] + second
    rows_add_up(first[end + 1..], second)
  }
}

// The same, for two neighboring parts of one text
pub proof fn parts_add_up(text: [u8], start: Int, middle: Int, end: Int) {
  require 0 <= start <= middle <= end <= text.size, is_whole(text[start..middle])
  claim rows_in(text[start..end]) == rows_in(text[start..middle]) + rows_in(text[middle..end])

  prove text[start..end] == text[start..middle] + text[middle..end]

  rows_add_up(text[start..middle], text[middle..end])
}

pub proof fn one_more_line(text: [u8], start: Int, end: Int) {
  require is_line(text, start, end), is_whole(text[..start])
  claim rows_in(text[..end]) == rows_in(text[..start]) + Int(not is_blank(text[start..end - 1]))

  parts_add_up(text, 0, start, end)
  prove text[start..end].find_where(byte => byte == '\n') == end - 1 - start
  prove text[start..end][..end - 1 - start] == text[start..end - 1]
}
