// Why reading one line takes just that line's row from what's left of a log.
part of logs

proof fn first_line_counts(contents: [u8], start: Int, end: Int) {
  require 0 <= start < end <= contents.size <= 1 << 48,
    every at in start..end - 1 { contents[at] != '\n' }
  require contents[end - 1] == '\n' or end == contents.size
  require is_simple(contents[start..])
  claim is_simple_line(without_ending(contents[start..end])) and is_simple(contents[end..])
  claim rows_to_end(contents[start..])
    == Int(without_ending(contents[start..end]).size > 0) + rows_to_end(contents[end..])

  if contents[end - 1] == '\n' {
    lines.rest_adds_up(contents, start, end)
    lines.one_more_line(contents[start..end], 0, end - start)
  }
}
