// Turns runs of lines into samples. It only takes lines that are blank, or are a whole valid row.
// So it needs nothing from the lines before them but the layout, and it never has to word an error.
part proofs/scanners

import csv
import masks
import ./batches { Batch }
import ./decimals { Stage }
import ./layouts { Layout }
import ./lines { is_blank, is_line, is_whole, rows_in }
import ./shapes { Shapes }

// Each stage works through about this many lines at a time, so that they stay in the first cache.
// The last 64 bytes could all be line ends, which there has to be room for.
const stage_lines = decimals.capacity - 64
const max_stage_bytes = 0xff00

pub unique type Scanner {
  shapes: Shapes,
  cells: csv.LineReader = csv.line_reader(','),
  starts: [u16; decimals.capacity + 1] = [0; decimals.capacity + 1],
  stage: Box<Stage> = Box.of(Stage()),  // The heap lines it up with the cache.
}
  claim @starts[0] == 0

pub fn Scanner.new(layout: Layout) -> Scanner { Scanner { shapes: Shapes(layout) } }

pub fn Scanner.layout(self) -> Layout { @shapes.layout }

// Takes lines from the first `size` bytes of `text`, which begins at the start of a row, and
// returns where it stopped. Any bytes after those only give the last rows' vectors something to
// load.
pub fn Scanner.scan(edit self, text: [u8], size: Size, edit batch: Batch) -> Size {
  require size <= text.size
  claim result <= size and is_whole(text[..result])
  claim batch.has_gained(old batch, rows_in(text[..result]))

  var at: Size = 0
  loop {
    // Each row before `at` has given one sample.
    invariant at <= size
      and is_whole(text[..at])
      and batch.has_gained(old batch, rows_in(text[..at]))

    count = find_starts(text[at..min(at + max_stage_bytes, size)], edit @starts)
    taken = @take_lines(text[at..], count, edit batch)
    proof lines.parts_add_up(text, 0, at, at + @starts[taken])
    at += @starts[taken]
    if count == 0 or taken < count { return at }
  }
}

// Puts where each line ends in `starts`, after a first 0, and returns how many it found.
simd fn find_starts(text: [u8], edit starts: [u16; decimals.capacity + 1]) -> Size {
  require text.size <= max_stage_bytes
  proved require starts[0] == 0
  claim starts[0] == 0 and are_lines(text, starts, result)

  var at: Size = 0, count: Size = 0
  while at + 64 <= text.size and count + 2 <= stage_lines {
    invariant at <= text.size and are_lines_up_to(text, starts, count, at)

    var ends = masks.bitmask_x64(k => text[at + k] == '\n')
    next_count = count + ends.count_ones()
    spec var found = count
    spec var from = 0

    // Writing two, whether or not there are two, saves a branch that would often be mispredicted.
    for index in 1..3 {
      invariant are_ends_left(text, at, from, ends)
        and are_lines_up_to(text, starts, found, at + from)
      invariant found + ends.count_ones() == next_count
      invariant count <= found < count + index and (ends == 0 or found == count + index - 1)

      proof one_bit_less(ends)
      spec found += Int(ends != 0)
      spec from = if ends == 0 { from } else { masks.first_set_bit(ends) + 1 }
      starts[count + index] = u16(at + masks.first_set_bit(ends) + 1)
      ends = masks.clear_first_set_bit(ends)
    }

    count += 2
    while ends != 0 {
      invariant are_ends_left(text, at, from, ends)
        and are_lines_up_to(text, starts, found, at + from)
      invariant found + ends.count_ones() == next_count and (ends == 0 or found == count)

      proof one_bit_less(ends)
      spec found += 1
      spec from = masks.first_set_bit(ends) + 1
      count += 1
      starts[count] = u16(at + masks.first_set_bit(ends) + 1)
      ends = masks.clear_first_set_bit(ends)
    }

    (at, count) = (at + 64, next_count)
  }

  while at < text.size and count + 2 <= stage_lines {
    invariant at <= text.size and are_lines_up_to(text, starts, count, at)

    at += 1
    if text[at - 1] == '\n' {
      count += 1
      starts[count] = u16(at)
    }
  }

  count
}

// Returns how many of the lines in `starts` it took.
fn Scanner.take_lines(edit self, text: [u8], count: Size, edit batch: Batch) -> Size {
  proved require are_lines(text, @starts, count)
  claim result <= count and @starts == old @starts
  claim batch.has_gained(old batch, rows_in(text[..@starts[result]]))

  var taken: Size = 0, slow_run = 1
  loop {
    invariant batch.has_gained(old batch, rows_in(text[..@starts[taken]]))

    decoded = @decode(text, taken, count)
    if decoded > 0 {
      batch.push_rows(edit @stage, decoded, @shapes.places)
      proof each_line_is_a_row(text, @starts, count, taken, taken + decoded)
      (taken, slow_run) = (taken + decoded, 1)
    }

    if taken == count { return count }

    // While lines have no shape, try for one less and less often.
    slow_end = min(taken + slow_run, count)
    while taken < slow_end {
      invariant batch.has_gained(old batch, rows_in(text[..@starts[taken]]))

      proof lines.one_more_line(text, @starts[taken], @starts[taken + 1])
      if not @take_line(text[@starts[taken]..@starts[taken + 1] - 1], edit batch) { return taken }
      taken += 1
    }

    slow_run = min(4 * slow_run, decimals.capacity)
  }
}

// Decodes lines into the stage, and learns their shapes as it goes. It stops at a line that can't
// have one, and returns how many came before.
fn Scanner.decode(edit self, text: [u8], first: Size, end: Size) -> Size {
  proved require first <= end <= decimals.capacity
  claim first + result <= end and @starts == old @starts
  claim every line in first..first + result {
    @starts[line] < text.size and text[@starts[line]] >= ' '
  }

  var line = first
  loop {
    line += @shapes.decode(text, @starts[line..=end], edit @stage.rows[line - first..end - first])
    if line == end { break }
    if not @shapes.learn(text[@starts[line]..], @starts[line + 1] - @starts[line]) { break }
  }

  line - first
}

// Reads a line that has no shape, by the same rules as the parser.
fn Scanner.take_line(edit self, line: [u8], edit batch: Batch) -> Bool {
  claim batch.has_gained(old batch, Int(result and not is_blank(line))) and @starts == old @starts

  content = line.strip_suffix("\r") else line
  if content.is_empty() {
    batch.skip_lines(1)
    return true
  }

  // A CSV reader drops a byte-order mark from its first line, which needn't be the log's first.
  if line.starts_with("\u{feff}") { return false }
  if @cells.add_line(content) is not :row {
    @cells = csv.line_reader(',')
    return false
  }

  reading = @shapes.layout.reading(@cells.row) catch _ { return false }
  batch.push(reading.level())
  true
}
