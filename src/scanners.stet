// Turns runs of lines into samples. It only takes lines that are blank, or are a whole valid row.
// So it needs nothing from the lines before them but the layout, and it never has to word an error.
import csv
import masks
import ./batches { Batch }
import ./decimals { Stage }
import ./layouts { Layout }
import ./shapes { Shapes }

// Each stage works through about this many lines at a time, so that they stay in the first cache.
// The last 64 bytes could all be line ends, which there has to be room for.
const stage_lines = decimals.capacity - 64
const max_stage_bytes = 0xff00

pub unique type Scanner {
  shapes: Shapes,
  cells: csv.LineReader = csv.line_reader(','),
  starts: [u16; decimals.capacity + 1] = [0; decimals.capacity + 1],
  stage: Box<Stage> = Box.of(Stage()),  // The heap lines it up with the cache.
}

pub fn Scanner.new(layout: Layout) -> Scanner { Scanner { shapes: Shapes(layout) } }

pub fn Scanner.layout(self) -> Layout { @shapes.layout }

// Takes lines from the first `size` bytes of `text`, which begins at the start of a row, and
// returns where it stopped. Any bytes after those only give the last rows' vectors something to
// load.
pub fn Scanner.scan(edit self, text: [u8], size: Size, edit batch: Batch) -> Size {
  require size <= text.size

  var at: Size = 0
  loop {
    count = find_starts(text[at..min(at + max_stage_bytes, size)], edit @starts)
    taken = @take_lines(text[at..], count, edit batch)
    at += @starts[taken]
    if count == 0 or taken < count { return at }
  }
}

// Puts where each line ends in `starts`, after a first 0, and returns how many it found.
simd fn find_starts(text: [u8], edit starts: [u16; decimals.capacity + 1]) -> Size {
  require text.size <= max_stage_bytes

  var at: Size = 0, count: Size = 0
  while at + 64 <= text.size and count + 2 <= stage_lines {
    var ends = masks.bitmask_x64(k => text[at + k] == '\n')
    next_count = count + ends.count_ones()

    // Writing two, whether or not there are two, saves a branch that would often be mispredicted.
    for index in 1..=2 {
      starts[count + index] = u16(at + masks.first_set_bit(ends) + 1)
      ends = masks.clear_first_set_bit(ends)
    }

    count += 2
    while ends != 0 {
      count += 1
      starts[count] = u16(at + masks.first_set_bit(ends) + 1)
      ends = masks.clear_first_set_bit(ends)
    }

    (at, count) = (at + 64, next_count)
  }

  while at < text.size and count + 2 <= stage_lines {
    at += 1
    if text[at - 1] == '\n' {
      count += 1
      starts[count] = u16(at)
    }
  }

  count
}

// Returns how many of the lines in `starts` it took.
fn Scanner.take_lines(edit self, text: [u8], count: Size, edit batch: Batch) -> Size {
  var taken: Size = 0, slow_run = 1
  loop {
    decoded = @decode(text, taken, count)
    if decoded > 0 {
      batch.push_rows(edit @stage, decoded, @shapes.places)
      (taken, slow_run) = (taken + decoded, 1)
    }

    if taken == count { return count }

    // While lines have no shape, try for one less and less often.
    for _ in 0..min(slow_run, count - taken) {
      if not @take_line(text[@starts[taken]..@starts[taken + 1] - 1], edit batch) { return taken }
      taken += 1
    }

    slow_run = min(4 * slow_run, decimals.capacity)
  }
}

// Decodes lines into the stage, and learns their shapes as it goes. It stops at a line that can't
// have one, and returns how many came before.
fn Scanner.decode(edit self, text: [u8], first: Size, end: Size) -> Size {
  var line = first
  loop {
    line += @shapes.decode(text, @starts[line..=end], edit @stage.rows[line - first..end - first])
    if line == end { break }
    if not @shapes.learn(text[@starts[line]..], @starts[line + 1] - @starts[line]) { break }
  }

  line - first
}

// Reads a line that has no shape, by the same rules as the parser.
fn Scanner.take_line(edit self, line: [u8], edit batch: Batch) -> Bool {
  // A CSV reader drops a byte-order mark from its first line, which needn't be the log's first.
  if line.starts_with("\u{feff}") { return false }
  parsed = @cells.add_line(line.strip_suffix("\r") else line)
  if parsed is :row {
    reading = @shapes.layout.reading(@cells.row) catch _ { return false }
    batch.push(reading.level())
  } else if parsed is :need_input and not @cells.is_mid_row() {
    batch.skip_lines(1)
  } else {
    @cells = csv.line_reader(',')
    return false
  }

  true
}
