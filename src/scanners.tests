const layout = Layout { positions: [0, 1, 2, 3, 4], width: 6 }
const row = "10.5,-1,0,0,0,note\n"

// Returns the bytes, samples and lines that were taken.
fn scan(text: [u8]) -> (Int, Int, Int) {
  var scanner = Scanner(layout), batch = Batch(10.0)
  (scanner.scan(text, text.size, edit batch), batch.size, batch.line_count())
}

test "it takes every whole line, with or without a shape" {
  size = each(0, 1, 4, stage_lines, 3 * decimals.capacity)
  lines = row.repeat(size) + "1e1,0,0,0,0,\"a, b\"\r\n" + "\n".repeat(size) + row.repeat(size)
  expect scan(lines + "10.5,-1,0,0,0,") == (lines.size, 2 * size + 1, 3 * size + 1)
}

test "it stops at a line that isn't a whole valid row" {
  odd = each(
    "1,2,3\n",
    "1,2,3,4,5,\"two\nlines\"\n",
    "\u{feff}1,2,3,4,5,\n",
    "1,2,3,95,5,\n",
    "\r\r\n",
  )
  expect scan(row.repeat(9) + odd + row.repeat(9)) == (9 * row.size, 9, 9)
}

test "it takes no line that ends after the given size" {
  var scanner = Scanner(layout), batch = Batch(10.0)
  expect scanner.scan(row.repeat(20), 10 * row.size - 1, edit batch) == 9 * row.size
}

test "ordinary rows take the vector path" {
  var scanner = Scanner(layout), batch = Batch(10.0)
  _ = scanner.scan(row.repeat(1004), 1000 * row.size, edit batch)
  expect batch.size == 1000 and scanner.cells.line == 0
}
