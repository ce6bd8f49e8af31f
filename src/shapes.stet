// Reads a whole row with a few vector instructions. A logger's rows come in few shapes, such as
// `99.99,99.99,-9.99,-99.99,9.9,-9.9`, so each shape is worked out once, and then looked up by
// where the row's punctuation is. The lookup only proposes a shape, and every byte is checked
// against it.
import masks
import ./decimals { Digits, Places }
import ./layouts { Column, Layout }

// A row can only have a shape if it's shorter than this, with its line ending.
pub const window_size = 64
type Window = [u8; window_size]

// A row fits if each byte is from `low` through `low + span`. With `low` taken away, a digit is its
// value and punctuation is 0. `order` then lines up the 32 digits of the row's `Digits`, and
// `weights` joins them in pairs and gives them their signs.
data Shape {
  low: Window = [0; window_size],
  span: Window = [255; window_size],
  order: [u8; 32],
  weights: [i8; 32] = [0; 32],
}

inline fn Shape.fits(self, window: Window) -> Bool {
  masks.bitmask_x64(k => window[k] -% @low[k] > @span[k]) == 0
}

// No row that fits begins with a control character, so a blank line doesn't fit.
spec fn Shape.needs_text(self) -> Bool { @low[0] >= ' ' and @low[0] + @span[0] <= 255 }

inline fn Shape.digits(self, window: Window) -> Digits {
  var values: Window = [0; window_size], ordered: Window = [0; window_size]
  for k in 0..window_size { values[k] = window[k] -% @low[k] }

  // Only 32 are needed, but a shuffle of 64 is what gets the function a version for AVX-512.
  for k in 0..window_size { ordered[k] = values[Int(@order[k % 32] & 63)] }

  // No pair is over 99. The clamp is only there because the one instruction for this has it.
  var pairs: Digits = [0; 16]
  for k in 0..16 {
    tens = i32(ordered[2 * k]) * i32(@weights[2 * k])
    ones = i32(ordered[2 * k + 1]) * i32(@weights[2 * k + 1])
    pairs[k] = i16((tens + ones).clamp(-32_768, 32_767))
  }

  pairs
}

const plain_text = ascii_set_where(c => c is ' '..='~' and c != '"')
const space = ascii_set(" ")
const digit = ascii_set("0123456789")

// Returns none unless every row of this shape is valid, and its numbers fit in `Digits`.
fn Shape.of(line: [u8], layout: Layout, places: Places) -> Shape? {
  require 0 < line.size <= window_size
  claim if result is some(shape) { shape.needs_text() }

  if line[0] < ' ' { return none }
  var shape = Shape { order: [u8(line.size - 1); 32] }, position = 0, start: Size = 0
  shape.low[..line.size].copy_from(line)
  shape.span[..line.size].fill(0)
  for cell in (try (line.strip_suffix("\r\n") else line.strip_suffix("\n"))).split(',') {
    invariant shape.needs_text()

    quotes = Int(cell.size >= 2 and cell[0] == '"' and cell[cell.size - 1] == '"')
    (at, content) = (start + quotes, cell[quotes..cell.size - quotes])
    if layout.column_at(position) is some(column) {
      if not shape.allow_number(at, content, column, places) { return none }
    } else {
      if content.skip(0, plain_text) < content.size { return none }
      for index, byte in content {
        if byte >= '0' { shape.allow(at + index, '0', '~') }
      }
    }

    position += 1
    start += cell.size + 1
  }

  if position == layout.width { shape } else { none }
}

fn Shape.allow(edit self, at: Int, low: u8, high: u8) { (@low[at], @span[at]) = (low, high - low) }

// `cell` is at `at` in its row. Returns false unless it's a plain decimal that's short enough.
fn Shape.allow_number(edit self, at: Size, cell: [u8], column: Column, places: Places) -> Bool {
  claim if (old self).needs_text() { @needs_text() }

  sign_at = cell.skip(0, space)
  whole_at = sign_at + Int(cell.get(sign_at) is some('-' | '+'))
  point_at = cell.skip(whole_at, digit)
  fraction_at = point_at + Int(cell.get(point_at) == '.')
  end = cell.skip(fraction_at, digit)
  (whole, fraction) = (point_at - whole_at, end - fraction_at)
  if whole + fraction == 0 or cell.skip(end, space) < cell.size { return false }

  (first, width, room) = match column {
    :x | :y | :z => (8 * Int(column), 8, places)
    :pitch => (24, 4, decimals.angle_places)
    :roll => (28, 4, decimals.angle_places)
  }

  if fraction > room or whole > width - room { return false }
  sign: i8 = if cell[sign_at] == '-' { -1 } else { 1 }
  for k in first..first + width {
    @weights[k] = if k % 2 == 0 { 10 * sign } else { sign }
  }

  for index in 0..whole + fraction {
    from = at + if index < whole { whole_at + index } else { fraction_at + index - whole }
    @order[first + width - room - whole + index] = u8(from)
    @allow(from, '0', '9')
  }

  // This is the only column whose limit is within its digits' reach.
  if column is :pitch and whole == 2 { @allow(at + whole_at, '0', '8') }
  true
}

const slot_bits = 13
const max_shapes = 1 << slot_bits
const no_shape: u16 = 0xffff

pub type Shapes {
  pub readonly layout: Layout,
  pub readonly places: Places = 3,
  known: List<Shape> = [],

  // Both of these hold indexes in `known`. `decode` only looks at `guesses`, which has the latest
  // shape for each hash of a row's punctuation. The keys of `by_marks` also have the minus signs,
  // to tell them from a + or a space.
  guesses: [u16; 1 << slot_bits] = [no_shape; 1 << slot_bits],
  by_marks: Map<(u64, u64), u16> = Map(),
}
  claim every shape in @known { shape.needs_text() }

pub fn Shapes.new(layout: Layout) -> Shapes {
  var shapes = Shapes { layout }
  shapes.known.reserve(max_shapes)  // Only the part that's used takes memory.
  shapes
}

// Returns a bit for each of the first `size` bytes that passes the test.
inline fn marks(window: Window, size: Int, is_marked: fn(u8) -> Bool) -> u64 {
  masks.bitmask_x64(k => is_marked(window[k])) & ((u64(1) << (size & 63)) - 1)
}

inline fn punctuation(window: Window, size: Int) -> u64 { marks(window, size, byte => byte < '0') }

inline fn slot_of(key: u64) -> Int { Int((key *% 0xd6e8_feb8_6659_fd93) >> (64 - slot_bits)) }

inline fn window_at(text: [u8], at: Size) -> Window {
  require at + window_size <= text.size

  var window: Window = [0; window_size]
  for k in 0..window_size { window[k] = text[at + k] }
  window
}

// About as many bytes as are decoded at a time, so that the next lines are ready to be found.
const prefetch_distance = 9000

// Decodes the lines that begin at `starts`, whose last item is where the last line ends. It stops
// at a line whose shape it doesn't know, or that has no whole window, and returns how many came
// before.
pub simd fn Shapes.decode(self, text: [u8], starts: [u16], edit rows: [Digits]) -> Size {
  require starts.size == rows.size + 1
  claim result <= rows.size
  claim every index in 0..result { starts[index] < text.size and text[starts[index]] >= ' ' }

  for index in 0..rows.size {
    at = Int(starts[index])
    if at + window_size > text.size { return index }
    text.prefetch(at + prefetch_distance)
    window = window_at(text, at)
    slot = slot_of(punctuation(window, Int(starts[index + 1]) - at))
    shape = @known.get(Int(@guesses[slot])) else return index
    if not shape.fits(window) { return index }
    rows[index] = shape.digits(window)
  }

  rows.size
}

// Learns the shape of the line that takes the first `size` bytes of `text`. If this returns true,
// `decode` takes that line.
pub simd fn Shapes.learn(edit self, text: [u8], size: Size) -> Bool {
  if not (0 < size < window_size <= text.size) { return false }
  window = window_at(text, 0)
  key = (punctuation(window, size), marks(window, size, byte => byte == '-'))
  if @by_marks.get(key) is some(index) and @known[index].fits(window) {
    @guesses[slot_of(key.0)] = index
    return true
  }

  // The first shape sets the decimal point, so that it never moves under rows that were decoded.
  needed = if @known.is_empty() { field_places(text[..size], @layout) } else { 0 }
  places = Places.of(max(@places, needed)) else return false
  shape = Shape.of(text[..size], @layout, places) else return false
  if not shape.fits(window) { return false }
  if @known.size == max_shapes { self = Shapes(@layout) }
  @places = places
  @guesses[slot_of(key.0)] = u16(@known.size)
  @by_marks[key] = u16(@known.size)
  @known.push(shape)
  true
}

// The most decimals that x, y or z has in this line
fn field_places(line: [u8], layout: Layout) -> Int {
  var most = 0, position = 0
  for cell in line.split(',') {
    if layout.column_at(position) is some(:x | :y | :z) and cell.cut('.') is (_, some(fraction)) {
      most = max(most, fraction.skip(0, digit))
    }

    position += 1
  }

  most
}
