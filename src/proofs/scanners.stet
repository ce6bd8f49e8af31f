// Why a scanner finds every line, and makes one sample of each that isn't blank.
part of scanners

type Starts = [u16; decimals.capacity + 1]

spec fn are_lines(text: [u8], starts: Starts, count: Int) -> Bool {
  0 <= count <= decimals.capacity
    and starts[0] == 0
    and every line in 0..count { is_line(text, starts[line], starts[line + 1]) }
}

// The same, and that no other line ends before `end`
spec fn are_lines_up_to(text: [u8], starts: Starts, count: Int, end: Int) -> Bool {
  are_lines(text, starts, count)
    and starts[count] <= end <= text.size
    and every at in Int(starts[count])..end { text[at] != '\n' }
}

// Whether the mask has the line feeds among 64 bytes, apart from the first `from` of those bytes
spec fn are_ends_left(text: [u8], at: Int, from: Int, ends: u64) -> Bool {
  0 <= from <= 64
    and 0 <= at
    and at + 64 <= text.size
    and every k in 0..64 { has_bit(ends, k) == (k >= from and text[at + k] == '\n') }
}

proof fn one_bit_less(mask: u64) {
  claim masks.clear_first_set_bit(mask).count_ones() == mask.count_ones() - Int(mask != 0)
}

proof fn each_line_is_a_row(text: [u8], starts: Starts, count: Int, first: Int, end: Int) {
  require are_lines(text, starts, count), 0 <= first <= end <= count
  require every line in first..end { text[starts[line]] >= ' ' }
  decreases end
  claim rows_in(text[..starts[end]]) == rows_in(text[..starts[first]]) + end - first

  if end > first {
    each_line_is_a_row(text, starts, count, first, end - 1)
    lines.one_more_line(text, starts[end - 1], starts[end])
  }
}
