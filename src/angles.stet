// Reads the angles that the crew types in options. Each is kept in tenths of a degree, so that sums
// and limits are exact.
import ./headings { Turn }

// Reads digits with one decimal at most, and no sign.
fn read_tenths(text: Str, max_degrees: Int) -> Int? {
  (whole, decimal) = text.cut('.')
  if whole.is_empty() or (decimal is some(digit) and digit.size != 1) { return none }
  tenths = try "{whole}{decimal else "0"}".parse_digits(10)
  if tenths <= 10 * max_degrees { tenths } else { none }
}

pub data Offset { turn: Turn }

pub Offset is Shown {
  fn text(self) -> Text { headings.signed_text(@turn) }
}

pub Offset is FromText {
  misfit = "must be from -180 to +180, with one decimal at most"

  fn read(text: Str) -> Offset? {
    (sign, digits) = match text.strip_prefix("-") {
      some(rest) => (-1, rest)
      none => (1, text.strip_prefix("+") else text)
    }

    Offset { turn: headings.shortest_turn(sign * try read_tenths(digits, 180)) }
  }
}
