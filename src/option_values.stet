// Reads the angles that the crew types in options. Each is kept in tenths of a degree, so that sums
// and limits are exact.
import ./headings { Turn }

// Reads digits with one decimal at most, and no sign.
fn read_tenths(text: Str, max_degrees: Int) -> Int? {
  (whole, decimal) = text.cut('.')
  if whole.is_empty() or (decimal is some(digit) and digit.size != 1) { return none }
  tenths = try "{whole}{decimal else "0"}".parse_digits(10)
  if tenths <= 10 * max_degrees { tenths } else { none }
}

pub data Offset { turn: Turn }

pub Offset is Shown {
  fn text(self) -> Text { headings.signed_text(@turn) }
}

pub Offset is FromText {
  misfit = "must be from -180 to +180, with one decimal at most"

  fn read(text: Str) -> Offset? {
    (sign, digits) = match text.strip_prefix("-") {
      some(rest) => (-1, rest)
      none => (1, text.strip_prefix("+") else text)
    }

    Offset { turn: headings.shortest_turn(sign * try read_tenths(digits, 180)) }
  }
}

// It keeps its side even at 0 and 180, so that it's printed as it was given.
pub data Variation { tenths: Int, is_west: Bool } where 0 <= tenths <= 1800

// Returns what to add to a magnetic heading to get the true one.
pub fn Variation.turn(self) -> Turn {
  headings.shortest_turn(if @is_west { -@tenths } else { @tenths })
}

pub Variation is Shown {
  fn text(self) -> Text {
    headings.unsigned_text(@tenths) + if @is_west { "W" } else { "E" }
  }
}

pub Variation is FromText {
  misfit = "must be from 0 to 180, with one decimal at most, and then E or W, as in 26.5W"

  fn read(text: Str) -> Variation? {
    upper = text.upper_ascii()
    digits = try (upper.strip_suffix("E") else upper.strip_suffix("W"))
    Variation { tenths: try read_tenths(digits, 180), is_west: upper.ends_with("W") }
  }
}

// The uncorrected compass read `compass` with the bow on `known`, which is true or else magnetic.
pub data Bearing { compass: Int, known: Int, is_true: Bool }
  where 0 <= compass <= 3600, 0 <= known <= 3600

pub Bearing is Shown {
  fn text(self) -> Text {
    "{headings.unsigned_text(@compass)}={headings.unsigned_text(@known)}{if @is_true { "T" } else { "M" }}"
  }
}

pub Bearing is FromText {
  misfit = "must be like 047=052M or 047=025.5T, with figures from 0 to 360 and one decimal at most"

  fn read(text: Str) -> Bearing? {
    upper = text.upper_ascii()
    figures = try (upper.strip_suffix("M") else upper.strip_suffix("T"))
    (compass, known) = figures.cut('=')
    Bearing {
      compass: try read_tenths(compass, 360),
      known: try read_tenths(try known, 360),
      is_true: upper.ends_with("T"),
    }
  }
}

pub data SpreadLimit { tenths: Int } where 0 <= tenths <= 450

pub SpreadLimit is Shown {
  fn text(self) -> Text { headings.unsigned_text(@tenths) }
}

pub SpreadLimit is FromText {
  misfit = "must be from 0 to 45, with one decimal at most"

  fn read(text: Str) -> SpreadLimit? { SpreadLimit { tenths: try read_tenths(text, 45) } }
}
