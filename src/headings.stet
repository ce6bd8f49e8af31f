// Whole headings, and corrections to them. Every heading that's printed goes through this module.
must not panic

pub type Heading { pub readonly degrees: Int }
  claim 0 <= @degrees <= 359

pub fn Heading.new(degrees: Int) -> Heading {
  claim (result.degrees - degrees) % 360 == 0

  Heading { degrees: degrees.floor_mod(360) }
}

// Navigators write three figures, as in 005.
pub fn Heading.figures(self) -> Text {
  claim result.size == 3 and every figure in result.bytes { '0' <= figure <= '9' }
  claim 100 * (result[0] - '0') + 10 * (result[1] - '0') + (result[2] - '0') == @degrees

  var text = ""
  text.push('0' + u8(@degrees / 100))
  text.push('0' + u8(@degrees / 10 % 10))
  text.push('0' + u8(@degrees % 10))
  text
}

// A turn the short way around, in tenths of a degree. It's positive if it's clockwise.
pub type Turn = Int where -1800 < it <= 1800

pub fn shortest_turn(tenths: Int) -> Turn {
  claim (result - tenths) % 3600 == 0

  clockwise = tenths.floor_mod(3600)
  if clockwise > 1800 { clockwise - 3600 } else { clockwise }
}

// The angle between two headings, in tenths of a degree
pub spec fn apart(a: Int, b: Int) -> Int { min((a - b).floor_mod(3600), (b - a).floor_mod(3600)) }

// Rounds to the nearest degree before it wraps, so that 359.5 is 000 and not 360.
pub fn Heading.after(self, turn: Turn) -> Heading {
  claim (10 * result.degrees - 10 * @degrees - turn + 4).floor_mod(3600) <= 9

  Heading((10 * @degrees + turn + 5).floor_div(10))
}

pub fn signed_text(turn: Turn) -> Text {
  sign = if turn > 0 { "+" } else if turn < 0 { "-" } else { "" }
  "{sign}{turn.abs() / 10}.{turn.abs() % 10}"
}

// Prints an angle that's in tenths of a degree, and isn't negative.
pub fn unsigned_text(tenths: Int) -> Text { "{tenths / 10}.{tenths % 10}" }
