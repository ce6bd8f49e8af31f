// Finds the spread and the mean of the offsets that bearings give. A sensor may face aft, so they
// can lie on both sides of 180°. Everything is in tenths of a degree.
import ./headings { Turn }

pub type Offsets = List<Turn> where it.size > 0

// Runs clockwise from `start`.
pub data Spread { start: Turn, width: Int }

pub spec fn holds_all(start: Turn, width: Int, offsets: [Turn]) -> Bool {
  every offset in offsets { (offset - start).floor_mod(3600) <= width }
}

fn clockwise(from: Turn, to: Turn) -> Int { (to - from).floor_mod(3600) }

fn width_from(start: Turn, offsets: Offsets) -> Int {
  offsets.map(offset => clockwise(start, offset)).max() else panic("there's at least one")
}

// Returns the shortest arc that holds them all. It tries every start, so their order can't matter.
pub fn of(offsets: Offsets) -> Spread {
  claim holds_all(result.start, result.width, offsets)
  claim every start in -1799..=1800 { not holds_all(start, result.width - 1, offsets) }

  var shortest = Spread { start: -1799, width: width_from(-1799, offsets) }
  for start in -1798..1801 {
    width = width_from(start, offsets)
    if width < shortest.width { shortest = Spread { start, width } }
  }

  shortest
}

// Returns their mean along the shortest arc. Halfway goes clockwise.
pub fn mean(offsets: Offsets) -> Turn {
  start = of(offsets).start
  total = offsets.sum(offset => clockwise(start, offset))
  headings.shortest_turn(start + (2 * total + offsets.size) / (2 * offsets.size))
}
