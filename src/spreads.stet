// Finds the spread and the mean of the offsets that bearings give. A sensor may face aft, so they
// can lie on both sides of 180°. Everything is in tenths of a degree.
import ./headings { Turn }

pub type Offsets = List<Turn> where it.size > 0

// Runs clockwise from `start`.
pub data Spread { start: Turn, width: Int }

pub spec fn holds_all(start: Turn, width: Int, offsets: [Turn]) -> Bool {
  every offset in offsets { (offset - start).floor_mod(3600) <= width }
}

pub spec fn fit_in(width: Int, offsets: [Turn]) -> Bool {
  any start in -1799..=1800 { holds_all(start, width, offsets) }
}

fn clockwise(from: Turn, to: Turn) -> Int { (to - from).floor_mod(3600) }

fn width_from(start: Turn, offsets: Offsets) -> Int {
  offsets.map(offset => clockwise(start, offset)).max() else panic("there's at least one")
}

// Returns the shortest arc that holds them all. It tries every start, so their order can't matter.
pub fn of(offsets: Offsets) -> Spread {
  claim holds_all(result.start, result.width, offsets)
  claim every start in -1799..=1800 { not holds_all(start, result.width - 1, offsets) }
  claim every start in -1799..result.start { not holds_all(start, result.width, offsets) }

  var shortest = Spread { start: -1799, width: width_from(-1799, offsets) }
  for start in -1798..1801 {
    width = width_from(start, offsets)
    if width < shortest.width { shortest = Spread { start, width } }
  }

  shortest
}

// Returns their mean along the shortest arc. Halfway goes clockwise.
pub fn mean(offsets: Offsets) -> Turn {
  spec shortest = of(offsets)
  spec along = (result - shortest.start).floor_mod(3600)
  spec exact = offsets.sum(offset => (offset - shortest.start).floor_mod(3600))
  claim (2 * along - 1) * offsets.size <= 2 * exact < (2 * along + 1) * offsets.size
  claim every offset in offsets { headings.apart(offset, result) <= shortest.width }

  start = of(offsets).start
  total = offsets.sum(offset => clockwise(start, offset))
  headings.shortest_turn(start + (2 * total + offsets.size) / (2 * offsets.size))
}

// Returns how far the furthest of them is from `given`, the short way around.
pub fn furthest_from(given: Turn, offsets: Offsets) -> Int {
  claim every offset in offsets { headings.apart(offset, given) <= result }
  claim any offset in offsets { headings.apart(offset, given) == result }

  offsets.map(offset => headings.shortest_turn(offset - given).abs()).max()
    else panic("there's at least one")
}

pub proof fn order_is_ignored(a: Offsets, b: Offsets) {
  require is_permutation(a, b)

  claim of(a) == of(b) and mean(a) == mean(b)

  // Each arc holds the other list too, so neither is shorter, or starts earlier.
  spec (first, second) = (of(a), of(b))
  prove holds_all(first.start, first.width, b) and holds_all(second.start, second.width, a)
  prove not holds_all(second.start, first.width - 1, a)
  prove not holds_all(first.start, second.width - 1, b)
  prove first == second
  permutation_size(a, b)
  permutation_sum(a, b, offset => (offset - first.start).floor_mod(3600))
}
