// Turns a card by an offset. Circling can't show a sensor that's askew to the keel, so that has to
// be given, or found from bearings.
import ./cards { Card }
import ./headings { Turn }
import ./refusals { Refusal }
import ./spreads { Offsets }

// What the crew gave, which may be neither or both. If there's an offset, the bearings can withhold
// the card but never move it.
pub data Alignment {
  offset: Turn? = none,
  bearings: List<MagneticBearing> = [],
  max_spread: Int = 0,
}

// The uncorrected compass read `compass` with the bow on `magnetic`. These and `max_spread` are in
// tenths of a degree.
pub data MagneticBearing { compass: Int, magnetic: Int }
pub type Bearings = List<MagneticBearing> where it.size > 0

// A spec needs a value for every input, so this has a 0 for a fit that panics.
spec fn offset_given_by(card: Card, bearing: MagneticBearing) -> Turn {
  if not (card.fitted_heading(bearing.compass) returns _) { return 0 }
  (bearing.magnetic - card.fitted_heading(bearing.compass) + 1799).floor_mod(3600) - 1799
}

// Whether some arc of `max_spread` holds what all the bearings give, and none of that is further
// than `max_spread` from an offset that's given
pub spec fn can_align(card: Card, alignment: Alignment) -> Bool {
  offsets = alignment.bearings.map(bearing => offset_given_by(card, bearing))
  spreads.fit_in(alignment.max_spread, offsets) and every found in offsets {
    not (alignment.offset is some(given) and headings.apart(found, given) > alignment.max_spread)
  }
}

pub fn align(card: Card, alignment: Alignment) -> Card {
  claim succeeds == can_align(card, alignment)
  claim if succeeds { identical(result.fit, card.fit) }
  claim if succeeds {
    result.offset == match alignment.offset {
      some(given) => given
      none if alignment.bearings.is_empty() => card.offset
      none => spreads.mean(offsets_from(card, alignment.bearings))
    }
  }

  // Correcting any bearing's reading gives its known heading, to within the limit.
  claim if succeeds {
    every bearing in alignment.bearings {
      headings.apart(result.fitted_heading(bearing.compass) + result.offset, bearing.magnetic)
        <= alignment.max_spread
    }
  }

  Alignment { offset, bearings, max_spread } = alignment
  if bearings.is_empty() { return card.with_offset(offset else card.offset) }

  offsets = offsets_from(card, bearings)
  prove offsets == bearings.map(bearing => offset_given_by(card, bearing))
  if spreads.of(offsets).width > max_spread { fail Refusal.disagreeing(offsets, max_spread) }
  given = offset else return card.with_offset(spreads.mean(offsets))
  if spreads.furthest_from(given, offsets) > max_spread {
    fail Refusal.contradicted(given, offsets, max_spread)
  }

  card.with_offset(given)
}

// Returns the offset that each bearing gives, whatever the card's own is.
pub fn offsets_from(card: Card, bearings: Bearings) -> Offsets {
  claim result.size == bearings.size
  claim every at, bearing in bearings { result[at] == offset_given_by(card, bearing) }

  bearings.map(
    bearing => headings.shortest_turn(bearing.magnetic - card.fitted_heading(bearing.compass))
  )
}

pub proof fn order_is_ignored(card: Card, a: Bearings, b: Bearings) {
  require is_permutation(a, b)

  claim if offsets_from(card, a) returns first {
    if offsets_from(card, b) returns second {
      spreads.of(first) == spreads.of(second) and spreads.mean(first) == spreads.mean(second)
    }
  }

  if offsets_from(card, a) returns first {
    if offsets_from(card, b) returns second { spreads.order_is_ignored(first, second) }
  }
}
