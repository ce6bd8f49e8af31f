// Why a swing gets no card. src/cards.stet and src/alignments.stet decide, and src/reports.stet has
// the words.
import ./headings { Turn }
import ./spreads { Offsets }
import ./swings { Strongest }

// A `Strongest` is the reading for the crew to check, since a glitch can cause any of these faults.
// It's the whole swing's strongest, except in a `weaker_spike`, where it's only its direction's. A
// `scatter` is over its limit. `offsets` are what each bearing gives.
pub type Refusal =
  | lacks_coverage
  | not_an_ellipse(Strongest?)  // There's none if every reading is too weak to have a strength.
  | scattered(Strongest, scatter: F64)
  | spike(Strongest, scatter: F64?)
  | overpowered(Strongest)
  | weaker_spike(Strongest)
  | disagreeing(offsets: Offsets, max_spread: Int)
  | contradicted(given: Turn, offsets: Offsets, max_spread: Int)
