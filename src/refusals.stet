// Why a swing gets no card. src/cards.stet and src/alignments.stet decide, and src/reports.stet has
// the words.
import ./headings { Turn }
import ./spreads { Offsets }
import ./swings { Strongest }

// `scattered` and `spike` hold the scatter. A `spike` is the strongest sample of the whole swing,
// and a `weaker_spike` only of its direction. Glitches can make a swing seem `overpowered`, so that
// holds its strongest sample, for the crew to check. `offsets` are what each bearing gives.
pub type Refusal =
  | lacks_coverage
  | not_an_ellipse
  | scattered(F64)
  | spike(F64)
  | overpowered(Strongest)
  | weaker_spike(Strongest)
  | disagreeing(offsets: Offsets, max_spread: Int)
  | contradicted(given: Turn, offsets: Offsets, max_spread: Int)
