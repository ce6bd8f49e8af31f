// Compares the cards for two swings, one with some equipment off and one with it on.
import ./cards { Card, heading_of }
import ./directions { Direction }
import ./headings { Heading, Turn }

// In tenths of a degree. Nobody can steer more closely than this.
const negligible_change = 10

// Returns how much the correction for this compass heading changes when the equipment is switched
// on.
pub fn change(off: Card, on: Card, compass: Heading) -> Turn {
  headings.shortest_turn(on.correction(compass) - off.correction(compass))
}

pub proof fn offset_leaves_the_change(off: Card, on: Card, offset: Turn, compass: Heading) {
  claim if change(off.with_offset(0), on.with_offset(0), compass) returns plain {
    if change(off.with_offset(offset), on.with_offset(offset), compass) returns turned {
      turned == plain
    }
  }
}

// Returns the line whose correction changes most, or the first of them in a tie.
pub fn most_changed_line(off: Card, on: Card) -> Direction {
  claim every line in 0..directions.count {
    change(off, on, heading_of(line)).abs() <= change(off, on, heading_of(result)).abs()
  }

  var worst: Direction = 0
  for line in 1..directions.count {
    // No line so far changes more than `worst`.
    invariant every earlier in 0..line {
      change(off, on, heading_of(earlier)).abs() <= change(off, on, heading_of(worst)).abs()
    }

    if change(off, on, heading_of(line)).abs() > change(off, on, heading_of(worst)).abs() {
      worst = line
    }
  }

  worst
}

pub fn one_will_do(off: Card, on: Card) -> Bool {
  claim result
    == every line in 0..directions.count { -10 <= change(off, on, heading_of(line)) <= 10 }

  change(off, on, heading_of(most_changed_line(off, on))).abs() <= negligible_change
}
