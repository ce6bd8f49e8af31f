// Joins the directions that lack coverage into arcs for the crew to repeat.
import ./directions { Counts, Direction }
import ./headings { Heading }

// Runs clockwise from `first` through `last`, so it crosses north if `last` is the smaller.
pub data Arc { first: Direction, last: Direction }

pub fn Arc.has(self, direction: Direction) -> Bool {
  if @first <= @last {
    @first <= direction <= @last
  } else {
    direction >= @first or direction <= @last
  }
}

pub fn Arc.start(self) -> Heading { Heading(@first * directions.degrees_each) }
pub fn Arc.end(self) -> Heading { Heading((@last + 1) * directions.degrees_each - 1) }

// Turning clockwise from one printed end to the other passes just the arc's directions.
pub proof fn ends_enclose_it(arc: Arc, degrees: Int) {
  require 0 <= degrees <= 359

  spec (start, end) = (arc.start().degrees, arc.end().degrees)
  claim ((degrees - start).floor_mod(360) <= (end - start).floor_mod(360)) == arc.has(degrees / 15)
}

pub fn to_repeat(counts: Counts, min_samples: Int) -> List<Arc> {
  claim every direction in 0..directions.count {
    result.any(arc => arc.has(direction)) == (counts[direction] < min_samples)
  }

  var arcs = List<Arc>()
  for direction in 0..directions.count {
    // No arc crosses north yet, and the first ends before the others start, so the join is exact.
    invariant every arc in arcs { arc.first <= arc.last < direction }
    invariant every at in 1..arcs.size { arcs[0].last < arcs[at].first }

    if counts[direction] >= min_samples { continue }
    if edit arcs.last() is some(arc) and arc.last == direction - 1 {
      arc.last = direction
    } else {
      arcs.push(Arc { first: direction, last: direction })
    }
  }

  // A gap on both sides of north is one arc.
  if arcs.size >= 2 and arcs[0].first == 0 and arcs[arcs.size - 1].last == directions.count - 1 {
    arcs[0].first = arcs[arcs.size - 1].first
    arcs.truncate(arcs.size - 1)
  }

  arcs
}
