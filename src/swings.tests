import ./samples { Sample }
import ./yachts { Yacht }

test "a swing adds up its batches, and keeps the strongest usable sample" {
  var swing = Swing(10.0)
  swing.add(Batch.of(Yacht {}.turn(0, 100)), index => "first {index}")
  odd_ones = [Sample { x: 90.0, y: 1.0, tilt: 11.0 }, Sample { x: 12.0, y: 1.0, tilt: 0.0 }]
  swing.add(Batch.of(odd_ones), index => "second {index}")
  swing.add(Batch.of(Yacht {}.turn(100, 360)), index => "third {index}")

  expect swing.samples_read == 362 and swing.samples_used() == 361
  expect swing.counts[0] == 16 and swing.counts[1..].all(count => count == 15)
  expect swing.powers_by_direction.map(group => group.sum(0, 0))
    == swing.counts.map(count => F64(count))
  expect swing.strongest == Strongest { point: Point { x: 12.0, y: 1.0 }, place: "second 1" }
}
