import ./samples { Sample }
import ./yachts { Yacht }

test "a swing adds up its batches, and keeps the strongest usable sample" {
  var swing = Swing(10.0)
  swing.add(Batch.of(Yacht {}.turn(0, 100), 10.0), index => "first {index}")
  odd_ones = [Sample { x: 90.0, y: 1.0, tilt: 11.0 }, Sample { x: 12.0, y: 1.0, tilt: 0.0 }]
  swing.add(Batch.of(odd_ones, 10.0), index => "second {index}")
  swing.add(Batch.of(Yacht {}.turn(100, 360), 10.0), index => "third {index}")

  expect swing.samples_read == 362 and swing.samples_used() == 361
  expect swing.counts[0] == 16 and swing.counts[1..].all(count => count == 15)
  expect swing.sums.adders.map(adder => adder.powers().sum(0, 0))
    == swing.counts.map(count => F64(count))
  expect swing.strongest()
    == Strongest { point: Point { x: 12.0, y: 1.0 }, index: 101, place: "second 1" }
}

test "the sums don't depend on how the samples are cut into batches" (cuts: List<u8>) {
  drawn = Yacht { offset_x: 1.3, skew: 0.03 }.turn(0, 2500)
  var whole = Swing(10.0), pieces = Swing(10.0), at: Size = 0
  whole.add(Batch.of(drawn, 10.0), index => "{index}")
  for cut in cuts {
    end = min(at + cut, drawn.size)
    pieces.add(Batch.of(drawn[at..end], 10.0), index => "{at + index}")
    at = end
  }

  pieces.add(Batch.of(drawn[at..], 10.0), index => "{at + index}")
  expect (pieces.samples_read, pieces.counts, pieces.strongest_toward)
    == (whole.samples_read, whole.counts, whole.strongest_toward)
  expect (pieces.max_tilt, pieces.sums.adders, pieces.sums.in_block)
    == (whole.max_tilt, whole.sums.adders, whole.sums.in_block)
}

test "the earliest sample wins a tie, in its direction and in the whole swing" {
  // The first and the last are in direction 3, and the middle one is in direction 1.
  tied = [(39.0, 52.0), (60.0, 25.0), (33.0, 56.0)].map(((x, y)) => Sample { x, y, tilt: 0.0 })
  var swing = Swing(10.0)
  cut = each(0..=3)
  swing.add(Batch.of(tied[..cut], 10.0), index => "{index}")
  swing.add(Batch.of(tied[cut..], 10.0), index => "{cut + index}")
  expect swing.strongest_toward.filter_map(found => found?.place) == ["1", "0"]
  expect swing.strongest()?.place == "0"
}
