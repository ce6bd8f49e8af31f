import random

fn summary(offsets: Offsets) -> (Int, Turn) { (of(offsets).width, mean(offsets)) }

expect summary([41]) == (0, 41)
expect summary([41, 38, 44]) == (6, 41)
expect summary([41, 72, 44]) == (31, 52)

test "a sensor may face aft" {
  expect summary([1790, -1790]) == (20, 1800)
  expect summary([-1780, 1790, 1795, 1797]) == (30, -1799)
  expect summary([1800, 1800]) == (0, 1800)
}

test "a mean that's halfway goes clockwise" {
  expect [mean([41, 42]), mean([-41, -42]), mean([-1, 0]), mean([1800, -1799])]
    == [42, -41, 0, -1799]
}

test "a spread can be over half a circle" {
  expect of([0, 1800]).width == 1800
  expect of([0, 1200, -1200]).width == 2400
}

test "the spread is the circle less the widest gap between neighbors" (offsets: Offsets) {
  sorted = offsets.sorted()
  var widest = sorted[0] + 3600 - sorted[sorted.size - 1]
  for at in 1..sorted.size { widest = max(widest, sorted[at] - sorted[at - 1]) }
  expect of(offsets).width == 3600 - widest
}

test "offsets that are close together have their plain mean, anywhere and in any order" (
  seed: u32,
) {
  var rng = random.new(seed)
  base = [rng.below(3600), 1800 - rng.below(450), -rng.below(450)][rng.below(3)]
  var unwrapped = List.filled_by(1 + rng.below(6), _ => base + rng.below(451))
  plain =
    (F64(unwrapped.sum()) / F64(unwrapped.size) + 0.5).floor().to_int() else panic("it's small")
  for _ in 0..3 {
    rng.shuffle(edit unwrapped)
    expect mean(unwrapped.map(tenths => headings.shortest_turn(tenths)))
      == headings.shortest_turn(plain)
  }
}
