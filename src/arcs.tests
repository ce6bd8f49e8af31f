fn arcs_without(thin: [Int]) -> Text {
  var counts = [10; directions.count]
  for direction in thin { counts[direction] = 9 }
  to_repeat(counts, 10).map(arc => "{arc.start().figures()}-{arc.end().figures()}").join(" ")
}

expect arcs_without([]) == ""
expect arcs_without([0]) == "000-014"
expect arcs_without([23]) == "345-359"
expect arcs_without([3, 4, 6]) == "045-074 090-104"
expect arcs_without([0, 1, 12, 23]) == "345-029 180-194"
expect arcs_without(List.filled_by(24, direction => direction)) == "000-359"

test "each thin direction is in one arc, and no two arcs touch" (is_thin: [Bool; 24]) {
  var counts = [1; directions.count]
  for direction, thin in is_thin {
    if thin { counts[direction] = 0 }
  }

  arcs = to_repeat(counts, 1)
  for direction in 0..24 {
    expect arcs.count(arc => arc.has(direction)) == Int(is_thin[direction])
  }

  if is_thin.has(false) { expect arcs.all(arc => not is_thin[(arc.last + 1) % 24]) }
}
