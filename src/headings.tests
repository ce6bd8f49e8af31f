expect Heading(5).figures() == "005"
expect Heading(359).figures() == "359"
expect Heading(360).figures() == "000"
expect Heading(-1).figures() == "359"

test "a correction rounds, and wraps at north" {
  expect Heading(345).after(144).figures() == "359"
  expect Heading(345).after(145).figures() == "000"
  expect Heading(0).after(-5).figures() == "000"
  expect Heading(0).after(-6).figures() == "359"
}

expect [3599, 1800, -1800, 1801].map(tenths => shortest_turn(tenths)) == [-1, 1800, 1800, -1799]
expect [123, 0, -4].map(turn => signed_text(turn)).join(" ") == "+12.3 0.0 -0.4"
