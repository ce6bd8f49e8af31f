import ./yachts { Yacht, card_of }

test "equipment that adds a magnet changes the card most where that's across the field" {
  off = card_of(Yacht {}.turn())
  on = card_of(Yacht { offset_y: 1.0 }.turn())
  expect [0, 90, 180].map(degrees => change(off, on, Heading(degrees))) == [-57, 0, 57]
  expect most_changed_line(off, on) == 0
  expect most_changed_line(card_of(Yacht { offset_x: 1.0 }.turn()), off) == 6
}
