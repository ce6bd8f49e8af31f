import ./samples { Sample }
import ./yachts { Yacht, swing_of }

test "the mean tilt is rounded to a tenth before it's judged" {
  (pitch, roll, figures) = each(
    (2.0499999, -2.0499999, ""),
    (2.0500001, -0.049, "pitch +2.1, mean roll 0.0"),
    (0.051, -2.0500001, "pitch +0.1, mean roll -2.1"),
    (-90.0, 0.0, "pitch -90.0, mean roll 0.0"),
  )

  swing = swing_of(Yacht {}.turn().map(sample => Sample { ..sample, pitch, roll }))
  warning = "Warning: mean {figures}. The card is only for that tilt.\n"
  expect steady_tilt(swing) == if figures.is_empty() { "" } else { warning }
}
