// The warnings about pitch and roll, as the command prints them.
import random
import server/scenarios { run_command, write_file }
import ../main { header, issued, log_named, with_logs }
import ../samples

test "a steady heel gets a card, with a warning" with scenarios {
  with_logs(["heeled"], () => {
    expected = issued("heeled")
    expect run_command("card heeled --min-samples 1") == expected
    expect run_command("card - --min-samples 1", input: log_named("heeled")) == expected
    expect not run_command("card heeled").stdout.contains("Warning")
  })
}

test "a comparison warns of a mean pitch of -2.1, but not of 2.0 with a roll of -2.0"
    with scenarios {
  with_logs(["leaning", "bow-down"], () => {
    expect run_command("compare --off leaning --on bow-down --min-samples 1") == issued("bow-down")
  })
}

test "lying heeled on one heading, or rolling over the tilt limit, brings no warning"
    with scenarios {
  with_logs(["upright", "moored"], () => {
    expect run_command("card upright moored --min-samples 1") == issued("moored")
  })
}

// Returns the row for a level field of 10 at this heading. Cape Town's is 23 upward.
// `iron` adds to z, and so leans with the yacht.
fn tilted_row(heading: F64, pitch: F64, roll: F64, iron: F64 = 0.0) -> Text {
  (ahead, starboard) = (10.0 * heading.to_radians().cos(), -10.0 * heading.to_radians().sin())
  ([sp, cp], [sr, cr]) = (samples.sine_and_cosine(pitch), samples.sine_and_cosine(roll))
  down = ahead * sp - 23.0 * cp
  field = [ahead * cp + 23.0 * sp, starboard * cr + down * sr, down * cr - starboard * sr + iron]
  "{field.map(axis => axis.to_fixed(2)).join(",")},{pitch},{roll}\n"
}

fn signed(degrees: F64) -> Text {
  if degrees == 0.0 {
    "0.0"
  } else if degrees > 0.0 {
    "+{degrees.to_fixed(1)}"
  } else {
    degrees.to_fixed(1)
  }
}

test "a card has a warning just if its directions' mean tilt is over 2.0" (seed: u32)
    with scenarios {
  var rng = random.new(seed), log = copy header, means = [0.0, 0.0]
  steady = [8.0 * rng.float() - 4.0, 8.0 * rng.float() - 4.0]
  for direction in 0..24 {
    // Two decimals take the fast path, and five don't. The yacht lingers on some headings.
    (places, size) = ([2, 2, 5][rng.below(3)], [1, 2, 70][rng.below(3)])
    (heading, sway) = (F64(direction) * 15.0 + 7.5, 4.0 * rng.float() - 2.0)
    for _ in 0..size {
      pitch = (steady[0] + sway + rng.float()).round_to(places)
      roll = (steady[1] - sway - rng.float()).round_to(places)
      log.add(tilted_row(heading, pitch, roll))
      means = [means[0] + pitch / F64(24 * size), means[1] + roll / F64(24 * size)]
      if rng.below(50) == 0 { log.add(tilted_row(heading, 8.0, 35.0) + "0,0,0,7,7\n") }
    }
  }

  // A mean that's halfway may round either way.
  if means.any(mean => (10.0 * mean).floor_mod(1.0).is_near(0.5, 1e-9)) { return }
  (pitch, roll) = (means[0].round_to(1), means[1].round_to(1))
  warning = if max(pitch.abs(), roll.abs()) > 2.0 {
    "Warning: mean pitch {signed(pitch)}, mean roll {signed(roll)}. The card is only for that tilt.\n"
  } else {
    ""
  }

  with_logs(["radar-on"], () => {
    outcome = run_command("card - --min-samples 1", input: log)
    expect outcome.exit_code == 0 and outcome.stdout.contains(" scatter\n{warning}\nCORRECTION")
    expect run_command("compare --off - --on radar-on --min-samples 1", input: log).stdout
      .contains(" scatter\n{warning}\nEQUIPMENT ON")
  })
}

test "a heel that changes with the heading gets a card, with a warning" with scenarios {
  with_logs(["breeze"], () => {
    expect run_command("card breeze --min-samples 1") == issued("breeze")
  })
}

test "a comparison warns of a pitch that changes by 4.1 across north, but not of a roll by 4.0"
    with scenarios {
  with_logs(["rolling", "pitching"], () => {
    expect run_command("compare --off rolling --on pitching --min-samples 1") == issued("pitching")
  })
}

test "the warnings about the mean, the pitch and the roll come in that order, before the offset"
    with scenarios {
  with_logs(["lurching"], () => {
    expect run_command("card lurching --min-samples 1 --offset 4") == issued("lurching")
  })
}

// This yacht has no deviation when it's level, so any correction is an error.
test "a breeze from any side never puts a card over 2.5 out without a warning" (seed: u32)
    with scenarios {
  var rng = random.new(seed), log = copy header
  (wind, most, is_pitch) = (360.0 * rng.float(), 9.9 * rng.float(), rng.below(2) == 0)
  for step in 0..120 {
    heading = 3.0 * F64(step) + 1.5
    lean = (most * (heading - wind).to_radians().sin()).round_to(2)
    (pitch, roll) = if is_pitch { (lean, 0.0) } else { (0.0, lean) }
    log.add(tilted_row(heading, pitch, roll, iron: 10.0))
  }

  with_logs([], () => {
    (findings, some(card)) = run_command("card - --min-samples 1", input: log).stdout
        .cut_text("CORRECTION CARD")
      else panic("there's no card")
    errors = card.lines()[2..26].filter_map(line => line.words().get(1)?.to_float())
    expect errors.size == 24
    expect findings.contains("Warning") or errors.all(error => error.abs() <= 2.5)
  })
}

// Each run of six neighboring directions has a mean, which is the average of their own means,
// rounded to a tenth with halfway going upward. There's a warning if the lowest and the highest run
// are over 4.0° apart. `angles` has each direction's used angles, in hundredths of a degree. Their
// number has to divide 20, so that nothing is rounded before the end.
fn expected_warning(name: Str, angles: [List<Int>]) -> Text {
  twentyfold = angles.map(used => used.sum() * 20 / used.size)
  around = twentyfold + twentyfold
  tenths =
    List.filled_by(24, first => (around[first..first + 6].sum() + 600).floor_div(1200)).sorted()
  if tenths[23] - tenths[0] <= 40 { return "" }
  "Warning: {name} changes with the heading, from {signed(F64(tenths[0]) / 10.0)} "
    + "to {signed(F64(tenths[23]) / 10.0)}. That can bend the card.\n"
}

test "a card warns of pitch or roll just if its runs of six directions are over 4.0 apart" (
  seed: u32,
) with scenarios {
  var rng = random.new(seed), log = copy header, angles = List.filled(2, List<List<Int>>())
  leans = List.filled_by(2, _ => (rng.below(24), 1 + rng.below(23), rng.below(1001) - 500))
  for direction in 0..24 {
    // The yacht leans on one arc, and lingers on some headings. Round angles make ties likely.
    (heading, size) = (F64(direction) * 15.0 + 7.5, [1, 1, 2, 20][rng.below(4)])
    for axis, (first, length, lean) in leans {
      steady = if (direction - first).floor_mod(24) < length { lean / 10 * 10 } else { -lean / 2 }
      angles[axis].push(List.filled_by(size, _ => steady + 10 * rng.below(5)))
    }

    for at in 0..size {
      row = tilted_row(
        heading,
        F64(angles[0][direction][at]) / 100.0,
        F64(angles[1][direction][at]) / 100.0,
      )

      // An exponent takes a row off the fast path.
      log.add(if rng.below(100) == 0 { row.replace("\n", "e0\n") } else { row })
      if rng.below(20) == 0 { log.add(tilted_row(heading, -8.0, 35.0) + "0,0,0,7,7\n") }
    }
  }

  warnings = expected_warning("pitch", angles[0]) + expected_warning("roll", angles[1])
  with_logs(["radar-on"], () => {
    write_file("empty", header)
    for (command, exit_code, next) in [
      ("card -", 0, "CORRECTION"),
      ("compare --off radar-on --on -", 0, "COMPARISON"),
      ("compare --off - --on empty", 1, "EQUIPMENT ON"),
    ] {
      outcome = run_command("{command} --min-samples 1", input: log)
      expect outcome.exit_code == exit_code and outcome.stdout.contains("{warnings}\n{next}")
      expect outcome.stdout.count("with the heading") == warnings.count("\n")
    }
  })
}
