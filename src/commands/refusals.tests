// What the command says about a swing that earns no card.
import server/scenarios { CommandResult, run_command, write_file }
import ../main { header, issued, log_named, refusal, with_logs, withheld }

const repeat_advice =
  "Repeat the whole swing in calm water, away from steel, and switch nothing on or off.\n"
    + "If the strongest reading is a glitch, delete it: "

fn circle_log(center: F64, radius: F64 = 10.0) -> Text {
  var log = copy header
  for degree in 0..360 {
    angle = (F64(degree) + 0.5).to_radians()
    log.add("{center + radius * angle.cos()},{radius * angle.sin()},-23,0,0\n")
  }

  log
}

// Returns these rows of a log whose iron shifts the field by half, each with its line ending. The
// first is 0.
fn shifted_rows(from: Size, to: Size) -> Text {
  log_named("shifted").lines()[from + 1..to + 1].map(row => "{row}\n").join("")
}

test "a swing with a gap gets arcs to repeat, and a card once they're added" with scenarios {
  with_logs(["wake", "repeat"], () => {
    expect run_command("card wake") == withheld("gaps")
    expect run_command("card wake repeat").exit_code == 0
    expect refusal("card -", header).contains("\n  000-359\n")
  })
}

test "each gap has its own arc, which may cross north" with scenarios {
  with_logs(["three-gaps"], () => {
    expect run_command("card three-gaps --min-samples 1") == withheld("three-gaps")
  })
}

test "gaps are only put down to the iron if a level circle still leaves them" with scenarios {
  with_logs([], () => {
    // Full circles leave gaps in these logs, for a steep heel or for strong iron.
    for name in ["overheeled", "outweighed"] {
      expect run_command("card - --min-samples 1", input: log_named(name)) == withheld(name)
    }
  })
}

test "the options move the limits" with scenarios {
  with_logs(["radar-off", "wake"], () => {
    expect run_command("card wake --max-tilt 36").stdout
      .starts_with("Samples: 540 used, 0 left out")
    expect run_command("card wake --min-samples 3").exit_code == 0
    expect refusal("card wake --min-samples 4").contains("now:\n  210-239\nThen")
    expect refusal("card radar-off --max-scatter 1").starts_with(
      "the readings scatter by 1.3% around the ellipse, and the limit is 1.0%.\n"
        + "{repeat_advice}radar-off, line "
    )
  })
}

test "a scatter that's just over its limit isn't printed as the limit" with scenarios {
  with_logs(["rough"], () => {
    expect refusal("card rough --min-samples 1 --max-scatter 2.96")
      == "the readings scatter by 2.98% around the ellipse, and the limit is 2.96%.\n"
        + "{repeat_advice}rough, line 49\n"
  })
}

// No one reading is to blame for two rings of such different sizes.
test "a scattered swing has to be repeated, even if a reading is far out" with scenarios {
  with_logs([], () => {
    write_file("inner", circle_log(0.0, 7.0))
    write_file("outer", circle_log(0.0, 13.0) + "17,1,-23,0,0\n")
    reason = refusal("card inner outer")
    expect reason.contains("scatter by 27.6% around the ellipse, and the limit is 10.0%.\n")
    expect reason.contains("Repeat the whole swing")
    expect reason.contains("delete it: outer, line 362\n")
  })
}

test "a spike in a scattered swing is named first, and then the scatter" with scenarios {
  with_logs(["inner-ring", "outer-ring"], () => {
    expect run_command("card inner-ring outer-ring --min-samples 1") == withheld("rings")
  })
}

test "a swing that isn't an ellipse has its strongest reading named" with scenarios {
  with_logs(["misshapen"], () => {
    expect run_command("card misshapen --min-samples 1") == withheld("misshapen")
  })
}

test "each other refusal says what to do" with scenarios {
  with_logs(["radar-off"], () => {
    expect refusal("card radar-off -", "{header}1,1,0,0,0\n22,0,-23,0,0\n")
      == "a reading is far outside the ellipse.\n"
        + "If the strongest reading is a glitch, delete it: standard input, line 3\n"
    expect refusal("card radar-off -", "{header}4000,4000,0,0,0\n")
      == "the readings don't lie on an ellipse.\n{repeat_advice}standard input, line 2\n"
    expect refusal("card -", circle_log(14.0)).ends_with(
      "If a slow, level circle still misses them, the yacht's iron may outweigh the\n"
        + "earth's field. Only then, move the sensor and swing again.\n"
    )
  })
}

test "a log's name can't put control characters in the report" with scenarios {
  with_logs(["radar-off"], () => {
    write_file("a\u{7}b", "{header}22,0,-23,0,0\n")
    reason = refusal("card radar-off a\u{7}b")
    expect reason.ends_with("b, line 2\n") and not reason.contains("\u{7}")
  })
}

const glitch_advice =
  "a reading is far outside the ellipse.\nIf this reading is a glitch, delete it: "

test "a glitch on the weak side gets no card, though it isn't the strongest reading"
    with scenarios {
  with_logs([], () => {
    log = header + shifted_rows(0, 120) + "-14.5,-1.0,-23.0,0,0\n" + shifted_rows(120, 240)
    write_file("swing.csv", log)
    expect refusal("card swing.csv") == "{glitch_advice}swing.csv, line 122\n"
    expect refusal("card -", log) == "{glitch_advice}standard input, line 122\n"
  })
}

test "a glitch over the tilt limit, or one that's less far out, leaves a card" with scenarios {
  with_logs([], () => {
    (tilted, mild) = ("-14.5,-1.0,-23.0,0,10.1\n", "-7.74,-6.67,-23.0,0,0\n")
    write_file("swing.csv", header + shifted_rows(0, 120) + tilted + shifted_rows(120, 240) + mild)
    expect run_command("card swing.csv") == issued("shifted")
  })
}

test "a comparison names only the glitch that's furthest outside, in its own log" with scenarios {
  with_logs(["shifted"], () => {
    (stronger, further) = ("-5.4,-12.7,-23.0,0,0\n", "-13.2,0.89,-23.0,0,0\n")
    write_file("on1.csv", header + shifted_rows(0, 30) + stronger + shifted_rows(30, 100))
    write_file("on2.csv", header + shifted_rows(100, 150) + further + shifted_rows(150, 240))
    expect run_command("compare --off shifted --on on1.csv --on on2.csv") == CommandResult {
      exit_code: 1,
      stdout: "EQUIPMENT OFF\n"
        + "Samples: 240 used, 0 left out (tilted over 10 degrees, or no field)\n"
        + "Ellipse: 50.1% off center, 14.4% out of round, 0.0% scatter\n\n"
        + "EQUIPMENT ON\n"
        + "Samples: 242 used, 0 left out (tilted over 10 degrees, or no field)\n"
        + "NO CARD: {glitch_advice}on2.csv, line 52\n\n"
        + "NO COMPARISON: both swings need a card.\n",
    }
  })
}

// Two rings about one center scatter by 4%, and the iron leaves only 10% of the field.
test "iron that all but cancels the earth's field is reported" with scenarios {
  with_logs(["radar-off"], () => {
    write_file("inner", circle_log(9.0, 9.6))
    write_file("outer", circle_log(9.0, 10.4))
    words = "the field seems too weak on some headings.\n"
      + "If the strongest reading is a glitch, delete it: outer, line 2\n"
      + "Otherwise, the yacht's iron may cancel the earth's field. Move the sensor, and swing again.\n"
    expect refusal("card inner outer --min-samples 1") == words
    expect refusal("compare --off radar-off --on inner --on outer --min-samples 1")
      == "{words}\nNO COMPARISON: both swings need a card.\n"
    expect run_command("card outer --min-samples 1").exit_code == 0
  })
}

test "glitches that look like strong iron are named, and deleting them gives a card"
    with scenarios {
  with_logs(["glitched"], () => {
    expect run_command("card glitched --min-samples 1") == withheld("glitched")

    var rows = log_named("glitched").lines().map(row => "{row}\n")
    for line in [94, 56, 5] { _ = rows.remove(line - 1) }
    expect run_command("card - --min-samples 1", input: rows.join("")).exit_code == 0
  })
}

test "a comparison that's withheld for a weak field names a reading, and warns of the other's roll"
    with scenarios {
  with_logs(["breeze", "weak"], () => {
    expect run_command("compare --off breeze --on weak --min-samples 1")
      == withheld("weak-comparison")
  })
}
