// These tests run the real main on a simulated machine.
import sim
import server/scenarios { CommandResult, run_command, write_file }

const sample_logs = embed "../samples/"
const test_logs = embed "../test/logs/"
const expected_reports = embed "../test/expected/"

fn text_of(files: [(Str, [u8])], name: Str) -> Text? {
  (_, bytes) = try files.first_where(file => file.0 == name)
  bytes.utf8_lossy()
}

// Returns NAME.csv, from samples/ or test/logs/.
pub fn log_named(name: Str) -> Text {
  text_of(sample_logs, "{name}.csv") else text_of(test_logs, "{name}.csv") else panic("no such log")
}

// Returns NAME.txt, from test/expected/.
pub fn report_named(name: Str) -> Text {
  text_of(expected_reports, "{name}.txt") else panic("no such report")
}

pub fn issued(report: Str) -> CommandResult { CommandResult { stdout: report_named(report) } }

pub fn withheld(report: Str) -> CommandResult {
  CommandResult { exit_code: 1, stdout: report_named(report) }
}

// The machine starts with these logs, each under its own name.
pub fn with_logs(names: [Str], scene: fn()) {
  scenarios.run(main, autostart: false, () => {
    for name in names { write_file(name, log_named(name)) }
    scene()
  })
}

pub const header = "x,y,z,pitch,roll\n"

const repeat_advice =
  "Repeat the whole swing in calm water, away from steel, and switch nothing on or off.\n"
    + "If the strongest reading is a glitch, delete it: "

// Returns the report from its "NO CARD: " on.
pub fn refusal(arguments: Str, input: Str = "") -> Text {
  outcome = run_command(arguments, input: input)
  expect outcome.exit_code == 1 and not outcome.stdout.contains("CORRECTION CARD")
  (_, reason) = outcome.stdout.cut_text("NO CARD: ")
  reason else panic("there's no refusal")
}

fn circle_log(center: F64, radius: F64 = 10.0) -> Text {
  var log = copy header
  for degree in 0..360 {
    angle = (F64(degree) + 0.5).to_radians()
    log.add("{center + radius * angle.cos()},{radius * angle.sin()},-23,0,0\n")
  }

  log
}

// Returns these rows of a log whose iron shifts the field by half, each with its line ending. The
// first is 0.
fn shifted_rows(from: Size, to: Size) -> Text {
  log_named("shifted").lines()[from + 1..to + 1].map(row => "{row}\n").join("")
}

test "a full swing gets a card, from a file or from standard input" with scenarios {
  with_logs(["radar-off"], () => {
    expected = issued("card")
    expect run_command("card radar-off") == expected
    expect run_command("card -", input: "\u{feff}{log_named("radar-off").replace("\n", "\r\n")}")
      == expected
  })
}

test "a swing with a gap gets arcs to repeat, and a card once they're added" with scenarios {
  with_logs(["wake", "repeat"], () => {
    expect run_command("card wake") == withheld("gaps")
    expect run_command("card wake repeat").exit_code == 0
    expect refusal("card -", header).contains("\n  000-359\n")
  })
}

test "the options move the limits" with scenarios {
  with_logs(["radar-off", "wake"], () => {
    expect run_command("card wake --max-tilt 36").stdout
      .starts_with("Samples: 540 used, 0 left out")
    expect run_command("card wake --min-samples 3").exit_code == 0
    expect refusal("card wake --min-samples 4").contains("now:\n  210-239\nThen")
    expect refusal("card radar-off --max-scatter 1").starts_with(
      "the readings scatter by 1.3% around the ellipse, and the limit is 1.0%.\n"
        + "{repeat_advice}radar-off, line "
    )
  })
}

test "a scatter that's just over its limit isn't printed as the limit" with scenarios {
  with_logs(["rough"], () => {
    expect refusal("card rough --min-samples 1 --max-scatter 2.96")
      == "the readings scatter by 2.98% around the ellipse, and the limit is 2.96%.\n"
        + "{repeat_advice}rough, line 49\n"
  })
}

// 9.3² + 12.4² is just 15.5², though not in floats. The first rows take the fast path, and the last
// don't.
test "a sample that's exactly at the tilt limit is used" with scenarios {
  with_logs([], () => {
    log = header + "10,1,-23,9.3,12.4\n".repeat(10)
    expect run_command("card - --max-tilt 15.5", input: log).stdout
      .starts_with("Samples: 10 used, 0 left out")
  })
}

test "wild readings over the tilt limit change only the number left out" with scenarios {
  with_logs(["radar-off"], () => {
    // The first two take the fast path, and the third doesn't.
    wild = "99999,-99999,5,6,8.01\n-40,3,99999.999,0,-99.99\n1e30,1e30,-1e30,-10.001,0\n"
    write_file("wild", header + wild.repeat(100))
    expect run_command("card radar-off wild")
      == CommandResult { stdout: report_named("card").replace(", 0 left out", ", 300 left out") }
    expect run_command("card radar-off wild --max-tilt 10.01").exit_code == 1
  })
}

test "a log's name can't put control characters in the report" with scenarios {
  with_logs(["radar-off"], () => {
    write_file("a\u{7}b", "{header}22,0,-23,0,0\n")
    reason = refusal("card radar-off a\u{7}b")
    expect reason.ends_with("b, line 2\n") and not reason.contains("\u{7}")
  })
}

test "each other refusal says what to do" with scenarios {
  with_logs(["radar-off"], () => {
    expect refusal("card radar-off -", "{header}1,1,0,0,0\n22,0,-23,0,0\n")
      == "a reading is far outside the ellipse.\n"
        + "If the strongest reading is a glitch, delete it: standard input, line 3\n"
    expect refusal("card radar-off -", "{header}4000,4000,0,0,0\n")
      == "the readings don't lie on an ellipse.\n{repeat_advice}standard input, line 2\n"
    expect refusal("card -", circle_log(14.0)).ends_with(
      "If a slow, level circle still misses them, the yacht's iron may outweigh the\n"
        + "earth's field. Only then, move the sensor and swing again.\n"
    )
  })
}

const glitch_advice =
  "a reading is far outside the ellipse.\nIf this reading is a glitch, delete it: "

test "a glitch on the weak side gets no card, though it isn't the strongest reading"
    with scenarios {
  with_logs([], () => {
    log = header + shifted_rows(0, 120) + "-14.5,-1.0,-23.0,0,0\n" + shifted_rows(120, 240)
    write_file("swing.csv", log)
    expect refusal("card swing.csv") == "{glitch_advice}swing.csv, line 122\n"
    expect refusal("card -", log) == "{glitch_advice}standard input, line 122\n"
  })
}

test "a glitch over the tilt limit, or one that's less far out, leaves a card" with scenarios {
  with_logs([], () => {
    (tilted, mild) = ("-14.5,-1.0,-23.0,0,10.1\n", "-7.74,-6.67,-23.0,0,0\n")
    write_file("swing.csv", header + shifted_rows(0, 120) + tilted + shifted_rows(120, 240) + mild)
    expect run_command("card swing.csv") == issued("shifted")
  })
}

test "a comparison names only the glitch that's furthest outside, in its own log" with scenarios {
  with_logs(["shifted"], () => {
    (stronger, further) = ("-5.4,-12.7,-23.0,0,0\n", "-13.2,0.89,-23.0,0,0\n")
    write_file("on1.csv", header + shifted_rows(0, 30) + stronger + shifted_rows(30, 100))
    write_file("on2.csv", header + shifted_rows(100, 150) + further + shifted_rows(150, 240))
    expect run_command("compare --off shifted --on on1.csv --on on2.csv") == CommandResult {
      exit_code: 1,
      stdout: "EQUIPMENT OFF\n"
        + "Samples: 240 used, 0 left out (tilted over 10 degrees, or no field)\n"
        + "Ellipse: 50.1% off center, 14.4% out of round, 0.0% scatter\n\n"
        + "EQUIPMENT ON\n"
        + "Samples: 242 used, 0 left out (tilted over 10 degrees, or no field)\n"
        + "NO CARD: {glitch_advice}on2.csv, line 52\n\n"
        + "NO COMPARISON: both swings need a card.\n",
    }
  })
}

// No one reading is to blame for two rings of such different sizes.
test "a scattered swing has to be repeated, even if a reading is far out" with scenarios {
  with_logs([], () => {
    write_file("inner", circle_log(0.0, 7.0))
    write_file("outer", circle_log(0.0, 13.0) + "17,1,-23,0,0\n")
    reason = refusal("card inner outer")
    expect reason.contains("scatter by 27.6% around the ellipse, and the limit is 10.0%.\n")
    expect reason.contains("Repeat the whole swing")
    expect reason.contains("delete it: outer, line 362\n")
  })
}

// Two rings about one center scatter by 4%, and the iron leaves only 10% of the field.
test "iron that all but cancels the earth's field is reported" with scenarios {
  with_logs(["radar-off"], () => {
    write_file("inner", circle_log(9.0, 9.6))
    write_file("outer", circle_log(9.0, 10.4))
    words = "the field seems too weak on some headings.\n"
      + "If the strongest reading is a glitch, delete it: outer, line 2\n"
      + "Otherwise, the yacht's iron may cancel the earth's field. Move the sensor, and swing again.\n"
    expect refusal("card inner outer --min-samples 1") == words
    expect refusal("compare --off radar-off --on inner --on outer --min-samples 1")
      == "{words}\nNO COMPARISON: both swings need a card.\n"
    expect run_command("card outer --min-samples 1").exit_code == 0
  })
}

test "glitches that look like strong iron are named, and deleting them gives a card"
    with scenarios {
  with_logs(["glitched"], () => {
    expect run_command("card glitched --min-samples 1") == withheld("glitched")

    var rows = log_named("glitched").lines().map(row => "{row}\n")
    for line in [94, 56, 5] { _ = rows.remove(line - 1) }
    expect run_command("card - --min-samples 1", input: rows.join("")).exit_code == 0
  })
}

test "a comparison that's withheld for a weak field names a reading, and warns of the other's roll"
    with scenarios {
  with_logs(["breeze", "weak"], () => {
    expect run_command("compare --off breeze --on weak --min-samples 1")
      == withheld("weak-comparison")
  })
}

test "gaps are only put down to the iron if a level circle still leaves them" with scenarios {
  with_logs([], () => {
    // Full circles leave gaps in these logs, for a steep heel or for strong iron.
    for name in ["overheeled", "outweighed"] {
      expect run_command("card - --min-samples 1", input: log_named(name)) == withheld(name)
    }
  })
}

test "a long ellipse that's far off center gets a card" with scenarios {
  with_logs(["long"], () => {
    expect run_command("card long --min-samples 1") == issued("long")
  })
}

test "a comparison says whether the equipment needs its own card" with scenarios {
  with_logs(["radar-off", "radar-on", "wake", "repeat"], () => {
    expect run_command("compare --off radar-off --on radar-on") == issued("comparison")
    expect run_command("compare --off radar-off --on wake --on repeat").stdout
      .ends_with("One card will do for both.\n")
  })
}

test "there's no comparison unless both swings earn a card" with scenarios {
  with_logs(["radar-off", "radar-on", "wake"], () => {
    for runs in ["--off wake --on radar-on", "--off radar-off --on wake"] {
      reason = refusal("compare {runs}")
      expect reason.contains("\n  195-254\n") and not reason.contains("Correction")
      expect reason.ends_with("NO COMPARISON: both swings need a card.\n")
    }

    expect run_command("compare --off radar-off").exit_code == 2
  })
}

// The log is missing, so the option has to be refused first.
fn expect_refused(options: Str, named: Str) {
  for command in ["card absent", "compare --off absent --on missing"] {
    outcome = run_command("{command} {options}")
    expect outcome.exit_code == 2 and outcome.stdout == "" and outcome.stderr.contains(named)
  }
}

test "a bad angle exits with 2 before any log is read, and its option is named" with scenarios {
  with_logs([], () => {
    for value in ["180.1", "-4.15", "4W", ""] { expect_refused("--offset {value}", "--offset") }
    for value in ["26.5", "-26.5W", "181E", "26.55W", ""] {
      expect_refused("--variation {value}", "--variation")
    }
  })
}

test "a bad bearing or limit, or options that don't go together, exit with 2" with scenarios {
  with_logs([], () => {
    for value in ["047=052", "361=0M", "47=52.25M", ""] {
      expect_refused("--bearing 1=2M --bearing {value}", "--bearing")
    }

    for value in ["45.1", "-1", "2.95", ""] {
      expect_refused("--max-spread {value}", "--max-spread")
    }

    expect_refused("--bearing 047=025.5T", "--variation")
    expect_refused("--bearing 1=2M --bearing 047=025.5t", "--variation")
    expect_refused("--offset 0 --bearing 047=025.5T", "--variation")
  })
}

test "an option that's given twice exits with 2 before any log is read, and is named"
    with scenarios {
  with_logs(["radar-off"], () => {
    for (option, first, other) in [
      ("--max-tilt", "5", "6"),
      ("--min-samples", "10", "1"),
      ("--max-scatter", "5", "6"),
      ("--max-spread", "3", "4"),
      ("--offset", "4", "-4"),
      ("--variation", "26.5W", "20W"),
    ] {
      named = "{option} was given twice"
      expect_refused("{option} {first} {option} {first}", named)
      expect_refused("{option}={first} --bearing 1=2M {option} {other}", named)

      // One is before the command, and the other after it.
      outcome = run_command("{option} {first} card radar-off {option} {first}")
      expect outcome.exit_code == 2 and outcome.stdout == "" and outcome.stderr.contains(named)
    }

    expect_refused(
      "--min-samples 1 --variation 26.5W --bearing 283=249.8T --variation 20W",
      "--variation",
    )
  })
}

test "bearings and a comparison's logs can be repeated" with scenarios {
  with_logs(["radar-off", "wake", "repeat"], () => {
    write_file("empty", header)
    outcome = run_command(
      "--bearing 042=052M compare --off radar-off --on wake --off empty --on repeat --bearing 042=052M"
    )
    expect outcome.exit_code == 0 and outcome.stdout.contains("bearings that give +4.5, +4.5\n")
  })
}

test "bad input exits with 2, and prints no report" with scenarios {
  with_logs(["radar-off"], () => {
    expect run_command("card radar-off x")
      == CommandResult { exit_code: 2, stderr: "swing: \"x\": no such file or folder\n" }
    write_file("cut", "{header}1,2,3,4,5\n1,2")
    expect run_command("card radar-off cut") == CommandResult {
      exit_code: 2,
      stderr: "swing: cut, line 3: expected 5 cells, but found 2\n",
    }

    for options in ["--max-tilt=-1", "--max-tilt 91", "--min-samples 0", "--max-scatter 0"] {
      expect run_command("card radar-off {options}").exit_code == 2
    }

    expect run_command("card").exit_code == 2
  })
}

test "whenever a log is cut, the run says so, or reads all that it had or all that it has"
    with scenarios {
  with_logs(["radar-off", "radar-on", "wake"], () => {
    command = each("card wake radar-off", "compare --off radar-off --on radar-on")
    whole = log_named("radar-off")
    kept = whole[..each(0, 10, 5000)]
    write_file("radar-off", kept)
    if_before = run_command(command)
    write_file("radar-off", whole)
    if_after = run_command(command)
    if_during = CommandResult {
      exit_code: 2,
      stderr: "swing: radar-off: the log was cut short while it was being read\n",
    }

    var outcomes = List<CommandResult>()
    loop {
      write_file("radar-off", whole)
      (outcome, cut) = sim.pause_at_file_operation(
        outcomes.size + 1,
        1m,
        () => run_command(command),
        _ => write_file("radar-off", kept),
      )

      outcomes.push(outcome)
      if cut is none { break }
    }

    outcomes.dedup()
    expect outcomes == [if_before, if_during, if_after]
  })
}

test "a log can't be given twice" with scenarios {
  with_logs(["radar-off", "wake"], () => {
    twice = CommandResult { exit_code: 2, stderr: "swing: ./radar-off: the log is given twice\n" }
    expect run_command("card radar-off wake ./radar-off") == twice
    expect run_command("compare --off radar-off --on ./radar-off") == twice
    expect run_command("card - -").stderr == "swing: standard input: the log is given twice\n"
  })
}

test "the help says that - is standard input, and never that it's output" with scenarios {
  with_logs([], () => {
    for arguments in ["compare --help", "compare -h", "help compare", "card --help", "--help"] {
      outcome = run_command(arguments)
      expect outcome.exit_code == 0 and outcome.stderr == ""
      expect outcome.stdout.starts_with("usage: swing ") and outcome.stdout.ends_with("--help\n")
      expect not outcome.stdout.contains("output")
    }

    expect run_command("compare --help").stdout.ends_with(
      "  --off LOG              a log with the equipment off (- for standard input) (can be repeated)\n"
        + "  --on LOG               a log with the equipment on (- for standard input) (can be repeated)\n"
        + "  -h, --help\n"
    )
  })
}
