// These tests run the real main on a simulated machine.
import sim
import server/scenarios { CommandResult, run_command, write_file }

const sample_logs = embed "../samples/"
const test_logs = embed "../test/logs/"
const expected_reports = embed "../test/expected/"

fn text_of(files: [(Str, [u8])], name: Str) -> Text? {
  (_, bytes) = try files.first_where(file => file.0 == name)
  bytes.utf8_lossy()
}

// Returns NAME.csv, from samples/ or test/logs/.
pub fn log_named(name: Str) -> Text {
  text_of(sample_logs, "{name}.csv") else text_of(test_logs, "{name}.csv") else panic("no such log")
}

// Returns NAME.txt, from test/expected/.
pub fn report_named(name: Str) -> Text {
  text_of(expected_reports, "{name}.txt") else panic("no such report")
}

pub fn issued(report: Str) -> CommandResult { CommandResult { stdout: report_named(report) } }

pub fn withheld(report: Str) -> CommandResult {
  CommandResult { exit_code: 1, stdout: report_named(report) }
}

// The machine starts with these logs, each under its own name.
pub fn with_logs(names: [Str], scene: fn()) {
  scenarios.run(main, autostart: false, () => {
    for name in names { write_file(name, log_named(name)) }
    scene()
  })
}

pub const header = "x,y,z,pitch,roll\n"

// Returns the report from its "NO CARD: " on.
pub fn refusal(arguments: Str, input: Str = "") -> Text {
  outcome = run_command(arguments, input: input)
  expect outcome.exit_code == 1 and not outcome.stdout.contains("CORRECTION CARD")
  (_, reason) = outcome.stdout.cut_text("NO CARD: ")
  reason else panic("there's no refusal")
}

test "a full swing gets a card, from a file or from standard input" with scenarios {
  with_logs(["radar-off"], () => {
    expected = issued("card")
    expect run_command("card radar-off") == expected
    expect run_command("card -", input: "\u{feff}{log_named("radar-off").replace("\n", "\r\n")}")
      == expected
  })
}

// 9.3² + 12.4² is just 15.5², though not in floats. The first rows take the fast path, and the last
// don't.
test "a sample that's exactly at the tilt limit is used" with scenarios {
  with_logs([], () => {
    log = header + "10,1,-23,9.3,12.4\n".repeat(10)
    expect run_command("card - --max-tilt 15.5", input: log).stdout
      .starts_with("Samples: 10 used, 0 left out")
  })
}

test "wild readings over the tilt limit change only the number left out" with scenarios {
  with_logs(["radar-off"], () => {
    // The first two take the fast path, and the third doesn't.
    wild = "99999,-99999,5,6,8.01\n-40,3,99999.999,0,-99.99\n1e30,1e30,-1e30,-10.001,0\n"
    write_file("wild", header + wild.repeat(100))
    expect run_command("card radar-off wild")
      == CommandResult { stdout: report_named("card").replace(", 0 left out", ", 300 left out") }
    expect run_command("card radar-off wild --max-tilt 10.01").exit_code == 1
  })
}

test "a long ellipse that's far off center gets a card" with scenarios {
  with_logs(["long"], () => {
    expect run_command("card long --min-samples 1") == issued("long")
  })
}

test "a comparison says whether the equipment needs its own card" with scenarios {
  with_logs(["radar-off", "radar-on", "wake", "repeat"], () => {
    expect run_command("compare --off radar-off --on radar-on") == issued("comparison")
    expect run_command("compare --off radar-off --on wake --on repeat").stdout
      .ends_with("One card will do for both.\n")
  })
}

test "there's no comparison unless both swings earn a card" with scenarios {
  with_logs(["radar-off", "radar-on", "wake"], () => {
    for runs in ["--off wake --on radar-on", "--off radar-off --on wake"] {
      reason = refusal("compare {runs}")
      expect reason.contains("\n  195-254\n") and not reason.contains("Correction")
      expect reason.ends_with("NO COMPARISON: both swings need a card.\n")
    }

    expect run_command("compare --off radar-off").exit_code == 2
  })
}

// The log is missing, so the option has to be refused first.
fn expect_refused(options: Str, named: Str) {
  for command in ["card absent", "compare --off absent --on missing"] {
    outcome = run_command("{command} {options}")
    expect outcome.exit_code == 2 and outcome.stdout == "" and outcome.stderr.contains(named)
  }
}

test "a bad angle exits with 2 before any log is read, and its option is named" with scenarios {
  with_logs([], () => {
    for value in ["180.1", "-4.15", "4W", ""] { expect_refused("--offset {value}", "--offset") }
    for value in ["26.5", "-26.5W", "181E", "26.55W", ""] {
      expect_refused("--variation {value}", "--variation")
    }
  })
}

test "a bad bearing or limit, or options that don't go together, exit with 2" with scenarios {
  with_logs([], () => {
    for value in ["047=052", "361=0M", "47=52.25M", ""] {
      expect_refused("--bearing 1=2M --bearing {value}", "--bearing")
    }

    for value in ["45.1", "-1", "2.95", ""] {
      expect_refused("--max-spread {value}", "--max-spread")
    }

    expect_refused("--bearing 047=025.5T", "--variation")
    expect_refused("--bearing 1=2M --bearing 047=025.5t", "--variation")
    expect_refused("--offset 0 --bearing 047=025.5T", "--variation")
  })
}

test "an option that's given twice exits with 2 before any log is read, and is named"
    with scenarios {
  with_logs(["radar-off"], () => {
    for (option, first, other) in [
      ("--max-tilt", "5", "6"),
      ("--min-samples", "10", "1"),
      ("--max-scatter", "5", "6"),
      ("--max-spread", "3", "4"),
      ("--offset", "4", "-4"),
      ("--variation", "26.5W", "20W"),
    ] {
      named = "{option} was given twice"
      expect_refused("{option} {first} {option} {first}", named)
      expect_refused("{option}={first} --bearing 1=2M {option} {other}", named)

      // One is before the command, and the other after it.
      outcome = run_command("{option} {first} card radar-off {option} {first}")
      expect outcome.exit_code == 2 and outcome.stdout == "" and outcome.stderr.contains(named)
    }

    expect_refused(
      "--min-samples 1 --variation 26.5W --bearing 283=249.8T --variation 20W",
      "--variation",
    )
  })
}

test "bearings and a comparison's logs can be repeated" with scenarios {
  with_logs(["radar-off", "wake", "repeat"], () => {
    write_file("empty", header)
    outcome = run_command(
      "--bearing 042=052M compare --off radar-off --on wake --off empty --on repeat --bearing 042=052M"
    )
    expect outcome.exit_code == 0 and outcome.stdout.contains("bearings that give +4.5, +4.5\n")
  })
}

test "bad input exits with 2, and prints no report" with scenarios {
  with_logs(["radar-off"], () => {
    expect run_command("card radar-off x")
      == CommandResult { exit_code: 2, stderr: "swing: \"x\": no such file or folder\n" }
    write_file("cut", "{header}1,2,3,4,5\n1,2")
    expect run_command("card radar-off cut") == CommandResult {
      exit_code: 2,
      stderr: "swing: cut, line 3: expected 5 cells, but found 2\n",
    }

    for options in ["--max-tilt=-1", "--max-tilt 91", "--min-samples 0", "--max-scatter 0"] {
      expect run_command("card radar-off {options}").exit_code == 2
    }

    expect run_command("card").exit_code == 2
  })
}

test "whenever a log is cut, the run says so, or reads all that it had or all that it has"
    with scenarios {
  with_logs(["radar-off", "radar-on", "wake"], () => {
    command = each("card wake radar-off", "compare --off radar-off --on radar-on")
    whole = log_named("radar-off")
    kept = whole[..each(0, 10, 5000)]
    write_file("radar-off", kept)
    if_before = run_command(command)
    write_file("radar-off", whole)
    if_after = run_command(command)
    if_during = CommandResult {
      exit_code: 2,
      stderr: "swing: radar-off: the log was cut short while it was being read\n",
    }

    var outcomes = List<CommandResult>()
    loop {
      write_file("radar-off", whole)
      (outcome, cut) = sim.pause_at_file_operation(
        outcomes.size + 1,
        1m,
        () => run_command(command),
        _ => write_file("radar-off", kept),
      )

      outcomes.push(outcome)
      if cut is none { break }
    }

    outcomes.dedup()
    expect outcomes == [if_before, if_during, if_after]
  })
}

test "a log can't be given twice" with scenarios {
  with_logs(["radar-off", "wake"], () => {
    twice = CommandResult { exit_code: 2, stderr: "swing: ./radar-off: the log is given twice\n" }
    expect run_command("card radar-off wake ./radar-off") == twice
    expect run_command("compare --off radar-off --on ./radar-off") == twice
    expect run_command("card - -").stderr == "swing: standard input: the log is given twice\n"
  })
}

test "the help says that - is standard input, and never that it's output" with scenarios {
  with_logs([], () => {
    for arguments in ["compare --help", "compare -h", "help compare", "card --help", "--help"] {
      outcome = run_command(arguments)
      expect outcome.exit_code == 0 and outcome.stderr == ""
      expect outcome.stdout.starts_with("usage: swing ") and outcome.stdout.ends_with("--help\n")
      expect not outcome.stdout.contains("output")
    }

    expect run_command("compare --help").stdout.ends_with(
      "  --off LOG              a log with the equipment off (- for standard input) (can be repeated)\n"
        + "  --on LOG               a log with the equipment on (- for standard input) (can be repeated)\n"
        + "  -h, --help\n"
    )
  })
}
