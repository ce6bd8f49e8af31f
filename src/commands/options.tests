// The options that the command refuses or repeats, and its help.
import server/scenarios { run_command, write_file }
import ../main { header, with_logs }

// The log is missing, so the option has to be refused first.
fn expect_refused(options: Str, named: Str) {
  for command in ["card absent", "compare --off absent --on missing"] {
    outcome = run_command("{command} {options}")
    expect outcome.exit_code == 2 and outcome.stdout == "" and outcome.stderr.contains(named)
  }
}

test "a bad angle exits with 2 before any log is read, and its option is named" with scenarios {
  with_logs([], () => {
    for value in ["180.1", "-4.15", "4W", ""] { expect_refused("--offset {value}", "--offset") }
    for value in ["26.5", "-26.5W", "181E", "26.55W", ""] {
      expect_refused("--variation {value}", "--variation")
    }
  })
}

test "a bad bearing or limit, or options that don't go together, exit with 2" with scenarios {
  with_logs([], () => {
    for value in ["047=052", "361=0M", "47=52.25M", ""] {
      expect_refused("--bearing 1=2M --bearing {value}", "--bearing")
    }

    for value in ["45.1", "-1", "2.95", ""] {
      expect_refused("--max-spread {value}", "--max-spread")
    }

    expect_refused("--bearing 047=025.5T", "--variation")
    expect_refused("--bearing 1=2M --bearing 047=025.5t", "--variation")
    expect_refused("--offset 0 --bearing 047=025.5T", "--variation")
  })
}

test "an option that's given twice exits with 2 before any log is read, and is named"
    with scenarios {
  with_logs(["radar-off"], () => {
    for (option, first, other) in [
      ("--max-tilt", "5", "6"),
      ("--min-samples", "10", "1"),
      ("--max-scatter", "5", "6"),
      ("--max-spread", "3", "4"),
      ("--offset", "4", "-4"),
      ("--variation", "26.5W", "20W"),
    ] {
      named = "{option} was given twice"
      expect_refused("{option} {first} {option} {first}", named)
      expect_refused("{option}={first} --bearing 1=2M {option} {other}", named)

      // One is before the command, and the other after it.
      outcome = run_command("{option} {first} card radar-off {option} {first}")
      expect outcome.exit_code == 2 and outcome.stdout == "" and outcome.stderr.contains(named)
    }

    expect_refused(
      "--min-samples 1 --variation 26.5W --bearing 283=249.8T --variation 20W",
      "--variation",
    )
  })
}

test "bearings and a comparison's logs can be repeated" with scenarios {
  with_logs(["radar-off", "wake", "repeat"], () => {
    write_file("empty", header)
    outcome = run_command(
      "--bearing 042=052M compare --off radar-off --on wake --off empty --on repeat --bearing 042=052M"
    )
    expect outcome.exit_code == 0 and outcome.stdout.contains("bearings that give +4.5, +4.5\n")
  })
}

test "the help says that - is standard input, and never that it's output" with scenarios {
  with_logs([], () => {
    for arguments in ["compare --help", "compare -h", "help compare", "card --help", "--help"] {
      outcome = run_command(arguments)
      expect outcome.exit_code == 0 and outcome.stderr == ""
      expect outcome.stdout.starts_with("usage: swing ") and outcome.stdout.ends_with("--help\n")
      expect not outcome.stdout.contains("output")
    }

    expect run_command("compare --help").stdout.ends_with(
      "  --off LOG              a log with the equipment off (- for standard input) (can be repeated)\n"
        + "  --on LOG               a log with the equipment on (- for standard input) (can be repeated)\n"
        + "  -h, --help\n"
    )
  })
}
