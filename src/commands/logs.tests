// What the command does with a log that it can't use.
import sim
import server/scenarios { CommandResult, run_command, write_file }
import ../main { header, log_named, with_logs }

test "bad input exits with 2, and prints no report" with scenarios {
  with_logs(["radar-off"], () => {
    expect run_command("card radar-off x")
      == CommandResult { exit_code: 2, stderr: "swing: \"x\": no such file or folder\n" }
    write_file("cut", "{header}1,2,3,4,5\n1,2")
    expect run_command("card radar-off cut") == CommandResult {
      exit_code: 2,
      stderr: "swing: cut, line 3: expected 5 cells, but found 2\n",
    }

    for options in ["--max-tilt=-1", "--max-tilt 91", "--min-samples 0", "--max-scatter 0"] {
      expect run_command("card radar-off {options}").exit_code == 2
    }

    expect run_command("card").exit_code == 2
  })
}

test "whenever a log is cut, the run says so, or reads all that it had or all that it has"
    with scenarios {
  with_logs(["radar-off", "radar-on", "wake"], () => {
    command = each("card wake radar-off", "compare --off radar-off --on radar-on")
    whole = log_named("radar-off")
    kept = whole[..each(0, 10, 5000)]
    write_file("radar-off", kept)
    if_before = run_command(command)
    write_file("radar-off", whole)
    if_after = run_command(command)
    if_during = CommandResult {
      exit_code: 2,
      stderr: "swing: radar-off: the log was cut short while it was being read\n",
    }

    var outcomes = List<CommandResult>()
    loop {
      write_file("radar-off", whole)
      (outcome, cut) = sim.pause_at_file_operation(
        outcomes.size + 1,
        1m,
        () => run_command(command),
        _ => write_file("radar-off", kept),
      )

      outcomes.push(outcome)
      if cut is none { break }
    }

    outcomes.dedup()
    expect outcomes == [if_before, if_during, if_after]
  })
}

test "a log can't be given twice" with scenarios {
  with_logs(["radar-off", "wake"], () => {
    twice = CommandResult { exit_code: 2, stderr: "swing: ./radar-off: the log is given twice\n" }
    expect run_command("card radar-off wake ./radar-off") == twice
    expect run_command("compare --off radar-off --on ./radar-off") == twice
    expect run_command("card - -").stderr == "swing: standard input: the log is given twice\n"
  })
}

fn expect_stopped(arguments: Str, message: Str, input: Str = "") {
  expect run_command(arguments, input: input)
    == CommandResult { exit_code: 2, stderr: "swing: {message}\n" }
}

const bad_log = "{header}10,1,-23,0,0\n10,1\n"

test "a log that's given twice is refused before any is read" with scenarios {
  with_logs(["upright"], () => {
    write_file("bad", bad_log)
    expect_stopped(
      "compare --off bad --off upright --on ./upright",
      "./upright: the log is given twice",
    )
  })
}

test "a missing log is reported in its turn, even if it's given twice" with scenarios {
  with_logs(["upright"], () => {
    write_file("bad", bad_log)
    expect_stopped("card bad absent", "bad, line 3: expected 5 cells, but found 2")
    expect_stopped("card upright absent absent", "\"absent\": no such file or folder")
  })
}

// A name that's too long can't be looked up, so there's no telling whether it's a repeat.
test "a path that can't be looked up stops the run once there's another to compare it with"
    with scenarios {
  with_logs(["upright"], () => {
    write_file("bad", bad_log)
    (a, b) = ("a".repeat(300), "b".repeat(300))
    for (logs, named) in [(a, a), ("bad {a}", a), ("{a} absent", a), ("{a} {b}", b)] {
      expect_stopped("card {logs}", "\"{named}\": the path or the operation is invalid")
    }

    expect_stopped("card {a} absent {b}", "\"{b}\": the path or the operation is invalid")
    expect_stopped("card upright upright {a}", "upright: the log is given twice")
    expect_stopped("card {a} - -", "standard input: the log is given twice")
    expect_stopped("card - {a}", "standard input, line 3: expected 5 cells, but found 2", bad_log)
  })
}
