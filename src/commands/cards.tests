// The cards and comparisons that the command prints, and the samples that they use.
import server/scenarios { CommandResult, run_command, write_file }
import ../main { header, issued, log_named, refusal, report_named, with_logs }

test "a full swing gets a card, from a file or from standard input" with scenarios {
  with_logs(["radar-off"], () => {
    expected = issued("card")
    expect run_command("card radar-off") == expected
    expect run_command("card -", input: "\u{feff}{log_named("radar-off").replace("\n", "\r\n")}")
      == expected
  })
}

test "a long ellipse that's far off center gets a card" with scenarios {
  with_logs(["long"], () => {
    expect run_command("card long --min-samples 1") == issued("long")
  })
}

// 9.3² + 12.4² is just 15.5², though not in floats. The first rows take the fast path, and the last
// don't.
test "a sample that's exactly at the tilt limit is used" with scenarios {
  with_logs([], () => {
    log = header + "10,1,-23,9.3,12.4\n".repeat(10)
    expect run_command("card - --max-tilt 15.5", input: log).stdout
      .starts_with("Samples: 10 used, 0 left out")
  })
}

test "wild readings over the tilt limit change only the number left out" with scenarios {
  with_logs(["radar-off"], () => {
    // The first two take the fast path, and the third doesn't.
    wild = "99999,-99999,5,6,8.01\n-40,3,99999.999,0,-99.99\n1e30,1e30,-1e30,-10.001,0\n"
    write_file("wild", header + wild.repeat(100))
    expect run_command("card radar-off wild")
      == CommandResult { stdout: report_named("card").replace(", 0 left out", ", 300 left out") }
    expect run_command("card radar-off wild --max-tilt 10.01").exit_code == 1
  })
}

test "a comparison says whether the equipment needs its own card" with scenarios {
  with_logs(["radar-off", "radar-on", "wake", "repeat"], () => {
    expect run_command("compare --off radar-off --on radar-on") == issued("comparison")
    expect run_command("compare --off radar-off --on wake --on repeat").stdout
      .ends_with("One card will do for both.\n")
  })
}

test "there's no comparison unless both swings earn a card" with scenarios {
  with_logs(["radar-off", "radar-on", "wake"], () => {
    for runs in ["--off wake --on radar-on", "--off radar-off --on wake"] {
      reason = refusal("compare {runs}")
      expect reason.contains("\n  195-254\n") and not reason.contains("Correction")
      expect reason.ends_with("NO COMPARISON: both swings need a card.\n")
    }

    expect run_command("compare --off radar-off").exit_code == 2
  })
}

test "a log may have its columns in any order, with notes, blank lines and rows to leave out"
    with scenarios {
  with_logs([], () => {
    expect run_command("card - --min-samples 1 --max-tilt 5", input: log_named("annotated"))
      == issued("annotated")
  })
}
