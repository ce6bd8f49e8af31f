// Offsets, bearings and true headings, as the command prints them.
import server/scenarios { CommandResult, run_command, write_file }
import ../main { header, issued, log_named, refusal, report_named, with_logs, withheld }

test "an offset that's given turns the card" with scenarios {
  with_logs(["askew-on", "radar-off", "wake"], () => {
    expect run_command("card askew-on --min-samples 1 --offset -4.1") == issued("offset")
    expect run_command("card radar-off --offset 0").stdout
      == report_named("card")
        .replace("scatter\n", "scatter\nOffset: 0.0, as given\n")
        .cut_text("Circling").0
    expect run_command("card wake --offset -4.1") == run_command("card wake")
  })
}

test "a variation adds a table of true headings, and leaves the card as it is" with scenarios {
  with_logs(["askew-on", "radar-off", "radar-on", "wake"], () => {
    expect run_command("card askew-on --min-samples 1 --variation 7e --offset -4.1")
      == CommandResult { stdout: "{report_named("offset")}\n{report_named("true-east")}" }
    expect run_command("card radar-off --variation 0w").stdout
      .starts_with("{report_named("card")}\nTRUE HEADINGS (only where the variation is 0.0W)\n")
    for command in ["card wake", "compare --off radar-off --on radar-on"] {
      expect run_command("{command} --variation 26.5W") == run_command(command)
    }
  })
}

// These bearings are for the logs named "askew", whose sensor is about 4° askew.
const agreeing =
  "--min-samples 1 --bearing 047=057M --bearing 200.5=209.2M --bearing 283=249.8T --variation 26.5W"

test "magnetic and true bearings align the card" with scenarios {
  with_logs(["askew"], () => {
    expect run_command("card askew {agreeing}") == issued("aligned")
  })
}

test "a single bearing gets a reminder, and its offset goes under the warning" with scenarios {
  with_logs(["askew-heeled"], () => {
    for bearing in [
      "360=000.5m",
      "0=7.5T --variation 7E --max-spread 0",
      "0=359.5T --variation 1W",
    ] {
      expect run_command("card askew-heeled --min-samples 1 --bearing {bearing}").stdout
        .starts_with(report_named("one-bearing"))
    }

    expect run_command("card askew-heeled --min-samples 1 --bearing 360=000.5m")
      == issued("one-bearing")
  })
}

const facing_aft = "--min-samples 1 "
  + "--bearing 020=209.4M --bearing 112=281.3M --bearing 187.5=000.7M --bearing 301=131.6M"

test "bearings align a sensor that faces aft" with scenarios {
  with_logs(["aft"], () => { expect run_command("card aft {facing_aft}") == issued("aft") })
}

const disagreeing =
  "--min-samples 1 --bearing 047=057M --bearing 131=116.8T --bearing 283=276.3M --variation 26.5W"

test "bearings that disagree get no card, unless the swing is refused first" with scenarios {
  with_logs(["askew"], () => {
    expect run_command("card askew {disagreeing}") == withheld("disagreeing")
    write_file(
      "gaps",
      log_named("askew").replace("-7.63,3.15,-23.0,0,0\n-6.33,4.86,-23.0,0,0\n", ""),
    )
    expect run_command("card gaps {disagreeing}") == withheld("askew-gaps")
  })
}

test "a comparison takes its offset from the swing with the equipment off" with scenarios {
  with_logs(["askew", "askew-on"], () => {
    expect run_command("compare --off askew --on askew-on {disagreeing} --max-spread 3.1")
      == issued("aligned-comparison")

    write_file("empty", header)
    outcome = run_command("compare --off askew --on empty {disagreeing} --max-spread 3.1")
    expect outcome.exit_code == 1 and outcome.stdout.contains("+7.2, +4.4\n\nEQUIPMENT ON")
  })
}

test "a comparison that's withheld for a spike still gives the offset, with no reminder"
    with scenarios {
  with_logs(["upright", "spiked"], () => {
    expect run_command("compare --off upright --on spiked --min-samples 1 --bearing 047=057M")
      == withheld("spiked-comparison")
  })
}

test "bearings that disagree withhold a comparison, and the first swing's warning" with scenarios {
  with_logs(["askew-heeled", "askew-on"], () => {
    bearings = "--bearing 0=0.5M --bearing 0=0.4M --max-spread 0"
    expect run_command("compare --off askew-heeled --on askew-on --min-samples 1 {bearings}")
      == CommandResult {
        exit_code: 1,
        stdout: "EQUIPMENT OFF\n"
          + "Samples: 24 used, 0 left out (tilted over 10 degrees, or no field)\n"
          + "NO CARD: the bearings disagree by 0.1 degrees, and the limit is 0.0.\n"
          + "They give +3.6, +3.5. Take them again, or repeat the swing.\n\n"
          + "EQUIPMENT ON\n"
          + "Samples: 24 used, 0 left out (tilted over 10 degrees, or no field)\n"
          + "Ellipse: 21.0% off center, 14.4% out of round, 0.0% scatter\n\n"
          + "NO COMPARISON: both swings need a card.\n",
      }
  })
}

test "an offset that's given is kept, and the bearings are listed" with scenarios {
  with_logs(["askew", "askew-on", "aft"], () => {
    for options in ["{agreeing} --offset 4", "--offset 4 {agreeing}"] {
      expect run_command("card askew {options}") == issued("checked")
    }

    expect run_command("card askew --min-samples 1 --offset +3.5 --bearing 047=057M")
      == issued("checked-once")
    expect run_command("card aft {facing_aft} --offset -180") == issued("checked-aft")
    expect run_command(
      "compare --off askew --on askew-on {disagreeing} --offset 5.5 --max-spread 3.1"
    ) == issued("checked-comparison")
  })
}

// An offset of 90 is far from the bearings too.
test "an offset changes no refusal of the swing, or of bearings that disagree" with scenarios {
  with_logs(["askew", "radar-on"], () => {
    rows = "-7.63,3.15,-23.0,0,0\n-6.33,4.86,-23.0,0,0\n"
    write_file("gaps", log_named("askew").replace(rows, ""))
    for offset in ["4", "5", "90"] {
      expect run_command("card askew {disagreeing} --offset {offset}") == withheld("disagreeing")
      expect run_command("card gaps {agreeing} --offset {offset}") == withheld("checked-gaps")
      expect run_command("compare --off askew --on radar-on {disagreeing} --offset {offset}")
        == run_command("compare --off askew --on radar-on {disagreeing}")
    }
  })
}

test "an offset that's far from the bearings gets no card or comparison" with scenarios {
  with_logs(["askew", "askew-on"], () => {
    words = "NO CARD: a bearing disagrees with the offset of -4.0 by 8.4 degrees, "
      + "and the limit is 3.0.\nThe bearings give +4.1, +3.8, +4.4. "
      + "Check them and --offset, or leave it out for a new card.\n"
    expect run_command("card askew {agreeing} --offset -4") == CommandResult {
      exit_code: 1,
      stdout: report_named("disagreeing").cut_text("NO CARD").0 + words,
    }

    two = "--min-samples 1 --bearing 047=057M --bearing 200.5=209.2M"
    expect run_command("card askew {two} --offset -4") == CommandResult {
      exit_code: 1,
      stdout: report_named("disagreeing").cut_text("NO CARD").0
        + "NO CARD: a bearing disagrees with the offset of -4.0 by 8.1 degrees, "
        + "and the limit is 3.0.\nThe bearings give +4.1, +3.8. "
        + "Check them and --offset, or leave it out for a new card.\n",
    }

    expect run_command("compare --off askew --on askew-on {agreeing} --offset -4")
      == CommandResult {
        exit_code: 1,
        stdout: "EQUIPMENT OFF\n"
          + "Samples: 24 used, 0 left out (tilted over 10 degrees, or no field)\n{words}\n"
          + "EQUIPMENT ON\n"
          + "Samples: 24 used, 0 left out (tilted over 10 degrees, or no field)\n"
          + "Ellipse: 21.0% off center, 14.4% out of round, 0.0% scatter\n\n"
          + "NO COMPARISON: both swings need a card.\n",
      }
  })
}

test "a bearing may be `--max-spread` from the offset on either side, and no more" with scenarios {
  with_logs(["askew", "aft"], () => {
    for (options, within, beyond, excess) in [
      ("askew {agreeing}", "1.4", "1.3", "3.1"),
      ("askew {agreeing}", "6.8", "6.9", "3.1"),
      ("askew {agreeing} --max-spread 45", "48.8", "48.9", "45.1"),
      ("askew --min-samples 1 --bearing 047=057M --max-spread 0", "4.1", "4.2", "0.1"),
      ("aft {facing_aft}", "179", "178.9", "3.1"),
      ("aft {facing_aft}", "-178", "-177.9", "3.1"),
    ] {
      expect run_command("card {options} --offset {within}").exit_code == 0
      expect refusal("card {options} --offset {beyond}").contains("{beyond} by {excess} degrees")
    }
  })
}
