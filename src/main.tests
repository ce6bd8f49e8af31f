// Helpers for the tests in src/commands/, which run the real main on a simulated machine.
import server/scenarios { CommandResult, run_command, write_file }

const sample_logs = embed "../samples/"
const test_logs = embed "../test/logs/"
const expected_reports = embed "../test/expected/"

fn text_of(files: [(Str, [u8])], name: Str) -> Text? {
  (_, bytes) = try files.first_where(file => file.0 == name)
  bytes.utf8_lossy()
}

// Returns NAME.csv, from samples/ or test/logs/.
pub fn log_named(name: Str) -> Text {
  text_of(sample_logs, "{name}.csv") else text_of(test_logs, "{name}.csv") else panic("no such log")
}

// Returns NAME.txt, from test/expected/.
pub fn report_named(name: Str) -> Text {
  text_of(expected_reports, "{name}.txt") else panic("no such report")
}

pub fn issued(report: Str) -> CommandResult { CommandResult { stdout: report_named(report) } }

pub fn withheld(report: Str) -> CommandResult {
  CommandResult { exit_code: 1, stdout: report_named(report) }
}

// The machine starts with these logs, each under its own name.
pub fn with_logs(names: [Str], scene: fn()) {
  scenarios.run(main, autostart: false, () => {
    for name in names { write_file(name, log_named(name)) }
    scene()
  })
}

pub const header = "x,y,z,pitch,roll\n"

// Returns the report from its "NO CARD: " on.
pub fn refusal(arguments: Str, input: Str = "") -> Text {
  outcome = run_command(arguments, input: input)
  expect outcome.exit_code == 1 and not outcome.stdout.contains("CORRECTION CARD")
  (_, reason) = outcome.stdout.cut_text("NO CARD: ")
  reason else panic("there's no refusal")
}
