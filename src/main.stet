// The command line: reads the logs, and prints a report.
import cli
import io
import printf
import system
import ./alignments { Alignment, MagneticBearing }
import ./cards { Standard }
import ./logs { BadLog }
import ./option_values { Bearing, Offset, SpreadLimit, Variation }
import ./repeats
import ./reports { Report }
import ./samples { TiltLimit }
import ./sources { Source, read_swing }
import ./swings { Swing }

// However long a log's lines are, its reader is never asked for more than 2 MiB at once.
claim before io.Reader.fill(_, bytes) { bytes <= 2 << 20 }
claim before io.Reader.read_line(_, max_bytes) { max_bytes <= 2 << 20 }

// Works out a compass correction card from readings that were logged while a yacht turned in
// circles. A log is CSV with the columns x, y, z, pitch and roll. Give - to read standard input.
data Options {
  max_tilt: TiltLimit = 10.0,     // leave out samples that are tilted by more
  min_samples: SampleCount = 10,  // samples that each 15-degree direction needs
  max_scatter: Percent = 10.0,    // how far the readings may stray from the ellipse
  bearings: List<Bearing>,        // 047=052M is a reading of 047 on 052 magnetic, or T for true
  // how far the bearings may disagree, with each other or --offset
  max_spread: SpreadLimit = usual_spread,
  offset: Offset?,        // reuse an offset that was found earlier
  variation: Variation?,  // such as 26.5W, for true bearings and true headings
  command: Command,
}
  where variation is not none or not bearings.any(bearing => bearing.is_true),
    "a true --bearing needs --variation"

type Command =
  | card(logs: Logs)  // print the card for one swing, or the arcs to repeat
  | compare(Runs)     // compare swings with equipment off and on

data Runs {
  off: Logs,  // a log with the equipment off
  on: Logs,   // a log with the equipment on
}

const usual_spread = SpreadLimit { tenths: 30 }

type SampleCount = Int where it >= 1, "must be at least 1"
type Percent = F64 where 0.0 < it <= 100.0, "must be above 0, and at most 100"
type Logs = List<cli.FileOrDash> where it.size > 0, "needs at least one log"

Options is cli.Cli {
  max_tilt as "--max-tilt DEGREES",
  min_samples as "--min-samples N",
  max_scatter as "--max-scatter PERCENT",
  bearings as "--bearing BEARING",
  max_spread as "--max-spread DEGREES",
  offset as "--offset DEGREES",
  variation as "--variation DEGREES",
  command as "COMMAND"
}

Runs is cli.Cli { off as "--off LOG", on as "--on LOG" }

fn Command.logs(self) -> List<cli.FileOrDash> {
  match self {
    :card(files) => files
    :compare(runs) => runs.off + runs.on
  }
}

fn sources_of(files: [cli.FileOrDash]) -> List<Source> {
  files.map(file => Source { name: name_of(file), path: file.path() })
}

fn name_of(file: cli.FileOrDash) -> Text {
  if file.path() is none { "standard input" } else { printf.replace_control_chars(file.text()) }
}

spec fn easterly(variation: Variation?) -> Int {
  given = variation else return 0
  if given.is_west { -given.tenths } else { given.tenths }
}

fn Options.alignment(self) -> Alignment {
  claim result.offset == @offset?.turn and result.max_spread == @max_spread.tenths

  // No bearing is left out, and true is magnetic plus easterly variation, or minus westerly.
  claim result.bearings.size == @bearings.size and every at, given in @bearings {
    result.bearings[at].compass == given.compass
      and (
        result.bearings[at].magnetic + (if given.is_true { easterly(@variation) } else { 0 })
          - given.known
      ) % 3600 == 0
  }

  Alignment {
    offset: @offset?.turn,
    bearings: @bearings.map(bearing => to_magnetic(bearing, @variation)),
    max_spread: @max_spread.tenths,
  }
}

fn to_magnetic(bearing: Bearing, variation: Variation?) -> MagneticBearing {
  require variation is not none or not bearing.is_true

  turn = if bearing.is_true and variation is some(given) { given.turn() } else { 0 }
  MagneticBearing { compass: bearing.compass, magnetic: bearing.known - turn }
}

spec fn Options.apply_to(self, swing: Swing, standard: Standard) -> Bool {
  swing.max_tilt == @max_tilt
    and standard.min_samples == @min_samples
    and standard.max_scatter == @max_scatter / 100.0
}

spec fn was_read(swing: Swing, logs: [cli.FileOrDash]) -> Bool {
  any read_swing(given, _, _, _) returned read {
    identical(given, sources_of(logs)) and identical(read, swing)
  }
}

fn run(options: Options) -> Report {
  // Each report is of swings that were read with `--max-tilt`, and judges them by the other
  // options.
  claim before reports.card_report(swing, standard, _, _) { options.apply_to(swing, standard) }
  claim before reports.comparison_report(off, on, standard, _) {
    options.apply_to(off, standard) and options.apply_to(on, standard)
  }

  claim before reports.card_report(_, _, alignment, variation) {
    alignment == options.alignment() and variation == options.variation
  }

  claim before reports.comparison_report(_, _, _, alignment) { alignment == options.alignment() }

  // Each swing is what `read_swing` made of just the logs that were named for it.
  claim before reports.card_report(swing, _, _, _) {
    options.command is :card(files) and was_read(swing, files)
  }

  claim before reports.comparison_report(off, on, _, _) {
    options.command is :compare(runs) and was_read(off, runs.off) and was_read(on, runs.on)
  }

  all = sources_of(options.command.logs())

  // This is the file that standard input comes from, if it's one of the logs.
  var redirected = if all.any(source => source.path is none) { io.open_stdin() } else { none }
  repeats.refuse(all, redirected)

  standard = Standard { min_samples: options.min_samples, max_scatter: options.max_scatter / 100.0 }
  match options.command {
    :card(files) => {
      swing = read_swing(sources_of(files), edit redirected, options.max_tilt)
      reports.card_report(swing, standard, options.alignment(), options.variation)
    }
    :compare(runs) => {
      off = read_swing(sources_of(runs.off), edit redirected, options.max_tilt)
      on = read_swing(sources_of(runs.on), edit redirected, options.max_tilt)
      reports.comparison_report(off, on, standard, options.alignment())
    }
  }
}

// std/cli words every `-` as if it might be written to, but a log is only read.
fn print_help(lines: [LogLine]) -> u8 {
  for line in lines {
    Console.print(line.replace("standard input or output", "standard input"))
  }

  0
}

fn main() -> u8 {
  options = cli.read<Options>("swing", reject_repeats: true, prints_help: false) catch e {
    return if e.reason is :help { print_help(e.help) } else { cli.report(e) }
  }

  report = run(options) catch e {
    return match e {
      BadLog(bad) => io.report(2, "swing: {system.unquoted_line(bad.message)}")
      io.Error(reason) => io.report(2, "swing: {reason}")
    }
  }

  io.write_stdout(report.text) catch e { return io.report(3, "swing: output was lost: {e}") }

  if report.is_issued { 0 } else { 1 }
}
