// The command line. Only this module and log_reader.stet touch files.
import cli
import cores
import io
import system
import ./analysis { analyze }
import ./log_file { LogError, LogFile }
import ./log_reader
import ./outing
import ./outing_report
import ./sample_sheet
import ./scoring { Scoring }
import ./setups { Comparison }
import ./setups_report
import ./targets { Targets, TargetsError }
import ./vane { MeasuredOffset }
import ./wind { MastHeight }

// Recovers the true wind from a boat's instruments, and shows where speed was lost.
type Command =
  | report(logs: Logs, ReportOptions)       // compare the sailing in each log with the targets
  | samples(log: cli.File, SamplesOptions)  // print each sample's true wind, as CSV

type Logs = List<cli.File> where it.size > 0

data ReportOptions {
  targets: cli.File,      // the boat's polar table
  mast: MastHeight,       // the height of the wind sensor above the water
  made_good: Bool,        // score the ground made good upwind and downwind, in place of speed
  vane: MeasuredOffset?,  // the vane's measured error to starboard, or to port if it's negative
}

data SamplesOptions {
  mast: MastHeight,       // the height of the wind sensor above the water
  vane: MeasuredOffset?,  // the vane's measured error to starboard, or to port if it's negative
}

Command is cli.Cli
ReportOptions is cli.Cli { mast as "--mast METERS", vane as "--vane DEGREES" }
SamplesOptions is cli.Cli { mast as "--mast METERS", vane as "--vane DEGREES" }

// A file that was read, but can't be used.
type BadInput { file: Text, message: Text }

// Two of a report's logs are one file.
type RepeatedLog { first: Text, again: Text }

const part_size = 256 * 1024  // in bytes

// A log that's read alone has all the cores to itself.
fn read_log(file: cli.File, is_alone: Bool) -> LogFile {
  log_reader.read(
    file.path(),
    file.text(),
    if is_alone { part_size } else { none },
  ) catch LogError(e) {
    fail BadInput { file: file.text(), message: e.message() }
  }
}

fn read_targets(file: cli.File) -> Targets {
  targets.parse(io.reader(file.path()).read_all().utf8_lossy()) catch TargetsError(e) {
    fail BadInput { file: file.text(), message: "line {e.line}: {e.problem.message}" }
  }
}

// A log that's named twice, by any path, would have its sailing counted twice.
fn refuse_repeats(logs: [cli.File]) {
  var seen = List<(Text, io.Stat)>()
  for log in logs {
    stat = io.stat(log.path()) else continue  // A missing log is reported when it's read.
    if seen.first_where(((_, other)) => other.is_same_file(stat)) is some((first, _)) {
      fail RepeatedLog { first, again: log.text() }
    }

    seen.push((log.text(), stat))
  }
}

// Nothing is printed until every log has been read, since a bad one stops the whole report.
data Draft { sections: List<List<u8>> = [], comparison: Comparison }

fn print_report(logs: [cli.File], options: ReportOptions) {
  // Every log is offered the coach's figure.
  claim before outing.review(_, _, mast, _, measured) {
    identical((mast, measured), (options.mast, options.vane))
  }

  refuse_repeats(logs)
  polar = read_targets(options.targets)
  scoring = if options.made_good { Scoring.of_ground(polar) } else { Scoring.speed(polar) }
  finished = cores.fold(
    logs,
    :in_order,
    Draft { comparison: Comparison(scoring) },
    file => {
      log = read_log(file, logs.size == 1)
      reviewed = outing.review(file.text(), log, options.mast, scoring, options.vane)
      (outing_report.text(reviewed, scoring).bytes.list(), reviewed)  // A copy has no spare room.
    },
    (edit draft, take done) => {
      (section, reviewed) = take done
      draft.sections.push(section)
      draft.comparison.add(reviewed)
    },
  )

  io.with_stdout(add => {
    for section in finished.sections {
      add(section)
      add("\n")
    }

    add("{outing_report.legend(scoring)}\n")
    add(setups_report.text(finished.comparison))
  })
}

fn print_samples(file: cli.File, options: SamplesOptions) {
  // The sheet has the correction that the report gives for the same log.
  claim before sample_sheet.write(track, found, _, _) {
    identical(found, analyze(track, options.mast, options.vane))
  }

  log = read_log(file, is_alone: true)
  for warning in log.warnings() { Log.line("truewind: {system.unquoted_line(warning)}") }

  found = analyze(log.track, options.mast, options.vane)
  if options.vane is not none and not found.vane.verdict.is_known() {
    Log.line("truewind: --vane wasn't used, since a tack has too little steady sailing.")
  }

  sample_sheet.write(log.track, found, text => io.with_stdout(add => add(text)))
}

fn run(command: Command) {
  match command {
    :report(logs, options) => print_report(logs, options)
    :samples(log, options) => print_samples(log, options)
  }
}

fn report_error(exit_code: u8, message: Str) -> u8 {
  io.report(exit_code, "truewind: {system.unquoted_line(message)}")
}

fn main() -> u8 {
  command = cli.read<Command>("truewind") catch e { return cli.report(e) }
  run(command) catch e {
    return match e {
      BadInput(bad) => report_error(1, "{bad.file}: {bad.message}")
      RepeatedLog(log) => report_error(2, "{log.again}: it's the same file as {log.first}")
      io.Error(reason) => report_error(2, "{reason.unquoted()}")
    }
  }

  0
}
