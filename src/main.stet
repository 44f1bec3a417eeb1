// The command line. Only this module touches files.
import cli
import io
import system
import ./analysis { analyze }
import ./log_file { LogError, LogFile }
import ./sample_sheet
import ./wind { MastHeight }

// Recovers the true wind from a boat's instruments, and shows where speed was lost.
type Command =
  | samples(log: cli.File, SamplesOptions)  // print each sample's true wind, as CSV

data SamplesOptions {
  mast: MastHeight,  // the height of the wind sensor above the water
}

Command is cli.Cli
SamplesOptions is cli.Cli { mast as "--mast METERS" }

// A file that was read, but can't be used.
type BadInput { file: Text, message: Text }

fn read_log(file: cli.File) -> LogFile {
  var parser = log_file.Parser.new(default_setup: file.text())
  {
    io.reader(file.path()).each_line(line => parser.add_line(line))
    parser.finish()
  } catch LogError(e) {
    fail BadInput { file: file.text(), message: e.message() }
  }
}

fn print_samples(file: cli.File, options: SamplesOptions) {
  log = read_log(file)
  for warning in log.warnings() { Log.line("truewind: {system.unquoted_line(warning)}") }

  found = analyze(log.track, options.mast)
  io.with_stdout(add => sample_sheet.write(log.track, found.wind, found.stretches, add))
}

fn run(command: Command) {
  match command {
    :samples(log, options) => print_samples(log, options)
  }
}

fn report_error(exit_code: u8, message: Str) -> u8 {
  io.report(exit_code, "truewind: {system.unquoted_line(message)}")
}

fn main() -> u8 {
  command = cli.read<Command>("truewind") catch e { return cli.report(e) }
  run(command) catch e {
    return match e {
      BadInput(bad) => report_error(1, "{bad.file}: {bad.message}")
      io.Error(reason) => report_error(2, "{reason.unquoted()}")
    }
  }

  0
}
