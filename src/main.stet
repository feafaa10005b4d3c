// The command: it reads the options and the recording, and prints the report.
import cli
import io
import system
import ./fitting
import ./recording { Recording }
import ./report

// Reads idle gaps, in whole microseconds, one on each line.
data Options {
  file: cli.FileOrDash?,  // the recording (standard input if it's left out)
}

Options is cli.Cli { file as "FILE" }

table Outcome   | exit_code: u8 {
  complete      | 0
  skipped_lines | 1
  no_report     | 2
  output_lost   | 3
}

fn stop(outcome: Outcome, message: Str) -> u8 {
  io.report(outcome.exit_code, "sleepfit: {system.unquoted_line(message)}")
}

fn read_recording(file: cli.FileOrDash?) -> Recording {
  var recording = Recording()
  io.reader_or_stdin(file?.path()).each_line(line => {
    if recording.add_line(line) is some(problem) {
      Log.line("sleepfit: skipped line {recording.lines}: {problem.message}")
    }
  })

  recording
}

fn main() -> u8 {
  options = cli.read<Options>("sleepfit") catch e { return cli.report(e) }
  recording = read_recording(options.file) catch e { return stop(:no_report, "{e}") }
  if recording.histogram.total == 0 { return stop(:no_report, "there are no gaps to fit") }

  mixture = fitting.fit(recording.histogram.occupied())
  text = [report.summary(recording), report.components(mixture)].join("\n")
  io.write_stdout(text) catch e { return stop(:output_lost, "the report is incomplete: {e}") }

  outcome: Outcome = if recording.skipped > 0 { :skipped_lines } else { :complete }
  outcome.exit_code
}
