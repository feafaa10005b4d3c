// The command: it reads the options and the recording, and prints the report.
import cli
import io
import system
import ./choice { Range }
import ./energy { Amount, Device, Time }
import ./fitting
import ./recording { Recording, gap_on, is_bad }
import ./report
import ./units

// Picks the deep-sleep timeout with the lowest expected energy for a recording of idle gaps.
data Options {
  file: cli.FileOrDash?,      // one gap per line, in whole microseconds (default: standard input)
  idle_power: Amount,         // power drawn while idle, in milliwatts
  sleep_power: Amount,        // power drawn in deep sleep, in milliwatts
  transition_energy: Amount,  // energy to enter sleep and wake again, in microjoules
  wake_latency: Time,         // how long waking delays a request, such as 2ms
  latency_price: Amount,      // price of a millisecond of wake latency, in microjoules
  min_timeout: Time,          // shortest timeout that the device allows
  max_timeout: Time,          // longest timeout that the device allows
  current: Time,              // the timeout that it uses now
  candidates: List<Time>,     // a timeout to try, in place of round numbers across the range
} where min_timeout <= max_timeout, "--min-timeout is above --max-timeout"

Options is cli.Cli {
  file as "FILE",
  idle_power as "--idle-power MW",
  sleep_power as "--sleep-power MW",
  transition_energy as "--transition-energy UJ",
  latency_price as "--latency-price UJ",
  candidates as "--candidate"
}

fn Options.device(self) -> Device {
  Device {
    idle_power: @idle_power,
    sleep_power: @sleep_power,
    transition_energy: @transition_energy,
    wake_latency: @wake_latency,
    latency_price: @latency_price,
  }
}

table Outcome   | exit_code: u8 {
  complete      | 0
  skipped_lines | 1
  no_report     | 2
  output_lost   | 3
}

fn stop(outcome: Outcome, message: Str) -> u8 {
  io.report(outcome.exit_code, "sleepfit: {system.unquoted_line(message)}")
}

fn read_recording(file: cli.FileOrDash?) -> Recording {
  claim if succeeds {
    result.lines == Recording.add_line.calls.size and result.skipped == Log.line.calls.size
  }

  var recording = Recording()
  io.reader_or_stdin(file?.path()).each_line(line => {
    // Every line is counted or reported, unless it's blank.
    claim recording.histogram.gaps
      == old recording.histogram.gaps + if gap_on(line) is some(gap) { [gap] } else { [] }
    claim Log.line.calls.size == if is_bad(line) { 1 } else { 0 }

    if recording.add_line(line) is some(problem) {
      Log.line("sleepfit: skipped line {recording.lines}: {problem.message}")
    }
  })

  recording
}

fn advise(options: Options, recording: Recording) -> Text {
  range = Range { shortest: options.min_timeout, longest: options.max_timeout }
  for timeout in options.candidates {
    if not range.allows(timeout) {
      Log.line(
        "sleepfit: left out the candidate {units.exact_time(timeout)}, which is outside the allowed range"
      )
    }
  }

  candidates = if options.candidates.is_empty() {
    choice.default_candidates(range, options.current)
  } else {
    options.candidates
  }

  mixture = fitting.fit(recording.histogram.occupied())
  chosen = choice.choose(options.device(), mixture, range, candidates, options.current)
  [
    report.summary(recording),
    report.components(mixture) + report.fit_quality(mixture, recording),
    report.curve(chosen),
    report.comparison(chosen, range),
  ].join("\n")
}

fn main() -> u8 {
  options = cli.read<Options>("sleepfit") catch e { return cli.report(e) }
  recording = read_recording(options.file) catch e { return stop(:no_report, "{e}") }
  if recording.histogram.total == 0 { return stop(:no_report, "there are no gaps to fit") }

  text = advise(options, recording) catch refusal { return stop(:no_report, "{refusal.message}") }
  io.write_stdout(text) catch e { return stop(:output_lost, "the report is incomplete: {e}") }

  outcome: Outcome = if recording.skipped > 0 { :skipped_lines } else { :complete }
  outcome.exit_code
}
