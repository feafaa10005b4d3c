// The command: it reads the options and the recordings, and prints the report.
import cli
import io
import system
import time
import ./advice { Advice, advise, advise_fleet }
import ./options { Options }
import ./options_spec { allows }
import ./reading { read_fleet, read_recording }
import ./report
import ./rival_check { check_fleet_rivals, check_rivals }
import ./units

table Outcome   | exit_code: u8 {
  complete      | 0
  skipped_lines | 1
  no_report     | 2
  output_lost   | 3
}

fn stop(outcome: Outcome, message: Str) -> u8 {
  io.report(outcome.exit_code, "sleepfit: {system.unquoted_line(message)}")
}

// std/cli says that a time such as 30.518us isn't a length of time, so this gives the real reason.
// `parse_duration` reads the same forms, but rounds them down to the microsecond.
fn explained(error: cli.Error) -> cli.Error {
  if error.reason is not :bad_duration { return error }
  position = error.position else return error
  arguments = Env.args()
  written = arguments[position].trim_prefix("{error.name}=")
  if time.parse_duration(written) is some(rounded) and rounded >= 0s {
    return cli.invalid("sleepfit", "{error.name} has to come to whole microseconds")
  }

  error
}

fn warn_of_left_out_candidates(options: Options) {
  claim Log.line.calls.size == options.candidates.count(timeout => not allows(options, timeout))

  for timeout in options.candidates {
    if not options.range().allows(timeout) {
      Log.line(
        "sleepfit: left out the candidate {units.exact_time(timeout)}, which is outside the allowed range"
      )
    }
  }
}

fn deliver(text: Str, has_skipped_lines: Bool) -> u8 {
  claim (result <= 1) == (io.write_stdout returned _)
  claim if result <= 1 { (result == 0) == not has_skipped_lines }

  io.write_stdout(text) catch e { return stop(:output_lost, "the report is incomplete: {e}") }

  outcome: Outcome = if has_skipped_lines { :skipped_lines } else { :complete }
  outcome.exit_code
}

fn run_for_one(options: Options) -> u8 {
  // Each step gets what the one before gave, so the advice that's printed is for the user's own
  // options and recording.
  claim before read_recording(file, _, _) { file == options.files.first() }

  claim before advise(given, recording) {
    identical(given, options) and last read_recording returned read and identical(read, recording)
  }

  claim before report.for_one(recording, mixture, chosen, range, _) {
    any advise(_, advised) returned advice {
      identical(advised, recording)
        and identical(advice, Advice { mixture, choice: chosen })
        and range == options.range()
    }
  }

  claim before check_rivals(given, recording, chosen) {
    identical(given, options) and any advise(_, advised) returned advice {
      identical(advised, recording) and chosen == advice.choice.best.timeout
    }
  }

  claim before report.for_one(_, _, _, _, rival) {
    last check_rivals returned found and identical(found, rival)
  }

  claim before io.write_stdout(printed) {
    any report.for_one(_, _, _, _, _) returned text { printed == text.bytes }
  }

  claim never uses Stdout except [io.write_stdout]

  // No step is left out, unless one before it failed or the recording has no gaps.
  claim read_recording called
  claim after read_recording(_, _, _) returned recording {
    recording.histogram.total == 0 or advise called
  }

  claim after advise(_, _) returned _ { check_rivals called }
  claim after check_rivals(_, _, _) returned _ { io.write_stdout called }

  // Exit codes 0 and 1 mean that the report was written, and 0 that no line was skipped.
  claim every read_recording(_, _, _) returned recording {
    if result <= 1 { (result == 0) == (recording.skipped == 0) }
  }

  claim (result <= 1) == (io.write_stdout returned _)

  recording = read_recording(options.files.first(), "", options.timeouts_to_tally()) catch e {
    return stop(:no_report, "{e}")
  }

  if recording.histogram.total == 0 { return stop(:no_report, "there are no gaps to fit") }

  warn_of_left_out_candidates(options)
  advice = advise(options, recording) catch e { return stop(:no_report, "{e.message}") }
  rival = check_rivals(options, recording, advice.choice.best.timeout) catch e {
    return stop(:no_report, "{e.message}")
  }

  text = report.for_one(recording, advice.mixture, advice.choice, options.range(), rival)
  deliver(text, recording.skipped > 0)
}

fn run_for_fleet(options: Options) -> u8 {
  proved require options.files.size >= 2

  // Each step gets what the one before gave, as for one recording.
  claim before read_fleet(given) { identical(given, options) }
  claim before advise_fleet(given, members) {
    identical(given, options) and last read_fleet returned read and identical(read, members)
  }

  claim before check_fleet_rivals(given, members, chosen) {
    identical(given, options) and any advise_fleet(_, advised) returned advice {
      identical(advised, members) and chosen == advice.choice.best.timeout
    }
  }

  claim before report.for_fleet(members, advice, range, rival) {
    range == options.range()
      and last read_fleet returned read
      and identical(read, members)
      and last advise_fleet returned given
      and identical(given, advice)
      and last check_fleet_rivals returned found
      and identical(found, rival)
  }

  claim before io.write_stdout(printed) {
    any report.for_fleet(_, _, _, _) returned text { printed == text.bytes }
  }

  claim never uses Stdout except [io.write_stdout]

  // No step is left out, unless one before it failed.
  claim read_fleet called
  claim after read_fleet(_) returned _ { advise_fleet called }
  claim after advise_fleet(_, _) returned _ { check_fleet_rivals called }
  claim after check_fleet_rivals(_, _, _) returned _ { io.write_stdout called }

  // Exit codes 0 and 1 mean that the report was written, and 1 that some line was skipped.
  claim every read_fleet(_) returned members {
    if result <= 1 {
      (result == 1) == any member in members { member.recording.skipped > 0 }
    }
  }

  claim (result <= 1) == (io.write_stdout returned _)

  members = read_fleet(options) catch e { return stop(:no_report, e.message) }
  warn_of_left_out_candidates(options)
  advice = advise_fleet(options, members) catch e { return stop(:no_report, "{e.message}") }
  rival = check_fleet_rivals(options, members, advice.choice.best.timeout) catch e {
    return stop(:no_report, "{e.message}")
  }

  text = report.for_fleet(members, advice, options.range(), rival)
  deliver(text, members.any(member => member.recording.skipped > 0))
}

fn main() -> u8 {
  // Options that are accepted go to the run for their number of recordings, which decides the exit
  // code. Nothing else is read or printed, apart from the help.
  claim before run_for_one(options) {
    last cli.read<Options> returned given and identical(given, options) and options.files.size <= 1
  }

  claim before run_for_fleet(options) {
    last cli.read<Options> returned given and identical(given, options) and options.files.size >= 2
  }

  claim after cli.read<Options>(_, _, _, _, _) returned _ {
    run_for_one called or run_for_fleet called
  }

  claim every run_for_one(_) returned exit_code { result == exit_code }
  claim every run_for_fleet(_) returned exit_code { result == exit_code }
  claim never uses read_recording except [run_for_one, run_for_fleet]
  claim never uses Stdout except [run_for_one, run_for_fleet, cli.read, cli.report]

  options = cli.read<Options>("sleepfit") catch e { return cli.report(explained(e)) }
  if options.files.size <= 1 { run_for_one(options) } else { run_for_fleet(options) }
}
