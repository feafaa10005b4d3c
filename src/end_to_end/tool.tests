// Runs the command, and picks its report apart. Each test in this folder runs the real main on a
// simulated machine, inside `with_tool`.
import server/scenarios { CommandResult, run_command }
import ../choice { Range }
import ../energy { Time }
import ../buckets { Gap }
import ../units

const device = "--idle-power 10.5 --sleep-power 0.5 --transition-energy 400 --wake-latency 2ms"
  + " --latency-price 50 --min-timeout 1ms --max-timeout 2s --current 500ms"

// Every timeout ties for this device.
pub const free = "--idle-power 0 --sleep-power 0 --transition-energy 0 --latency-price 0"

pub const three_candidates =
  "--max-timeout 10s --current 20ms --candidate 5ms --candidate 20ms --candidate 80ms"

// A repeated option takes its last value, so `arguments` can override the device's.
pub fn sleepfit(arguments: Str, input: Str = "") -> CommandResult {
  run_command("{device} {arguments}", input: input)
}

pub fn as_candidates(timeouts: [Time]) -> Text {
  timeouts.map(timeout => " --candidate {timeout}").join("")
}

pub fn timeout_arguments(range: Range, current: Time) -> Text {
  "--min-timeout {range.shortest} --max-timeout {range.longest} --current {current}"
}

// These come from the help, so that an option that's added later is tested too.
pub fn time_options() -> List<Text> {
  rows = sleepfit("--help").stdout.lines().map(line => line.words().map(word => "{word}"))
  found = rows.filter(row => row.get(1) == "TIME").map(row => row[0])
  expect found.size >= 5
  found
}

pub fn refusal(message: Str) -> CommandResult {
  CommandResult { exit_code: 2, stderr: "sleepfit: {message}\n" }
}

pub fn one_gap_warning(gap: Gap, share: Str) -> Text {
  "Warning: one gap, {gap}, is {share} of the recorded time. Check that it's real."
}

pub fn missed_pauses_warning(timeout: Str) -> Text {
  "Warning: no gap is as long as {timeout}. Check that the recording missed no pauses."
}

fn report_after(run: CommandResult, marker: Str) -> Text {
  rest = run.stdout.cut_text(marker).1 else panic("the report lacks that part")
  "{rest}"
}

// What follows the fit of one recording.
pub fn priced_part(run: CommandResult) -> Text { report_after(run, "per gap, in uJ\n") }

// What follows the fits of a fleet's recordings.
pub fn fleet_part(run: CommandResult) -> Text { report_after(run, "for each device\n") }

// The lines after those that price the chosen and the current timeout.
pub fn ending(run: CommandResult) -> List<Text> {
  report_after(run, "\nCurrent: ").lines()[1..].map(line => "{line}")
}

// The lines from the first warning after the advice, to the end of the report.
pub fn final_warnings(run: CommandResult) -> List<Text> {
  lines = ending(run)
  copy lines[(lines.find_where(line => line.starts_with("Warning")) else lines.size)..]
}

pub fn own_timeouts(run: CommandResult) -> List<Text> {
  rows = run.stdout.lines().filter(line => line.starts_with(" ") and line.ends_with(".txt"))
  rows.map(row => "{row.words().list()[4]}")
}

pub fn chosen_among(candidates: [Time], run: CommandResult) -> Time {
  candidates.first_where(timeout => {
    run.stdout.contains("\nChosen:  {units.exact_time(timeout)} ")
  }) else panic("none of those candidates is chosen")
}
