// The tests in end_to_end/ run the real main, by topic. Those here take the largest values through
// the same steps as it does.
import server/scenarios
import ./buckets { Gap }
import ./choice { Refusal, TimeStep }
import ./energy { Time }
import ./fleet { Devices }
import ./recording { Recording }
import ./samples { member_of }

// Runs a scene on a simulated machine that has the command, and a small recording named gaps.
pub fn with_tool(scene: fn()) {
  scenarios.run(main, autostart: false, files: [("gaps", "100\n2000\n")], scene)
}

// The command line takes no infinite amounts.
type FiniteAmount = F64 where it >= 0.0 and it.is_finite()

fn options_from(amounts: [FiniteAmount; 4], times: [Time; 4], step: TimeStep?) -> Options {
  Options {
    files: [],
    devices: [],
    idle_power: amounts[0],
    sleep_power: amounts[1],
    transition_energy: amounts[2],
    latency_price: amounts[3],
    wake_latency: times[0],
    min_timeout: min(times[1], times[2]),
    max_timeout: max(times[1], times[2]),
    current: times[3],
    candidates: [],
    step,
  }
}

fn has_no_multiple(options: Options) -> Bool {
  options.step is some(step) and options.max_timeout.round_down(step) < options.min_timeout
}

// `run` returns the chosen timeout and the report. No cost may overflow unless one of the amounts
// is above `safe_amount`.
fn expect_report_or_refusal(
  options: Options,
  safe_amount: F64,
  run: fn() -> (Time, Text) fails Refusal,
) {
  amounts = [
    options.idle_power,
    options.sleep_power,
    options.transition_energy,
    options.latency_price,
  ]
  (chosen, text) = run() catch e {
    expect e == if has_no_multiple(options) { Refusal.none_allowed } else { Refusal.overflow }
    expect has_no_multiple(options) or amounts.any(amount => amount > safe_amount)
    return
  }

  expect text.contains("\nChosen:  {units.exact_time(chosen)} ")
  expect not text.contains("NaN") and not text.contains("Infinity")
}

test "any device and recording get a report, unless the costs overflow or no multiple is allowed" (
  amounts: [FiniteAmount; 4],
  times: [Time; 4],
  step: TimeStep,
  first: Gap,
  rest: List<Gap>,
) {
  options = options_from(amounts, times, each(none, some(step)))
  var recording = Recording(options.timeouts_to_tally())
  for gap in rest + [first] { _ = recording.add_line("{gap}") }
  expect_report_or_refusal(options, 1e290, () => {
    advice = advise(options, recording)
    chosen = advice.choice.best.timeout
    rival = check_rivals(options, recording, chosen)
    (chosen, report.for_one(recording, advice.mixture, advice.choice, options.range(), rival))
  })
}

type PositiveGap = Int where it > 0
type AnyFleet = List<(Devices, PositiveGap, List<Gap>)> where 2 <= it.size <= 3

test "any device and fleet get a report, unless the costs overflow or no multiple is allowed" (
  amounts: [FiniteAmount; 4],
  times: [Time; 4],
  step: TimeStep,
  recordings: AnyFleet,
) {
  options = options_from(amounts, times, each(none, some(step)))
  members = recordings.map(((devices, first, rest)) => {
    member_of(devices, options.timeouts_to_tally(), rest + [Gap(first)])
  })

  expect_report_or_refusal(options, 1e280, () => {
    advice = advise_fleet(options, members)
    chosen = advice.choice.best.timeout
    rival = check_fleet_rivals(options, members, chosen)
    (chosen, report.for_fleet(members, advice, options.range(), rival))
  })
}
