import ./choice { Menu, choose }
import ./energy { Device }
import ./fleet
import ./samples { default_menu, member_of, mixture_of, sensor }

// The cells of each row of the table that has this title, without its heading.
fn rows_under(title: Str, report: Str) -> List<List<Text>> {
  var rows = List<List<Text>>()
  for line in (report.cut_text("{title}\n").1 else panic("the table is missing")).lines()[1..] {
    if not line.starts_with("  ") { break }
    rows.push(line.words().map(word => "{word}"))
  }

  rows
}

fn one_gap() -> Recording {
  var recording = Recording([])
  _ = recording.add_line("5")
  recording
}

test "all six components are listed, each with its own rate" {
  mixture =
    mixture_of([(0.3, 4e3), (0.05, 8e7), (0.25, 20.0), (0.2, 5e5), (0.08, 500.0), (0.12, 2.5e6)])
  range = Range { shortest: 1ms, longest: 2ms }
  choice = choose(sensor, mixture, Menu { range, candidates: [1ms], current: 2ms })
  report = for_one(one_gap(), mixture, choice, range, none)
  expect rows_under("Fitted components", report).map(row => row.join(" ")) == [
    "0.2500 20.00us 50000",
    "0.08000 500.0us 2000",
    "0.3000 4.000ms 250.0",
    "0.2000 500.0ms 2.000",
    "0.1200 2.500s 0.4000",
    "0.05000 80.00s 0.01250",
  ]
}

// The times are in microseconds.
test "the report prints the choice that was made, and every cost on the curve" (
  times: [u32; 3],
  latency: u16,
  transition_energy: u16,
) {
  [one_end, other_end, current] = times.map(time => Int(time) * 1us) else panic("there are three")
  range = Range { shortest: min(one_end, other_end), longest: max(one_end, other_end) }
  device = Device {
    ..sensor,
    wake_latency: Int(latency) * 1us,
    transition_energy: F64(transition_energy),
  }

  mixture = mixture_of([(0.9, 4500.0), (0.1, 250_000.0)])
  choice = choose(device, mixture, default_menu(range, current))
  report = for_one(one_gap(), mixture, choice, range, none)

  rows = rows_under("Expected cost per gap, in uJ", report)
  expect rows.size == choice.curve.size
  for index, cost in choice.curve {
    energies = [cost.idle, cost.sleep, cost.transition, cost.latency, cost.total]
    expect rows[index][..2] == [units.exact_time(cost.timeout), units.percent(cost.sleep_chance)]
    expect rows[index][2..7] == energies.map(units.number)

    marks = rows[index][7..].join(" ")
    expect marks.contains("chosen") == (cost.timeout == choice.best.timeout)
    expect marks.contains("current") == (cost.timeout == current)
  }

  for (label, cost) in [("Chosen: ", choice.best), ("Current:", choice.current)] {
    expect report.contains(
      "\n{label} {units.exact_time(cost.timeout)} costs {units.number(cost.total)} uJ"
    )
  }

  expect report.contains("outside the allowed range") == not range.allows(current)
  expect report.contains(" saves ") == (choice.best.total < choice.current.total)
  expect report.contains(" adds ") == (choice.best.total > choice.current.total)
  expect report.contains("Changing to {units.exact_time(choice.best.timeout)} ")
    == (choice.best.timeout != current)
}

const wide = Range { shortest: 0s, longest: 1s }

fn advice_for(members: [Member]) -> FleetAdvice {
  models = members.map(member => member.model())
  fleet.advise(sensor, models, Menu { range: wide, candidates: [1ms, 10ms, 100ms], current: 5ms })
}

test "a fleet's tables have each cost on the curve, and a row for each recording" {
  members = [
    Member { ..member_of(3000, [], [4000, 10_000, 26_000]), name: "busy" },
    Member { ..member_of(1, [], [2_000_000]), name: "quiet" },
  ]

  advice = advice_for(members)
  report = for_fleet(members, advice, wide, none)
  rows = rows_under("Expected cost for the fleet, in uJ per second for each device", report)
  expect rows.map(row => row[0]) == ["1ms", "10ms", "100ms"]
  for index, cost in advice.choice.curve {
    energies = [cost.idle, cost.sleep, cost.transition, cost.latency, cost.total]
    expect rows[index][1..6] == energies.map(units.number)
  }

  recordings = rows_under("Expected cost for each recording, in uJ per second", report)
  expect recordings.map(row => "{row[0]} {row[4]} {row[6]}") == ["3,000 100ms busy", "1 1ms quiet"]
  for index, stake in advice.stakes {
    row = recordings[index]
    expect row[1] == units.percent(stake.chosen.sleep_chance)
    expect row[2..4] == [stake.chosen.total, stake.current.total].map(units.number)
    expect row[5] == units.number(stake.own.total)
  }

  expect report.contains("\nChosen:  100ms costs ") and not report.contains("per gap")
}

test "a name can't add a line to the report" {
  member = Member { ..member_of(1, [], [20]), name: "a\nKeep the current timeout." }
  report = for_fleet([member, member], advice_for([member, member]), wide, none)
  expect report.starts_with("Recording a\u{fffd}Keep the current timeout.\n")
  expect report.contains("\nWarning: a\u{fffd}Keep the current timeout.: one gap, 20, is 100.00% ")
  expect not report.contains("\nKeep")
}

test "a direction mark in a name is replaced in its heading, and left out of its row" {
  member = Member { ..member_of(1, [], [20]), name: "a\u{200e}b" }
  report = for_fleet([member, member], advice_for([member, member]), wide, none)
  expect report.starts_with("Recording a\u{fffd}b\n")
  expect rows_under("Expected cost for each recording, in uJ per second", report)[0][6] == "ab"
}
