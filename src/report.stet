// Words the results.
import printf
import unicode { Align }
import ./buckets { Gap }
import ./choice { Choice, Range }
import ./doubt
import ./energy { Cost }
import ./fitting
import ./fleet { FleetAdvice, Member, Stake }
import ./rivals { CheaperRival }
import ./mixture { Mixture }
import ./recording { Recording }
import ./units

// One recording is priced for each gap, and a fleet for each second. The chance of sleeping is a
// share of one recording's gaps, so a fleet shows it for each recording and not beside its costs.
table Basis  | unit: Str       | curve_title: Str               | shows_sleeps: Bool {
  per_gap    | "uJ per gap"    | "Expected cost per gap, in uJ" | true
  per_second | "uJ per second" | "Expected cost for the fleet, in uJ per second for each device" | false
}

fn indented_table(rows: [List<Text>], alignments: [Align]) -> Text {
  unicode.format_table(rows, alignments).lines().map(line => "  {line.trim_end()}\n").join("")
}

// Every column is aligned right but the last.
fn figures_and_label(rows: [List<Text>]) -> Text {
  indented_table(rows, List.filled(rows[0].size - 1, Align.right) + [Align.left])
}

fn counted(count: Int, one: Str, many: Str) -> Text {
  "{count.with_commas()} {if count == 1 { one } else { many }}"
}

fn summary(recording: Recording) -> Text {
  gaps = counted(recording.histogram.total, "gap", "gaps")
  buckets = counted(recording.histogram.occupied().size, "bucket", "buckets")
  skipped = counted(recording.skipped, "line", "lines")
  "Read {gaps} into {buckets}{if recording.skipped > 0 { ", and skipped {skipped}" } else { "" }}.\n"
}

fn components(mixture: Mixture) -> Text {
  var rows: List<List<Text>> = [["weight", "mean gap", "rate (1/s)"]]
  for part in mixture.components() {
    rows.push([
      units.number(part.weight),
      units.estimated_time(part.mean),
      units.number(1e6 / part.mean),
    ])
  }

  "Fitted components\n{indented_table(rows, [Align.right; 3])}"
}

// No mixture of exponentials has a peak, so it can't describe a device that's woken on a schedule.
// The costs would look just as exact, so the report has to say so.
fn fit_quality(mixture: Mixture, recording: Recording) -> Text {
  misfit = fitting.misfit(mixture, recording.histogram.occupied())
  text = "The fit's largest error in the chance of sleeping is {units.percent(misfit)}.\n"
  if not fitting.is_poor(misfit, recording.histogram.total) { return text }
  "{text}Warning: that's a poor fit, so the costs may mislead. Are the gaps periodic?\n"
}

fn recording_and_fit(recording: Recording, mixture: Mixture) -> Text {
  "{summary(recording)}\n{components(mixture)}{fit_quality(mixture, recording)}"
}

fn marker(choice: Choice, cost: Cost) -> Str {
  match (cost.timeout == choice.best.timeout, cost.timeout == choice.current.timeout) {
    (true, true) => "<- chosen, current"
    (true, false) => "<- chosen"
    (false, true) => "<- current"
    (false, false) => ""
  }
}

fn curve(choice: Choice, basis: Basis) -> Text {
  var heading: List<Text> = ["timeout"]
  if basis.shows_sleeps { heading.push("sleeps") }
  heading.extend(["idle", "sleep", "transition", "latency", "total", ""])

  var rows: List<List<Text>> = [heading]
  for cost in choice.curve {
    var row = List<Text>()
    row.reserve(heading.size)
    row.push(units.exact_time(cost.timeout))
    if basis.shows_sleeps { row.push(units.percent(cost.sleep_chance)) }
    for energy in [cost.idle, cost.sleep, cost.transition, cost.latency, cost.total] {
      row.push(units.number(energy))
    }

    row.push(marker(choice, cost))
    rows.push(row)
  }

  "{basis.curve_title}\n{figures_and_label(rows)}"
}

fn stakes(members: [Member], found: [Stake]) -> Text {
  var rows: List<List<Text>> = [
    ["devices", "sleeps", "chosen", "current", "own timeout", "own cost", "recording"],
  ]

  for index, stake in found {
    rows.push([
      members[index].devices.with_commas(),
      units.percent(stake.chosen.sleep_chance),
      units.number(stake.chosen.total),
      units.number(stake.current.total),
      units.exact_time(stake.own.timeout),
      units.number(stake.own.total),
      // `format_table` replaces a cell's control characters itself. `shown_name` isn't quite the
      // same, since it also replaces the invisible direction marks that a table leaves out.
      members[index].name,
    ])
  }

  "Expected cost for each recording, in uJ per second\n{figures_and_label(rows)}"
}

fn describe(cost: Cost, basis: Basis) -> Text {
  text = "{units.exact_time(cost.timeout)} costs {units.number(cost.total)} {basis.unit}"
  if not basis.shows_sleeps { return "{text}." }
  "{text}, and sleeps in {units.percent(cost.sleep_chance)} of gaps."
}

fn verdict(choice: Choice, basis: Basis) -> Text {
  if choice.best.timeout == choice.current.timeout { return "Keep the current timeout." }

  change = "Changing to {units.exact_time(choice.best.timeout)}"
  saving = choice.current.total - choice.best.total
  if saving == 0.0 { return "{change} makes no difference to the cost." }

  amount = "{units.number(saving.abs())} {basis.unit}"
  if saving < 0.0 {
    return "{change} adds {amount}. No allowed candidate is as cheap as the current timeout."
  }

  "{change} saves {amount} ({units.percent(saving / choice.current.total)})."
}

fn comparison(choice: Choice, range: Range, basis: Basis) -> Text {
  var text = "Chosen:  {describe(choice.best, basis)}\nCurrent: {describe(choice.current, basis)}\n"
  if not range.allows(choice.current.timeout) {
    text += "The current timeout is outside the allowed range.\n"
  }

  "{text}{verdict(choice, basis)}\n"
}

fn rival_warning(rival: CheaperRival, basis: Basis) -> Text {
  timeout = units.exact_time(rival.timeout)
  saving = units.percent(rival.saving)
  cost = units.number(rival.mean)
  chosen = units.number(rival.chosen_mean)
  current = units.number(rival.current_mean)
  """
    Warning: on the recorded gaps themselves, {timeout} costs {saving} less than the chosen timeout.
    There {timeout} costs {cost} {basis.unit}, the chosen {chosen}, and the current {current}.

    """
}

fn closing(choice: Choice, range: Range, rival: CheaperRival?, basis: Basis) -> Text {
  comparison(choice, range, basis) + (rival.map(found => rival_warning(found, basis)) else "")
}

spec fn is_doubtful(gaps: [Gap], choice: Choice) -> Bool {
  (any gap in gaps { 2 * gap > gaps.sum() })
    or (choice.best.timeout > choice.current.timeout
      and every gap in gaps { gap < choice.best.timeout.micros() })
}

// `label` says which of a fleet's recordings they're about.
fn doubts(recording: Recording, choice: Choice, label: Str) -> Text {
  // Both checks are of this recording, and the text is empty only if both pass.
  claim result.is_empty() == not is_doubtful(recording.histogram.gaps, choice)

  var text = ""
  if doubt.dominant_gap(recording.tally) is some(gap) {
    share = units.share(gap, recording.tally.micros())
    text += "Warning: {label}one gap, {gap}, is {share} of the recorded time."
      + " Check that it's real.\n"
  }

  if doubt.may_have_missed_pauses(recording.tally, choice.best.timeout, choice.current.timeout) {
    text += "Warning: {label}no gap is as long as {units.exact_time(choice.best.timeout)}."
      + " Check that the recording missed no pauses.\n"
  }

  text
}

// A name for use outside a table, where a control character could break the line.
fn shown_name(member: Member) -> Text { printf.replace_control_chars(member.name) }

pub fn for_one(
  recording: Recording,
  mixture: Mixture,
  choice: Choice,
  range: Range,
  rival: CheaperRival?,
) -> Text {
  [
    recording_and_fit(recording, mixture),
    curve(choice, :per_gap),
    closing(choice, range, rival, :per_gap) + doubts(recording, choice, ""),
  ].join("\n")
}

pub fn for_fleet(
  members: [Member],
  advice: FleetAdvice,
  range: Range,
  rival: CheaperRival?,
) -> Text {
  require advice.models.size == members.size, advice.stakes.size == members.size

  var sections = List<Text>()
  for index, member in members {
    fit = recording_and_fit(member.recording, advice.models[index].mixture)
    sections.push("Recording {shown_name(member)}\n{fit}")
  }

  sections.push(curve(advice.choice, :per_second))
  sections.push(stakes(members, advice.stakes))
  sections.push(closing(advice.choice, range, rival, :per_second))
  warnings =
    members.map(member => doubts(member.recording, advice.choice, "{shown_name(member)}: "))
  sections.join("\n") + warnings.join("")
}
