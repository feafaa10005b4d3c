// Words the results.
import unicode { Align }
import ./choice { Choice, Range }
import ./energy { Cost }
import ./fitting
import ./hindsight { Objection }
import ./mixture { Mixture }
import ./recording { Recording }
import ./units

fn indented_table(rows: [List<Text>], alignments: [Align]) -> Text {
  unicode.format_table(rows, alignments).lines().map(line => "  {line.trim_end()}\n").join("")
}

fn counted(count: Int, one: Str, many: Str) -> Text {
  "{count.with_commas()} {if count == 1 { one } else { many }}"
}

fn summary(recording: Recording) -> Text {
  gaps = counted(recording.histogram.total, "gap", "gaps")
  buckets = counted(recording.histogram.occupied().size, "bucket", "buckets")
  skipped = counted(recording.skipped, "line", "lines")
  "Read {gaps} into {buckets}{if recording.skipped > 0 { ", and skipped {skipped}" } else { "" }}.\n"
}

fn components(mixture: Mixture) -> Text {
  var rows: List<List<Text>> = [["weight", "mean gap", "rate (1/s)"]]
  for part in mixture.components() {
    rows.push([
      units.number(part.weight),
      units.estimated_time(part.mean),
      units.number(1e6 / part.mean),
    ])
  }

  "Fitted components\n{indented_table(rows, [Align.right; 3])}"
}

// No mixture of exponentials has a peak, so it can't describe a device that's woken on a schedule.
// The costs would look just as exact, so the report has to say so.
fn fit_quality(mixture: Mixture, recording: Recording) -> Text {
  misfit = fitting.misfit(mixture, recording.histogram.occupied())
  text = "The fit's largest error in the chance of sleeping is {units.percent(misfit)}.\n"
  if not fitting.is_poor(misfit, recording.histogram.total) { return text }
  "{text}Warning: that's a poor fit, so the costs may mislead. Are the gaps periodic?\n"
}

fn marker(choice: Choice, cost: Cost) -> Str {
  match (cost.timeout == choice.best.timeout, cost.timeout == choice.current.timeout) {
    (true, true) => "<- chosen, current"
    (true, false) => "<- chosen"
    (false, true) => "<- current"
    (false, false) => ""
  }
}

fn curve(choice: Choice) -> Text {
  var rows: List<List<Text>> = [
    ["timeout", "sleeps", "idle", "sleep", "transition", "latency", "total", ""],
  ]

  for cost in choice.curve {
    rows.push([
      units.exact_time(cost.timeout),
      units.percent(cost.sleep_chance),
      units.number(cost.idle),
      units.number(cost.sleep),
      units.number(cost.transition),
      units.number(cost.latency),
      units.number(cost.total),
      marker(choice, cost),
    ])
  }

  alignments = List.filled(7, Align.right) + [Align.left]
  "Expected cost per gap, in uJ\n{indented_table(rows, alignments)}"
}

fn describe(cost: Cost) -> Text {
  timeout = units.exact_time(cost.timeout)
  total = units.number(cost.total)
  "{timeout} costs {total} uJ per gap, and sleeps in {units.percent(cost.sleep_chance)} of gaps."
}

fn verdict(choice: Choice) -> Text {
  if choice.best.timeout == choice.current.timeout { return "Keep the current timeout." }

  change = "Changing to {units.exact_time(choice.best.timeout)}"
  saving = choice.current.total - choice.best.total
  if saving == 0.0 { return "{change} makes no difference to the cost." }

  amount = "{units.number(saving.abs())} uJ per gap"
  if saving < 0.0 {
    return "{change} adds {amount}. No allowed candidate is as cheap as the current timeout."
  }

  "{change} saves {amount} ({units.percent(saving / choice.current.total)})."
}

fn comparison(choice: Choice, range: Range) -> Text {
  var text = "Chosen:  {describe(choice.best)}\nCurrent: {describe(choice.current)}\n"
  if not range.allows(choice.current.timeout) {
    text += "The current timeout is outside the allowed range.\n"
  }

  "{text}{verdict(choice)}\n"
}

fn warning(objection: Objection) -> Text {
  rival = units.exact_time(objection.rival.timeout)
  saving = units.percent(objection.saving)
  cost = units.number(objection.rival.mean)
  chosen = units.number(objection.chosen.mean)
  current = units.number(objection.current.mean)
  """
    Warning: on the recorded gaps themselves, {rival} costs {saving} less than the chosen timeout.
    There {rival} costs {cost} uJ per gap, the chosen {chosen}, and the current {current}.

    """
}

pub fn whole(
  recording: Recording,
  mixture: Mixture,
  choice: Choice,
  range: Range,
  objection: Objection?,
) -> Text {
  [
    summary(recording),
    components(mixture) + fit_quality(mixture, recording),
    curve(choice),
    comparison(choice, range) + (objection.map(warning) else ""),
  ].join("\n")
}
