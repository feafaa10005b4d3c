// Words the results.
import unicode
import ./mixture { Mixture }
import ./recording { Recording }
import ./units

// Lines up the columns on the right, and indents them.
fn indented_table(rows: [List<Text>]) -> Text {
  alignments = List.filled(rows[0].size, unicode.Align.right)
  unicode.format_table(rows, alignments).lines().map(line => "  {line.trim_end()}\n").join("")
}

fn counted(count: Int, one: Str, many: Str) -> Text {
  "{count.with_commas()} {if count == 1 { one } else { many }}"
}

pub fn summary(recording: Recording) -> Text {
  gaps = counted(recording.histogram.total, "gap", "gaps")
  buckets = counted(recording.histogram.occupied().size, "bucket", "buckets")
  skipped = counted(recording.skipped, "line", "lines")
  "Read {gaps} into {buckets}{if recording.skipped > 0 { ", and skipped {skipped}" } else { "" }}.\n"
}

pub fn components(mixture: Mixture) -> Text {
  var rows: List<List<Text>> = [["weight", "mean gap", "rate (1/s)"]]
  for part in mixture.components() {
    rows.push([
      units.number(part.weight),
      units.estimated_time(part.mean),
      units.number(1e6 / part.mean),
    ])
  }

  "Fitted components\n{indented_table(rows)}"
}
