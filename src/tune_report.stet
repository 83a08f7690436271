// Shows the settings that were found for each allowance, and how they did on a check trace.
import ./judge
import ./score_table { Column, remark, score_columns, summary, verdicts }
import ./trace { Trace }
import ./tuner { Round }

pub fn render(trace: Trace, rounds: [Round]) -> Text {
  body = format_rounds(trace, rounds, round => verdicts(trace, round.scores, round.allowance))
  ending = if score_table.why_unranked(trace) is some(reason) { "\n{reason}\n" } else { "" }
  "{summary(trace)}\n\n{body}{ending}"
}

pub fn render_check(trace: Trace, rounds: [Round]) -> Text {
  body = format_rounds(trace, rounds, round => {
    round.scores.map(score => Text(remark(score, round.allowance) else "held"))
  })

  "Checked on {summary(trace)}\n\n{body}"
}

// `verdicts_of` gives the last cell of each of a round's rows.
fn format_rounds(trace: Trace, rounds: [Round], verdicts_of: fn(Round) -> List<Text>) -> Text {
  healthy_ticks = judge.healthy_ticks(trace)
  var rows = List<List<Text>>()
  for round in rounds {
    for at, verdict in verdicts_of(round) {
      cells = score_table.cells(round.scores[at], healthy_ticks)
      rows.push(["{round.allowance}"] + cells + [verdict])
    }
  }

  score_table.format([Column { lower: "allow" }] + score_columns, rows)
}
