// Shows the settings that were found for each allowance, and how they did on a check trace.
import ./judge
import ./ranking { qualifies }
import ./score_table { Column, best_mark, remark, score_columns, summary }
import ./trace { Trace }
import ./tuner { Round }

pub fn render(trace: Trace, rounds: [Round]) -> Text {
  has_crash = trace.crashes() > 0
  body = format_rounds(trace, rounds, round => verdicts(round, has_crash))
  ending = if has_crash { "" } else { "\n{score_table.nothing_crashed}\n" }
  "{summary(trace)}\n\n{body}{ending}"
}

pub fn render_check(trace: Trace, rounds: [Round]) -> Text {
  body = format_rounds(trace, rounds, round => {
    round.scores.map(score => Text(remark(score, round.allowance) else "held"))
  })

  "Checked on {summary(trace)}\n\n{body}"
}

fn verdicts(round: Round, has_crash: Bool) -> List<Text> {
  // A row that's marked best qualifies, and no other such one is quicker.
  claim result.size == round.scores.size
  claim every at, score in round.scores {
    if result[at] == "<- best" {
      qualifies(score, round.allowance) and every i, other in round.scores {
        if qualifies(other, round.allowance) {
          (score.total_delay, score.false_alarms, at) <= (other.total_delay, other.false_alarms, i)
        }
      }
    }
  }

  claim result.has("<- best")
    == (has_crash and round.scores.any(score => qualifies(score, round.allowance)))

  best = if has_crash { ranking.best(round.scores, round.allowance) } else { none }
  List.filled_by(round.scores.size, at => {
    Text(if best == at { best_mark } else { remark(round.scores[at], round.allowance) else "" })
  })
}

// `verdicts_of` gives the last cell of each of a round's rows.
fn format_rounds(trace: Trace, rounds: [Round], verdicts_of: fn(Round) -> List<Text>) -> Text {
  healthy_ticks = judge.healthy_ticks(trace)
  var rows = List<List<Text>>()
  for round in rounds {
    for at, verdict in verdicts_of(round) {
      cells = score_table.cells(round.scores[at], healthy_ticks)
      rows.push(["{round.allowance}"] + cells + [verdict])
    }
  }

  score_table.format([Column { lower: "allow" }] + score_columns, rows)
}
