// Shows several settings' scores side by side, and names the best.
import ./judge { Score }
import ./ranking { Allowance, has_best, is_best }
import ./score_table { Column, format_mean_delay, score_columns, summary }
import ./trace { Trace }

const bar_width = 10

pub fn render(trace: Trace, scores: [Score], allowance: Allowance) -> Text {
  // The best setting is recommended whenever there is one, and no other ever is.
  claim if succeeds {
    (recommendation called) == has_best(trace, scores, allowance)
  }

  claim before recommendation(chosen) {
    any at, score in scores { identical(score, chosen) and is_best(at, scores, allowance) }
  }

  healthy_ticks = judge.healthy_ticks(trace)
  chart = Chart.new(scores)

  var rows = List<List<Text>>()
  for at, verdict in score_table.verdicts(trace, scores, allowance) {
    rows.push(score_table.cells(scores[at], healthy_ticks) + [chart.bars(scores[at]), verdict])
  }

  body = score_table.format(score_columns + [chart_column], rows)
  outcome = if ranking.best(trace, scores, allowance) is some(at) {
    recommendation(scores[at])
  } else {
    score_table.why_unranked(trace) else why_none_qualifies(scores, allowance)
  }

  "{summary(trace)}\n\n{body}\nAllowance: {count_false_alarms(allowance)}.\n{outcome}\n"
}

fn count_false_alarms(count: Int) -> Text { count.with_noun("false alarm", "false alarms") }

fn recommendation(score: Score) -> Text {
  delay = format_mean_delay(score) else panic("the best setting detects every crash")
  "Best tested: {score.setting}, with {count_false_alarms(score.false_alarms)}"
    + " and a mean delay of {delay} ticks."
}

fn why_none_qualifies(scores: [Score], allowance: Allowance) -> Text {
  reason = if scores.all(score => score.false_alarms > allowance) {
    "each one is over the allowance. Try higher thresholds, or a larger --allow"
  } else {
    "each one within the allowance missed a crash. Try a longer trace"
  }

  "No setting is best: {reason}."
}

const chart_column = Column { lower: "jumpy".pad_start(bar_width) + "|slow", align: :left }

// False alarms grow to the left, on a log scale since they span thousands, and delay to the right.
type Chart { most_false_alarms: F64, longest_delay: F64 }

fn Chart.new(scores: [Score]) -> Chart {
  var chart = Chart { most_false_alarms: 0.0, longest_delay: 0.0 }
  for score in scores {
    chart.most_false_alarms = max(chart.most_false_alarms, F64(score.false_alarms))
    if mean_delay(score) is some(delay) { chart.longest_delay = max(chart.longest_delay, delay) }
  }

  chart
}

fn Chart.bars(self, score: Score) -> Text {
  jumpy = bar("!", F64(score.false_alarms).log1p(), @most_false_alarms.log1p())
  slow = if mean_delay(score) is some(delay) { bar("#", delay, @longest_delay) } else { "" }
  "{jumpy.pad_start(bar_width)}|{slow}"
}

fn mean_delay(score: Score) -> F64? {
  if score.detected > 0 { F64(score.total_delay) / F64(score.detected) } else { none }
}

// Rounding up leaves a bar empty only for zero.
fn bar(mark: Str, value: F64, largest: F64) -> Text {
  if value == 0.0 { return "" }
  mark.repeat((value / largest * F64(bar_width)).ceil().to_int_clamped(1, bar_width))
}
