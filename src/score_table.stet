// The table of scores that `compare` and `tune` both print, and the words around it.
import unicode { Align }
import ./judge { Score }
import ./ranking { Allowance, has_best, is_best }
import ./trace { Trace }

pub fn summary(trace: Trace) -> Text {
  machines = trace.machines.size.with_noun("machine", "machines")
  beats = trace.machines.sum(machine => machine.beats.size).with_noun("heartbeat", "heartbeats")
  crashes = trace.crashes().with_noun("crash", "crashes")
  "{machines}, {beats} and {crashes}, up to tick {trace.end}."
}

// A column's heading takes two lines.
pub data Column { upper: Text = "", lower: Text, align: Align = :right }

pub const score_columns: List<Column> = [
  Column { lower: "setting", align: :left },
  Column { upper: "false", lower: "alarms" },
  Column { upper: "time", lower: "accused" },
  Column { upper: "missed", lower: "crashes" },
  Column { upper: "mean", lower: "delay" },
  Column { upper: "worst", lower: "delay" },
]

// A row may end with one more cell, for its verdict, which has no heading.
pub fn format(columns: [Column], take rows: List<List<Text>>) -> Text {
  rows.insert(0, columns.map(column => column.upper))
  rows.insert(1, columns.map(column => column.lower))
  unicode.format_table(rows, columns.map(column => column.align))
}

// Returns a score's cell for each of `score_columns`.
pub fn cells(score: Score, healthy_ticks: i128) -> List<Text> {
  [
    "{score.setting}",
    "{score.false_alarms}",
    percentage(score.wrong_ticks, healthy_ticks),
    "{score.missed}",
    format_mean_delay(score) else "-",
    if score.detected > 0 { "{score.worst_delay}" } else { "-" },
  ]
}

pub fn format_mean_delay(score: Score) -> Text? {
  if score.detected > 0 { format_ratio(score.total_delay, score.detected, 1) } else { none }
}

// A mistake, however brief, never shows as zero.
fn percentage(part: i128, whole: i128) -> Text {
  if part == 0 { return "0%" }
  if 10_000 * part < whole { "<0.01%" } else { "{format_ratio(100 * part, whole, 2)}%" }
}

// This divides in integers, since a float has no room for the tenths of a very long delay.
fn format_ratio(numerator: i128, denominator: i128, places: Size) -> Text {
  require numerator >= 0, denominator >= 1

  scale = Int(10).pow(places)
  units = Int((numerator * scale).div_round(denominator, :half_up) else never)
  "{units / scale}.{(units % scale).zero_pad(places)}"
}

// Returns the last cell of each score's row: the mark of the best, any remark, or else nothing.
pub fn verdicts(trace: Trace, scores: [Score], allowance: Allowance) -> List<Text> {
  claim result.size == scores.size
  claim result.has("<- best") == has_best(trace, scores, allowance)
  claim every at, verdict in result {
    if verdict == "<- best" { is_best(at, scores, allowance) }
  }

  best = ranking.best(trace, scores, allowance)
  List.filled_by(scores.size, at => {
    Text(if best == at { "<- best" } else { remark(scores[at], allowance) else "" })
  })
}

// Returns none if the score qualifies.
pub fn remark(score: Score, allowance: Allowance) -> Str? {
  match try ranking.objection(score, allowance) {
    :too_many_false_alarms => "over allowance"
    :missed_a_crash => "missed a crash"
  }
}

// Returns none if this trace can rank settings.
pub fn why_unranked(trace: Trace) -> Text? {
  if ranking.can_rank(trace) { return none }
  "No setting is best: no machine crashed, so there are no delays to compare."
}
