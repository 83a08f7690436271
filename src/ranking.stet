// Chooses which settings to test, and the best of them.
import ./detector { Setting, default_window }
import ./judge { Score }
import ./trace { Period, Trace }

// How many false alarms may be raised over the whole trace.
pub type Allowance = Int where it >= 0, "can't be negative"

// Each kind runs from jumpy to patient. The last normal threshold is past where erfc underflows.
pub fn default_settings(interval: Period) -> List<Setting> {
  var settings = List<Setting>()
  for intervals in [1.25, 1.5, 2.0, 2.5, 3.0, 4.0, 6.0] {
    settings.push(Setting { model: :fixed, threshold: intervals * F64(interval) })
  }

  for threshold in [0.5, 0.75, 1.0, 1.5, 2.0, 3.0] {
    settings.push(Setting { model: :exponential(default_window), threshold })
  }

  for threshold in [1.0, 2.0, 4.0, 8.0, 16.0, 50.0, 150.0, 400.0] {
    settings.push(Setting { model: :normal(default_window), threshold })
  }

  settings
}

pub type Objection = too_many_false_alarms | missed_a_crash

pub fn objection(score: Score, allowance: Allowance) -> Objection? {
  if score.false_alarms > allowance { return :too_many_false_alarms }
  if score.missed > 0 { return :missed_a_crash }
  none
}

// Settings are ranked by their delays, and there are none without a crash.
pub fn can_rank(trace: Trace) -> Bool { trace.crashes() > 0 }

// Returns the position of the best of these scores, which were all made on this trace.
pub fn best(trace: Trace, scores: [Score], allowance: Allowance) -> Int? {
  claim (result is not none) == has_best(trace, scores, allowance)
  claim if result is some(at) { is_best(at, scores, allowance) }

  if not can_rank(trace) { return none }

  var leader: Int? = none
  for at, score in scores {
    if objection(score, allowance) is not none { continue }
    if leader is some(ahead) and cost(scores[ahead]) <= cost(score) { continue }
    leader = at
  }

  leader
}

// Scores that qualify have all detected the same crashes, so their totals rank them as their means
// would.
fn cost(score: Score) -> (i128, Int) { (score.total_delay, score.false_alarms) }

pub spec fn qualifies(score: Score, allowance: Int) -> Bool {
  score.false_alarms <= allowance and score.missed <= 0
}

// One is best whenever there's a crash to compare them by, and one qualifies.
pub spec fn has_best(trace: Trace, scores: [Score], allowance: Int) -> Bool {
  trace.machines.any(machine => machine.crash is not none)
    and scores.any(score => qualifies(score, allowance))
}

// The score at this position qualifies, and no other such one is quicker. A tie goes to fewer false
// alarms, and then to the earlier setting.
pub spec fn is_best(at: Int, scores: [Score], allowance: Int) -> Bool {
  chosen = scores.get(at) else return false
  qualifies(chosen, allowance) and every i, other in scores {
    if qualifies(other, allowance) {
      (chosen.total_delay, chosen.false_alarms, at) <= (other.total_delay, other.false_alarms, i)
    }
  }
}
