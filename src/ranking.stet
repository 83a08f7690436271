// Chooses which settings to test, and the best of them.
import ./detector { Setting, default_window }
import ./judge { Score }
import ./trace { Period }

// How many false alarms may be raised over the whole trace.
pub type Allowance = Int where it >= 0, "can't be negative"

// Each kind runs from jumpy to patient. The last normal threshold is past where erfc underflows.
pub fn default_settings(interval: Period) -> List<Setting> {
  var settings = List<Setting>()
  for intervals in [1.25, 1.5, 2.0, 2.5, 3.0, 4.0, 6.0] {
    settings.push(Setting { model: :fixed, threshold: intervals * F64(interval) })
  }

  for threshold in [0.5, 0.75, 1.0, 1.5, 2.0, 3.0] {
    settings.push(Setting { model: :exponential(default_window), threshold })
  }

  for threshold in [1.0, 2.0, 4.0, 8.0, 16.0, 50.0, 150.0, 400.0] {
    settings.push(Setting { model: :normal(default_window), threshold })
  }

  settings
}

pub type Objection = too_many_false_alarms | missed_a_crash

pub fn objection(score: Score, allowance: Allowance) -> Objection? {
  if score.false_alarms > allowance { return :too_many_false_alarms }
  if score.missed > 0 { return :missed_a_crash }
  none
}

// Returns the position of the quickest qualifying score. These all detected the same crashes, so
// their totals rank them as their means would. A tie goes to fewer false alarms, and then to the
// earlier setting.
pub fn best(scores: [Score], allowance: Allowance) -> Int? {
  claim (result is none) == every score in scores { not qualifies(score, allowance) }
  claim if result is some(at) { 0 <= at < scores.size and qualifies(scores[at], allowance) }

  claim if result is some(at) {
    every other in scores {
      if qualifies(other, allowance) { scores[at].total_delay <= other.total_delay }
    }
  }

  claim if result is some(at) {
    every i, other in scores {
      if qualifies(other, allowance) and other.total_delay == scores[at].total_delay {
        scores[at].false_alarms < other.false_alarms
          or (scores[at].false_alarms == other.false_alarms and at <= i)
      }
    }
  }

  var leader: Int? = none
  for at, score in scores {
    if objection(score, allowance) is not none { continue }
    if leader is some(ahead) and cost(scores[ahead]) <= cost(score) { continue }
    leader = at
  }

  leader
}

fn cost(score: Score) -> (i128, Int) { (score.total_delay, score.false_alarms) }

pub spec fn qualifies(score: Score, allowance: Int) -> Bool {
  score.false_alarms <= allowance and score.missed <= 0
}
