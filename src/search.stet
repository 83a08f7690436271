// Finds a model's quickest threshold within an allowance.
//
// A higher threshold raises each alarm no sooner, if at all. So as it rises, false alarms only
// fall, and delays and misses only grow, which lets a binary search stand in for trying every
// candidate.
part proofs/search

import ./curve { Answers, library_gave }
import ./detector { Detector, Setting }
import ./forecast { Briefing, Forecaster, Model }
import ./judge { Score }
import ./outline { Outline, is_no_higher }
import ./ranking { Allowance }
import ./replay
import ./trace { Trace, max_tick }

// A candidate's place among its model's thresholds, from the lowest.
pub type Step = Int where 1 <= it <= max_tick + 1

const steps_per_phi = 1000
const max_phi = 1_000_000

// No silence is longer than `max_tick`, so a timeout past the last step would do just as that does.
fn last_step(model: Model) -> Step {
  if model is :fixed { max_tick + 1 } else { max_phi * steps_per_phi }
}

// Dividing gives the same float as reading the decimal does. Multiplying by 0.001 wouldn't.
fn candidate(model: Model, step: Step) -> Setting {
  threshold = if model is :fixed { F64(step) } else { F64(step) / F64(steps_per_phi) }
  Setting { model, threshold }
}

// One model's replay of a whole trace.
pub type Search {
  pub readonly model: Model,
  pub readonly briefing: Briefing,
  outlines: List<Outline>,
}

pub fn Search.new(model: Model, briefing: Briefing, trace: Trace) -> Search {
  claim result.model == model and result.briefing == briefing

  // What the search expects of a threshold is what a whole replay with it scores.
  claim every detector: Detector {
    if identical(detector.untrained, Forecaster.new(model, briefing))
        and judge.score(detector, trace) returns score {
      identical(result.outcome(detector), outcome_of(score))
    }
  }

  untrained = Forecaster.new(model, briefing)
  outlines = trace.machines.map(machine => Outline.new(untrained, machine, trace.end))
  search = Search { model, briefing, outlines }
  prove every detector: Detector {
    if identical(detector.untrained, untrained) and judge.score(detector, trace) returns score {
      identical(search.outcome(detector), outcome_of(score))
    }
  } by {
    if identical(detector.untrained, untrained) and judge.score(detector, trace) returns _ {
      outcome_is_score(search, detector, trace)
    }
  }

  search
}

// A tie goes to fewer false alarms, and then to the lower threshold. If no candidate qualifies,
// it returns the lowest within the allowance, or else the highest.
pub fn Search.quickest(self, allowance: Allowance) -> Detector {
  claim any step: Step { is_candidate(result.setting, @model, step) }
  claim identical(result.untrained, Forecaster.new(@model, @briefing))
  claim every answers: Answers {
    if library_gave(answers) { result.is_calibrated(answers) }
  }

  claim every answers: Answers {
    every other: Detector {
      every step: Step {
        if library_gave(answers) and @is_at(other, step, answers) {
          is_no_worse(@outcome(result), @outcome(other), allowance)
        }
      }
    }
  }

  proof steps_are_in_order(self)
  highest = last_step(@model)
  lowest = @first_step(:within(allowance)) else return @detector(highest)
  keenest = @detector(lowest)
  has_crash = @outlines.any(outline => outline.crash is not none)
  if not has_crash { return keenest }
  delay = @total_delay(keenest) else return keenest

  // The steps from `lowest` to this one tie for the least delay, and it has the fewest false
  // alarms.
  last_tied = if @first_step(:slower_than(delay)) is some(slower) { slower - 1 } else { highest }
  fewest = @false_alarms(@detector(last_tied))
  step = @first_step(:within(fewest)) else panic("a step has that many false alarms")
  chosen = @detector(step)

  // The chosen step is among those that tie.
  prove every answers: Answers {
    if library_gave(answers) { lowest <= step <= last_tied and fewest <= allowance }
  }

  prove every answers: Answers {
    if library_gave(answers) {
      @outcome(chosen).missed == 0 and @outcome(chosen).total_delay == delay
    }
  }

  prove @outcome(chosen).crashes > 0

  chosen
}

// Once a step meets one of these, so does each higher step. Missing a crash counts as slower.
type Goal = within(false_alarms: Int) | slower_than(total_delay: i128)

// Returns the lowest step that meets the goal, if any does.
fn Search.first_step(self, goal: Goal) -> Step? {
  claim if result is some(first) { first <= last_step(@model) }
  claim every answers: Answers {
    every other: Detector {
      every step: Step {
        if library_gave(answers) and @is_at(other, step, answers) {
          goal.is_met(@outcome(other)) == (result is some(first) and first <= step)
        }
      }
    }
  }

  var low: Step = 1, high = last_step(@model)
  if not @meets(goal, high) { return none }

  while low < high {
    invariant every answers: Answers {
      every other: Detector {
        every step: Step {
          if library_gave(answers)
              and @is_at(other, step, answers)
              and (step < low or step >= high) {
            goal.is_met(@outcome(other)) == (step >= high)
          }
        }
      }
    }

    middle = low + (high - low) / 2
    if @meets(goal, middle) { high = middle } else { low = middle + 1 }
  }

  low
}

fn Search.detector(self, step: Step) -> Detector {
  require step <= last_step(@model)

  claim is_candidate(result.setting, @model, step)
  claim identical(result.untrained, Forecaster.new(@model, @briefing))
  claim every answers: Answers {
    if library_gave(answers) { result.is_calibrated(answers) }
  }

  Detector.new(candidate(@model, step), @briefing)
}

fn Search.meets(self, goal: Goal, step: Step) -> Bool {
  require step <= last_step(@model)

  claim every answers: Answers {
    every other: Detector {
      every at: Step {
        if library_gave(answers)
            and @is_at(other, at, answers)
            and (if result { at >= step } else { at <= step }) {
          goal.is_met(@outcome(other)) == result
        }
      }
    }
  }

  detector = @detector(step)
  proof steps_are_in_order(self)
  match goal {
    :within(allowance) => @false_alarms(detector) <= allowance
    :slower_than(limit) => if @total_delay(detector) is some(delay) { delay > limit } else { true }
  }
}

fn Search.false_alarms(self, detector: Detector) -> Int {
  claim result == @outcome(detector).false_alarms

  @outlines.sum(outline => outline.false_alarms(detector.cutoff))
}

// Returns none if a crash is missed.
fn Search.total_delay(self, detector: Detector) -> i128? {
  claim (result is none) == (@outcome(detector).missed > 0)
  claim if result is some(delay) { delay == @outcome(detector).total_delay }

  var total: i128 = 0
  for outline in @outlines {
    match outline.fate(detector.cutoff) {
      :survived => {}
      :missed => return none
      :detected(delay) => total += delay
    }
  }

  total
}

// The claims don't use `candidate` or `last_step`, so that a slip there can't change them too.
pub spec fn is_candidate(setting: Setting, model: Model, step: Step) -> Bool {
  setting.model == model
    and if model is :fixed {
      setting.threshold == F64(step)
    } else {
      step <= 1_000_000_000 and setting.threshold == F64(step) / 1000.0
    }
}

spec fn Search.is_at(self, detector: Detector, step: Step, answers: Answers) -> Bool {
  is_candidate(detector.setting, @model, step) and detector.is_calibrated(answers)
}

// All that the choice of a threshold goes by.
pub spec data Outcome {
  threshold: F64,
  false_alarms: Int,
  crashes: Int,
  missed: Int,
  total_delay: Int,
}

pub spec fn outcome_of(score: Score) -> Outcome {
  Outcome {
    threshold: score.setting.threshold,
    false_alarms: score.false_alarms,
    crashes: score.missed + score.detected,
    missed: score.missed,
    total_delay: score.total_delay,
  }
}

pub spec fn Search.outcome(self, detector: Detector) -> Outcome {
  Outcome {
    threshold: detector.setting.threshold,
    false_alarms: @outlines.sum(outline => outline.peaks_reaching(detector.cutoff)),
    crashes: @outlines.count(outline => outline.crash is not none),
    missed: @outlines.count(outline => outline.fate(detector.cutoff) is :missed),
    total_delay: @outlines.sum(outline => outline.delay(detector.cutoff)),
  }
}

spec fn Goal.is_met(self, outcome: Outcome) -> Bool {
  match self {
    :within(allowance) => outcome.false_alarms <= allowance
    :slower_than(limit) => outcome.missed > 0 or outcome.total_delay > limit
  }
}

// The candidate that's chosen has to stand in this way to every other.
pub spec fn is_no_worse(ours: Outcome, theirs: Outcome, allowance: Int) -> Bool {
  if theirs.false_alarms > allowance {
    ours.false_alarms <= allowance or ours.threshold >= theirs.threshold
  } else if theirs.crashes > 0 and theirs.missed == 0 {
    ours.false_alarms <= allowance
      and ours.missed == 0
      and (ours.total_delay, ours.false_alarms) <= (theirs.total_delay, theirs.false_alarms)
      and if (ours.total_delay, ours.false_alarms) == (theirs.total_delay, theirs.false_alarms) {
        ours.threshold <= theirs.threshold
      }
  } else {
    ours.false_alarms <= allowance
      and ((ours.crashes > 0 and ours.missed == 0) or ours.threshold <= theirs.threshold)
  }
}
