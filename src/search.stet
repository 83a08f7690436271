// Finds a model's quickest threshold within an allowance.
//
// A higher threshold raises each alarm no sooner, if at all. So as it rises, false alarms only
// fall, and delays and misses only grow, which lets a binary search stand in for trying every
// candidate.
import ./detector { Detector, Setting }
import ./forecast { Forecaster, Model, Tuning }
import ./outline { Outline }
import ./ranking { Allowance }
import ./trace { Trace, max_tick }

// A candidate's place among its model's thresholds, from the lowest.
type Step = Int where 1 <= it <= max_tick + 1

const steps_per_phi = 1000
const max_phi = 1_000_000

// No silence is longer than `max_tick`, so a timeout past the last step would do just as that does.
fn last_step(model: Model) -> Step {
  if model is :fixed { max_tick + 1 } else { max_phi * steps_per_phi }
}

// Dividing gives the same float as reading the decimal does. Multiplying by 0.001 wouldn't.
fn candidate(model: Model, step: Step) -> Setting {
  threshold = if model is :fixed { F64(step) } else { F64(step) / F64(steps_per_phi) }
  Setting { model, threshold }
}

// One model's replay of a whole trace.
pub type Search { model: Model, tuning: Tuning, outlines: List<Outline> }

pub fn Search.new(model: Model, tuning: Tuning, trace: Trace) -> Search {
  untrained = Forecaster.new(model, tuning)
  outlines = trace.machines.map(machine => Outline.new(untrained, machine, trace.end))
  Search { model, tuning, outlines }
}

// A tie goes to fewer false alarms, and then to the lower threshold. If no candidate is acceptable,
// it returns the lowest within the allowance, or else the highest.
pub fn Search.quickest(self, allowance: Allowance) -> Setting {
  highest = last_step(@model)
  lowest = @first_step(:within(allowance)) else return candidate(@model, highest)
  has_crash = @outlines.any(outline => outline.crash is not none)
  if not has_crash { return candidate(@model, lowest) }
  delay = @total_delay(@detector(lowest).cutoff) else return candidate(@model, lowest)

  // The steps from `lowest` to this one tie for the least delay, and it has the fewest false
  // alarms.
  last_tied = if @first_step(:slower_than(delay)) is some(slower) { slower - 1 } else { highest }
  fewest = @false_alarms(@detector(last_tied).cutoff)
  chosen = @first_step(:within(fewest)) else panic("a step has that many false alarms")
  candidate(@model, chosen)
}

// Once a step meets one of these, so does each higher step. Missing a crash counts as slower.
type Goal = within(false_alarms: Int) | slower_than(total_delay: i128)

// Returns the lowest step that meets the goal, if any does.
fn Search.first_step(self, goal: Goal) -> Step? {
  var low: Step = 1, high = last_step(@model)
  if not @meets(goal, @detector(high).cutoff) { return none }

  while low < high {
    middle = low + (high - low) / 2
    if @meets(goal, @detector(middle).cutoff) { high = middle } else { low = middle + 1 }
  }

  low
}

fn Search.detector(self, step: Step) -> Detector { Detector.new(candidate(@model, step), @tuning) }

fn Search.meets(self, goal: Goal, cutoff: F64) -> Bool {
  match goal {
    :within(allowance) => @false_alarms(cutoff) <= allowance
    :slower_than(limit) => if @total_delay(cutoff) is some(delay) { delay > limit } else { true }
  }
}

fn Search.false_alarms(self, cutoff: F64) -> Int {
  @outlines.sum(outline => outline.false_alarms(cutoff))
}

// Returns none if a crash is missed.
fn Search.total_delay(self, cutoff: F64) -> i128? {
  var total: i128 = 0
  for outline in @outlines {
    match outline.fate(cutoff) {
      :survived => {}
      :missed => return none
      :detected(delay) => total += delay
    }
  }

  total
}
