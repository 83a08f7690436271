// Makes the normal tail's curve, which rises in theory, rise in floating point too, and finds where
// it crosses a threshold.
//
// The C library rounds its answers, so a slightly larger input can get a slightly smaller score.
// To rule that out, an input is found by a binary search over all the finite floats. Its score is
// kept at or above each landmark that the search passes on the left, and at or below each on the
// right. Two inputs part ways at some landmark, which then lies between their scores.
import ./normal_tail { NormalTail, Surprise }

// A finite float's place in the order of all floats.
type Rank = u64 where lowest <= it <= highest

const lowest: u64 = F64.min_value().ordered_bits()
const highest: u64 = F64.max_value().ordered_bits()

pub type Finite = F64 where F64.min_value() <= it <= F64.max_value()

// -0.0 gets the rank of 0.0, which it equals.
fn rank(x: Finite) -> Rank {
  if x == 0.0 { 1 << 63 } else { x.ordered_bits() }
}

fn middle(low: Rank, high: Rank) -> Rank {
  require low < high

  claim low < result <= high

  high - (high - low) / 2
}

// Returns the library's score for x, corrected wherever its curve dips.
pub fn rising(x: Finite) -> Surprise {
  claim every answers: Answers {
    if library_gave(answers) { result == corrected(answers, x) }
  }

  at = rank(x)
  var low: Rank = lowest, high: Rank = highest
  var floor: Surprise = 0.0, ceiling: Surprise = F64.infinity()
  while low < high {
    invariant low <= at <= high and floor <= ceiling
    invariant every answers: Answers {
      if library_gave(answers) {
        corrected(answers, x) == bracketed(answers, at, low, high).clamp(floor, ceiling)
      }
    }

    landmark = middle(low, high)
    score = NormalTail.surprise(F64.from_ordered_bits(landmark)).clamp(floor, ceiling)
    if at < landmark {
      high = landmark - 1
      ceiling = score
    } else {
      low = landmark
      floor = score
    }
  }

  NormalTail.surprise(F64.from_ordered_bits(low)).clamp(floor, ceiling)
}

// Returns the least x at which `rising` reaches the threshold, or infinity if it never does.
pub fn crossing(threshold: Surprise) -> F64 {
  claim every answers: Answers {
    if library_gave(answers) {
      every x: Finite { (x >= result) == (corrected(answers, x) >= threshold) }
    }
  }

  first = first_rank_reaching(threshold)
  prove every x: Finite { (x >= F64.from_ordered_bits(first)) == (rank(x) >= first) }

  F64.from_ordered_bits(first)
}

// This has to pass the same landmarks as `rising`.
fn first_rank_reaching(threshold: Surprise) -> u64 {
  claim lowest <= result <= highest + 1
  claim every answers: Answers {
    if library_gave(answers) {
      every at: Rank {
        (at >= result) == (bracketed(answers, at, lowest, highest) >= threshold)
      }
    }
  }

  var low: Rank = lowest, high: Rank = highest
  while low < high {
    invariant low <= high
    invariant every answers: Answers {
      if library_gave(answers) {
        every at: Rank {
          (bracketed(answers, at, lowest, highest) >= threshold)
            == (at > high or (at >= low and bracketed(answers, at, low, high) >= threshold))
        }
      }
    }

    landmark = middle(low, high)
    if NormalTail.surprise(F64.from_ordered_bits(landmark)) >= threshold {
      high = landmark - 1
    } else {
      low = landmark
    }
  }

  if NormalTail.surprise(F64.from_ordered_bits(low)) >= threshold { low } else { low + 1 }
}

// A claim can't call C. So the claims hold for any table of answers, by each input's bits, that
// agrees with the calls that were made. There is one if C never gives an input two answers.
pub type Answers = Map<u64, Surprise>

spec fn answer(answers: Answers, z: F64) -> Surprise { answers.get(z.bits()) else 0.0 }

pub spec fn library_gave(answers: Answers) -> Bool {
  every NormalTail.surprise(z) returned score { score == answer(answers, z) }
}

pub spec fn corrected(answers: Answers, x: Finite) -> Surprise {
  bracketed(answers, rank(x), lowest, highest)
}

// The corrected score of the float at this rank, among those from `low` to `high`.
spec fn bracketed(answers: Answers, at: Rank, low: Rank, high: Rank) -> Surprise {
  decreases high - low

  if low >= high { return answer(answers, F64.from_ordered_bits(low)) }
  landmark = middle(low, high)
  score = answer(answers, F64.from_ordered_bits(landmark))
  if at < landmark {
    min(bracketed(answers, at, low, landmark - 1), score)
  } else {
    max(bracketed(answers, at, landmark, high), score)
  }
}

proof fn bracketed_never_falls(answers: Answers, a: Rank, b: Rank, low: Rank, high: Rank) {
  require low <= a <= b <= high
  decreases high - low

  claim bracketed(answers, a, low, high) <= bracketed(answers, b, low, high)

  if low < high {
    landmark = middle(low, high)
    if b < landmark { bracketed_never_falls(answers, a, b, low, landmark - 1) }
    if a >= landmark { bracketed_never_falls(answers, a, b, landmark, high) }
  }
}

pub proof fn corrected_never_falls(answers: Answers, a: Finite, b: Finite) {
  require a <= b

  claim corrected(answers, a) <= corrected(answers, b)

  bracketed_never_falls(answers, rank(a), rank(b), lowest, highest)
}
