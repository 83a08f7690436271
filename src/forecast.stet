// What a detector expects of the next heartbeat, going only by the ones that it has heard.
import ./trace { Period, Tick, max_tick }

const ln_10 = 2.302585092994046

// How many of the latest gaps between heartbeats an adaptive detector remembers.
pub type Window = Int where it >= 2

pub type Model =
  | fixed                // It learns nothing.
  | exponential(Window)  // It learns the mean gap.
  | normal(Window)       // It learns the gaps' mean and standard deviation.

// Without this, a machine that has been perfectly regular would be accused for one late tick.
pub type MinDeviation =
  | ticks(Period)  // It's the same for every machine.
  | auto           // Each machine's is measured from its own first gaps.

pub MinDeviation is Shown {
  fn text(self) -> Text {
    match self {
      :ticks(given) => "{given}"
      :auto => "auto"
    }
  }
}

pub MinDeviation is FromText {
  misfit = "must be from 1 to 4,000,000,000,000,000 whole ticks, or auto"

  fn read(text: Str) -> MinDeviation? {
    if text == "auto" { :auto } else { :ticks(try Period.of(try text.to_int())) }
  }
}

// What a detector is told before it hears anything.
pub data Briefing { interval: Period, min_deviation: MinDeviation }

pub fn default_min_deviation(interval: Period) -> Period { max(interval / 20, 1) }

// A silence is measured from `center`, in units of `scale`.
pub data Forecast { center: F64, scale: F64 } where 0.0 <= center <= 1e17, 1.0 <= scale <= 1e17

pub fn Forecast.lateness(self, silence: Tick) -> F64 {
  claim -1e18 <= result <= 1e18

  (F64(silence) - @center) / @scale
}

pub proof fn lateness_never_falls(forecast: Forecast, earlier: Tick, later: Tick) {
  require earlier <= later

  claim forecast.lateness(earlier) <= forecast.lateness(later)
}

// The longest gap is a guessed one, of an interval and a quarter.
type Gap = Int where 1 <= it <= max_tick + max_tick / 4

// The latest gaps. Their sums are exact, so a long gap leaves no error behind once it's forgotten.
type History { gaps: Deque<Gap> = Deque(), sum: i128 = 0, sum_of_squares: i128 = 0 }
  claim @sum == @gaps.items().sum()
  claim @sum_of_squares == @gaps.items().sum(gap => gap * gap)

fn History.add(edit self, gap: Gap, window: Window) {
  // It keeps the latest gaps, as many as the window holds.
  claim if old @gaps.size <= window {
    @gaps.items() == ((old @gaps).items() + [gap])[max(old @gaps.size + 1 - window, 0)..]
  }

  @gaps.push_back(gap)
  @sum += gap
  @sum_of_squares += square(gap)
  spec all = @gaps.items()
  prove @sum == all.sum() and @sum_of_squares == all.sum(each => each * each)
  if @gaps.size > window and @gaps.pop_front() is some(oldest) {
    @sum -= oldest
    @sum_of_squares -= square(oldest)
  }
}

fn square(n: i128) -> i128 { n * n }

fn History.mean(self) -> F64 { F64(@sum) / F64(@gaps.size) }

// Spread is measured in integers from the mean's whole part, and then corrected for its fraction.
// In floats, a small spread around a large mean would be lost to rounding.
fn History.deviation(self) -> F64 {
  count = @gaps.size
  whole = @sum / count
  spread = @sum_of_squares - 2 * whole * @sum + count * square(whole)
  fraction = F64(@sum % count) / F64(count)
  (F64(spread) / F64(count) - fraction * fraction).sqrt()
}

const gaps_to_measure = 10

fn measure_min_deviation(gaps: [Gap]) -> Period {
  require gaps.size > 0

  claim is_half_the_range(result, gaps)

  range = (gaps.max() else never) - (gaps.min() else never)
  max(range / 2, 1)
}

pub spec fn is_half_the_range(half: Int, gaps: [Int]) -> Bool {
  any longest in gaps {
    any shortest in gaps {
      half == max((longest - shortest) / 2, 1) and every gap in gaps { shortest <= gap <= longest }
    }
  }
}

pub type Forecaster {
  model: Model,
  pub readonly min_deviation: Period,
  pub readonly first_gaps: List<Gap>?,  // The real gaps so far, until `auto` has enough to measure.
  history: History,
}
  claim @history.gaps.size <= @model.capacity()

spec fn Model.capacity(self) -> Int {
  match self {
    :fixed => 0
    :exponential(window) | :normal(window) => window
  }
}

// An adaptive forecaster starts from two guessed gaps, a quarter of an interval to either side of
// it, which are forgotten like any others. `auto` starts from the default, since measuring gaps
// before they're heard would show the detector the future.
pub fn Forecaster.new(model: Model, briefing: Briefing) -> Forecaster {
  claim result.model == model
  claim if briefing.min_deviation is :ticks(given) {
    result.min_deviation == given and result.first_gaps is none
  }

  min_deviation = match briefing.min_deviation {
    :ticks(given) => given
    :auto => default_min_deviation(briefing.interval)
  }

  var forecaster = Forecaster { model, min_deviation, first_gaps: none, history: History {} }
  forecaster.learn(briefing.interval - briefing.interval / 4)
  forecaster.learn(briefing.interval + briefing.interval / 4)

  // Measuring starts only now, so that the guesses don't count.
  if briefing.min_deviation is :auto { forecaster.first_gaps = List<Gap>() }
  forecaster
}

pub fn Forecaster.learn(edit self, gap: Gap) {
  // Every gap is learned, and one is only forgotten when the setting's window is full.
  claim @model == old @model
  spec heard = (old @history.gaps).items() + [gap]
  claim @history.gaps.items() == heard[max(heard.size - @model.capacity(), 0)..]

  // A minimum deviation that was given, or has been measured, never changes.
  claim if old @first_gaps is none { @first_gaps is none and @min_deviation == old @min_deviation }

  match @model {
    :fixed => {}
    :exponential(window) | :normal(window) => @history.add(gap, window)
  }

  if edit @first_gaps is some(gaps) {
    gaps.push(gap)
    if gaps.size == gaps_to_measure {
      @min_deviation = measure_min_deviation(gaps)
      @first_gaps = none
    }
  }
}

pub fn Forecaster.forecast(self) -> Forecast {
  match @model {
    :fixed => Forecast { center: 0.0, scale: 1.0 }

    // With this scale, lateness is -log10 of exp(-silence / mean), and can't underflow.
    :exponential(_) => Forecast { center: 0.0, scale: @history.mean() * ln_10 }
    :normal(_) => Forecast {
      center: @history.mean(),
      scale: max(@history.deviation(), F64(@min_deviation)),
    }
  }
}

// They differ only in their minimum deviations, and aren't of the model that uses one.
pub spec fn Forecaster.is_alike(self, other: Forecaster) -> Bool {
  @model is not :normal(_) and @model == other.model and identical(@history, other.history)
}
