// A detector turns lateness into suspicion, and has a threshold at which it raises an alarm.
import ./curve
import ./forecast { Forecast, Forecaster, Model, Tuning, Window }
import ./normal_tail { NormalTail, Surprise }
import ./trace { Tick }

pub type Threshold = F64 where 0.0 < it <= F64.max_value()

// It's written KIND:THRESHOLD or, for an adaptive kind, KIND:THRESHOLD:WINDOW.
pub data Setting { model: Model, threshold: Threshold }

pub const default_window: Window = 100

pub Setting is Shown {
  fn text(self) -> Text {
    match @model {
      :fixed => "fixed:{@threshold}"
      :exponential(window) => "exponential:{@threshold}{window_suffix(window)}"
      :normal(window) => "normal:{@threshold}{window_suffix(window)}"
    }
  }
}

fn window_suffix(window: Window) -> Text {
  if window == default_window { "" } else { ":{window}" }
}

pub Setting is FromText {
  misfit = "must be fixed:TICKS, normal:PHI[:WINDOW] or exponential:PHI[:WINDOW], "
    + "with a threshold above 0 and a window of 2 or more"

  fn read(text: Str) -> Setting? {
    (kind, rest) = text.cut(':')
    (number, window_text) = (try rest).cut(':')
    threshold = try Threshold.of(try number.to_float())
    window = if window_text is some(digits) {
      try Window.of(try digits.to_int())
    } else {
      default_window
    }

    match kind {
      "fixed" if window_text is none => Setting { model: :fixed, threshold }
      "exponential" => Setting { model: :exponential(window), threshold }
      "normal" => Setting { model: :normal(window), threshold }
      else => none
    }
  }
}

// Only the normal model needs a curve. The others' lateness is already their suspicion.
fn Setting.suspicion(self, tail: fn(F64) -> Surprise, expected: Forecast, silence: Tick) -> F64 {
  lateness = expected.lateness(silence)
  if @model is :normal(_) { curve.rising(tail, lateness) } else { lateness }
}

// Returns the least lateness whose suspicion reaches the threshold.
fn Setting.cutoff(self, tail: fn(F64) -> Surprise) -> F64 {
  if @model is :normal(_) { curve.crossing(tail, @threshold) } else { @threshold }
}

// A claim can't call C, so these two are about any `tail` that always gives the same answers.
pub proof fn suspicion_never_falls(
  setting: Setting,
  tail: fn(F64) -> Surprise,
  expected: Forecast,
  earlier: Tick,
  later: Tick,
) {
  require earlier <= later

  claim setting.suspicion(tail, expected, earlier) <= setting.suspicion(tail, expected, later)

  forecast.lateness_never_falls(expected, earlier, later)
  curve.rising_never_falls(tail, expected.lateness(earlier), expected.lateness(later))
}

pub proof fn cutoff_stands_for_threshold(
  setting: Setting,
  tail: fn(F64) -> Surprise,
  expected: Forecast,
  silence: Tick,
) {
  claim (expected.lateness(silence) >= setting.cutoff(tail))
    == (setting.suspicion(tail, expected, silence) >= setting.threshold)

  curve.crossing_is_exact(tail, setting.threshold, expected.lateness(silence))
}

// The threshold is turned into a cutoff once, so that a replay doesn't call C for each heartbeat.
pub type Detector {
  pub readonly setting: Setting,
  pub readonly cutoff: F64,
  pub readonly untrained: Forecaster,  // Each machine's replay starts from a copy of this.
}

pub fn Detector.new(setting: Setting, tuning: Tuning) -> Detector {
  Detector {
    setting,
    cutoff: setting.cutoff(z => NormalTail.surprise(z)),
    untrained: Forecaster.new(setting.model, tuning),
  }
}

pub fn Detector.suspicion(self, expected: Forecast, silence: Tick) -> F64 {
  @setting.suspicion(z => NormalTail.surprise(z), expected, silence)
}
