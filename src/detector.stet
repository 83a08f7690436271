// A detector turns lateness into suspicion, and has a threshold at which it raises an alarm.
import ./curve { Answers, Finite, library_gave }
import ./forecast { Briefing, Forecast, Forecaster, Model, Window }
import ./trace { Tick }

// Just below this range floats start to lose digits, and an alarm could be dated many ticks wrong.
pub type Threshold = F64 where 1e-307 <= it <= F64.max_value()

// It's written KIND:THRESHOLD or, for an adaptive kind, KIND:THRESHOLD:WINDOW.
pub data Setting { model: Model, threshold: Threshold }

pub const default_window: Window = 100

pub Setting is Shown {
  fn text(self) -> Text {
    match @model {
      :fixed => "fixed:{@threshold}"
      :exponential(window) => "exponential:{@threshold}{window_suffix(window)}"
      :normal(window) => "normal:{@threshold}{window_suffix(window)}"
    }
  }
}

fn window_suffix(window: Window) -> Text {
  if window == default_window { "" } else { ":{window}" }
}

pub Setting is FromText {
  misfit = "must be fixed:TICKS, normal:PHI[:WINDOW] or exponential:PHI[:WINDOW], "
    + "with a threshold above 0 (at least 1e-307) and a window of 2 or more"

  fn read(text: Str) -> Setting? {
    (kind, rest) = text.cut(':')
    (number, window_text) = (try rest).cut(':')
    threshold = try Threshold.of(try number.to_float())
    window = if window_text is some(digits) {
      try Window.of(try digits.to_int())
    } else {
      default_window
    }

    match kind {
      "fixed" if window_text is none => Setting { model: :fixed, threshold }
      "exponential" => Setting { model: :exponential(window), threshold }
      "normal" => Setting { model: :normal(window), threshold }
      else => none
    }
  }
}

// The threshold is turned into a cutoff once, so that a replay doesn't call C for each heartbeat.
pub type Detector {
  pub readonly setting: Setting,
  pub readonly cutoff: F64,            // The least lateness whose suspicion reaches the threshold.
  pub readonly untrained: Forecaster,  // Each machine's replay starts from a copy of this.
}

pub fn Detector.new(setting: Setting, briefing: Briefing) -> Detector {
  claim identical(result.setting, setting)
  claim identical(result.untrained, Forecaster.new(setting.model, briefing))
  claim every answers: Answers {
    if library_gave(answers) { result.is_calibrated(answers) }
  }

  threshold = setting.threshold
  Detector {
    setting,
    cutoff: if setting.model is :normal(_) { curve.crossing(threshold) } else { threshold },
    untrained: Forecaster.new(setting.model, briefing),
  }
}

// Only the normal model needs a curve. The others' lateness is already their suspicion.
pub fn Detector.suspicion(self, expected: Forecast, silence: Tick) -> F64 {
  claim every answers: Answers {
    if library_gave(answers) {
      result == suspicion_of(@setting, answers, expected.lateness(silence))
    }
  }

  lateness = expected.lateness(silence)
  if @setting.model is :normal(_) { curve.rising(lateness) } else { lateness }
}

// Reaching the cutoff is the same as reaching the threshold, if C gives these answers.
pub spec fn Detector.is_calibrated(self, answers: Answers) -> Bool {
  every lateness: Finite {
    (lateness >= @cutoff) == (suspicion_of(@setting, answers, lateness) >= @setting.threshold)
  }
}

pub spec fn suspicion_of(setting: Setting, answers: Answers, lateness: Finite) -> F64 {
  match setting.model {
    :fixed | :exponential(_) => lateness
    :normal(_) => curve.corrected(answers, lateness)
  }
}

pub proof fn suspicion_never_falls(
  setting: Setting,
  answers: Answers,
  expected: Forecast,
  earlier: Tick,
  later: Tick,
) {
  require earlier <= later

  claim suspicion_of(setting, answers, expected.lateness(earlier))
    <= suspicion_of(setting, answers, expected.lateness(later))

  forecast.lateness_never_falls(expected, earlier, later)
  curve.corrected_never_falls(answers, expected.lateness(earlier), expected.lateness(later))
}
