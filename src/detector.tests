import ./trace { max_tick }

// Other modules' tests make their detectors with this too.
pub fn detector_for(text: Str, briefing: Briefing) -> Detector {
  setting = Setting.read(text) else panic("not a setting")
  Detector.new(setting, briefing)
}

const usual_briefing = Briefing { interval: 100, min_deviation: :ticks(5) }

test "a setting is read from its text" {
  expect Setting.read("fixed:1500") == Setting { model: :fixed, threshold: 1500.0 }
  expect Setting.read("normal:8") == Setting { model: :normal(100), threshold: 8.0 }
  expect Setting.read("exponential:0.5:20") == Setting { model: :exponential(20), threshold: 0.5 }
}

test "a setting prints as it's read" (setting: Setting) {
  expect Setting.read("{setting}") == setting
}

test "a malformed setting is refused" {
  expect Setting.read(each("", "normal", "normal:", "gamma:3", "fixed:10:5")) is none
  expect Setting.read("normal:" + each("0", "-1", "nan", "inf", "1e999", "8:1", "8:", "8:5:5"))
    is none
}

test "each kind scores a silence in its own way" {
  // Before any heartbeats, the mean is 100 and the deviation is 25.
  for (text, expected) in [
    ("fixed:1", 175.0),
    ("exponential:1", 0.760015),
    ("normal:1", 2.869699),
  ] {
    subject = detector_for(text, usual_briefing)
    expect subject.suspicion(subject.untrained.forecast(), 175).is_near(expected, 1e-6)
  }
}

test "suspicion never falls, with the real C library" (a: Tick, b: Tick) {
  for text in ["fixed:1", "exponential:1", "normal:1"] {
    subject = detector_for(text, usual_briefing)
    expected = subject.untrained.forecast()
    expect subject.suspicion(expected, min(a, b)) <= subject.suspicion(expected, max(a, b))
  }
}

test "suspicion grows with each tick, through the switch of formulas and the underflow" {
  subject = detector_for("normal:1", usual_briefing)
  expected = Forecast { center: 100.0, scale: 5.0 }
  start = each(0, 240, 280, max_tick / 1000)
  scores = List.filled_by(30, i => subject.suspicion(expected, start + i))
  for i in 1..scores.size { expect scores[i - 1] < scores[i] < F64.infinity() }
}
