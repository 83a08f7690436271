import ./detector { detector_for }
import ./forecast { Briefing }
import ./trace { Beats }

fn timeout_of_ten() -> Detector {
  detector_for("fixed:10", Briefing { interval: 5, min_deviation: :ticks(1) })
}

// Judges a timeout of 10 ticks, in a trace that ends at 100.
fn judged(beats: Beats, crash: Tick?) -> Judgment {
  judge(Machine { name: "a", beats, crash }, replay.alarms(timeout_of_ten(), beats, 100), 100)
}

test "a slow machine is falsely accused until it's heard again, or the trace ends" {
  expect judged([70, 85], none) == Judgment { false_alarms: 2, wrong_ticks: 5 + 6, fate: :survived }
}

test "a crash is detected after a delay" {
  expect judged([0, 5], 7) == Judgment { false_alarms: 0, wrong_ticks: 0, fate: :detected(8) }
}

test "an alarm on the tick of the crash is true, and one tick earlier it's false too" {
  expect judged([0], 10) == Judgment { false_alarms: 0, wrong_ticks: 0, fate: :detected(0) }
  expect judged([0], 11) == Judgment { false_alarms: 1, wrong_ticks: 1, fate: :detected(0) }
}

test "a heartbeat that arrives after the crash puts off its detection" {
  expect judged([0, 30], 5) == Judgment { false_alarms: 0, wrong_ticks: 0, fate: :detected(35) }
  expect judged([0, 30], 13) == Judgment { false_alarms: 1, wrong_ticks: 3, fate: :detected(27) }
  expect judged([0, 95], 5).fate == :missed
}

test "a crash too near the end is missed" { expect judged([95], 96).fate == :missed }

test "a score adds up every machine" {
  sample = trace.parse("""
    interval 5
    end 100
    beat slow 70 85 95
    beat dead 0 15
    crash dead 18
    beat late 95
    crash late 96
    beat stillborn 50
    crash stillborn 40
    """)
  detector = timeout_of_ten()
  expect score(detector, sample) == Score {
    setting: detector.setting,
    false_alarms: 2,
    wrong_ticks: 10,
    missed: 1,
    detected: 2,
    total_delay: 7 + 20,
    worst_delay: 20,
  }

  expect healthy_ticks(sample) == 31 + 18 + 1 + 0
}
