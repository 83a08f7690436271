import ./detector { detector_for }
import ./forecast { Briefing }

const usual_briefing = Briefing { interval: 8, min_deviation: :ticks(1) }

test "a silence only counts against a threshold for as long as the machine is healthy" {
  // The silences reach 9, 19 and 4 ticks before the crash. The last one starts after it.
  machine = Machine { name: "a", beats: [0, 10, 30, 60], crash: 35 }
  outline = Outline.new(detector_for("fixed:1", usual_briefing).untrained, machine, 100)
  expect [4.0, 5.0, 9.0, 10.0, 19.0, 20.0].map(cutoff => outline.false_alarms(cutoff))
    == [3, 2, 2, 1, 1, 0]
  expect outline.fate(40.0) == :detected(65)
  expect outline.fate(41.0) == :missed
}

type Wait = Int where 0 <= it <= 40

test "an outline judges a threshold as a whole replay does" (waits: List<Wait>, crash: u8?) {
  var beats: List<Tick> = [2]
  for wait in waits { beats.push(beats[beats.size - 1] + wait + 1) }
  end = max(beats[beats.size - 1], Int(crash else 0)) + 12
  machine = Machine { name: "a", beats, crash: crash.map(tick => Tick(tick)) }
  for text in ["fixed:1", "fixed:13", "exponential:0.6:3", "normal:0.001:2", "normal:3:4"] {
    subject = detector_for(text, usual_briefing)
    outline = Outline.new(subject.untrained, machine, end)
    replayed = judge.judge(machine, replay.alarms(subject, beats, end), end)
    expect outline.false_alarms(subject.cutoff) == replayed.false_alarms
    expect outline.fate(subject.cutoff) == replayed.fate
  }
}
