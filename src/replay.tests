import ./detector { detector_for }
import ./forecast { Briefing, MinDeviation, Model }
import ./normal_tail { NormalTail }
import ./playback { Playback }

const usual_briefing = Briefing { interval: 8, min_deviation: :ticks(1) }
const auto_briefing = Briefing { ..usual_briefing, min_deviation: :auto }

test "a heartbeat that arrives on the deadline is in time, and one tick later isn't" {
  expect alarms(detector_for("fixed:10", usual_briefing), [0, 10, 21], 30)
    == [Alarm { last_heard: 10, raised: 20, cleared: 21 }]
}

test "an alarm can be raised on the trace's last tick, but not after it" {
  expect alarms(detector_for("fixed:10", usual_briefing), [5], 15)
    == [Alarm { last_heard: 5, raised: 15, cleared: none }]
  expect alarms(detector_for("fixed:10", usual_briefing), [5], 14).is_empty()
}

test "a threshold between two ticks is reached at the later one" {
  expect alarms(detector_for("fixed:9.01", usual_briefing), [0], 99)[0].raised == 10
}

test "a threshold that's low enough is reached on the heartbeat's own tick" {
  expect alarms(detector_for("normal:1e-9", usual_briefing), [3], 99)[0].raised == 3
}

test "a threshold far beyond the smallest probability is still dated exactly" {
  // By mpmath, a surprise of a million is 2145.962... deviations, of 2 ticks each, past 8.
  expect alarms(detector_for("normal:1e6", usual_briefing), [0], max_tick)[0].raised == 4300
  expect alarms(detector_for("normal:1e300", usual_briefing), [0], max_tick).is_empty()
}

table Case    | text: Str           | window: Int | threshold: F64 {
  fixed       | "fixed:9"           | 2           | 9.0
  exponential | "exponential:0.6:3" | 3           | 0.6
  eager       | "normal:0.2:2"      | 2           | 0.2
  patient     | "normal:3:4"        | 4           | 3.0
  far_tail    | "normal:400:2"      | 2           | 400.0
}

fn plain_min_deviation(min_deviation: MinDeviation, real_gaps: [F64]) -> F64 {
  if min_deviation is :ticks(given) { return F64(given) }
  if real_gaps.size < 10 { return 1.0 }
  in_order = real_gaps[..10].sorted_by(gap => gap)
  max(((in_order[9] - in_order[0]) / 2.0).floor(), 1.0)
}

// The textbook's suspicion at a tick, from the heartbeats that have arrived by then.
fn plain_suspicion(case: Case, min_deviation: MinDeviation, heard: [Tick], tick: Int) -> F64 {
  silence = F64(tick - heard[heard.size - 1])
  var gaps: List<F64> = [6.0, 10.0]
  for i in 1..heard.size { gaps.push(F64(heard[i] - heard[i - 1])) }
  recent = gaps.last_items(case.window)
  mean = recent.sum() / F64(recent.size)
  variance = recent.map(gap => (gap - mean) * (gap - mean)).sum() / F64(recent.size)
  deviation = max(variance.sqrt(), plain_min_deviation(min_deviation, gaps[2..]))
  match case {
    :fixed => silence
    :exponential => -(-silence / mean).exp().log10()
    :eager | :patient | :far_tail => NormalTail.surprise((silence - mean) / deviation)
  }
}

// Lives through every tick, as a real detector would.
fn plain_alarms(case: Case, min_deviation: MinDeviation, beats: [Tick], end: Tick) -> List<Alarm> {
  var heard = List<Tick>(), found = List<Alarm>(), is_standing = false
  for tick in beats[0]..=end {
    if beats.has(tick) {
      heard.push(tick)
      if is_standing { found[found.size - 1].cleared = tick }
      is_standing = false
    }

    if not is_standing and plain_suspicion(case, min_deviation, heard, tick) >= case.threshold {
      found.push(Alarm { last_heard: heard[heard.size - 1], raised: tick, cleared: none })
      is_standing = true
    }
  }

  found
}

type Wait = Int where 1 <= it <= 60

fn beats_after(waits: [Wait]) -> Beats {
  var beats: List<Tick> = [2]
  for wait in waits { beats.push(beats[beats.size - 1] + wait) }
  beats
}

test "the alarms match those of a detector that's asked at every tick" (
  case: Case,
  waits: List<Wait>,
  last_wait: Wait,
) {
  beats = beats_after(waits)
  end = beats[beats.size - 1] + last_wait - 1
  for briefing in [usual_briefing, auto_briefing] {
    expect alarms(detector_for(case.text, briefing), beats, end)
      == plain_alarms(case, briefing.min_deviation, beats, end)
  }
}

test "later heartbeats change no alarm that was already raised" (
  case: Case,
  waits: List<Wait>,
  now: u8,
) {
  beats = beats_after(waits)
  present = Int(now) + 2
  end = max(beats[beats.size - 1], present)
  for briefing in [usual_briefing, auto_briefing] {
    subject = detector_for(case.text, briefing)
    in_hindsight = alarms(subject, beats, end).map(alarm => alarm.raised)
    at_the_time = alarms(subject, beats.filter(tick => tick <= present), present)
    expect at_the_time.map(alarm => alarm.raised) == in_hindsight.filter(tick => tick <= present)
  }
}

test "with auto, a pause among the first ten gaps doesn't excuse itself, but does the next one" {
  var waits = List.filled(20, Wait(8))
  at = each(0..10)
  waits[at] = 60
  waits[19] = 60
  beats = beats_after(waits)
  found = alarms(detector_for("normal:3:4", auto_briefing), beats, beats[20])
  expect found.map(alarm => alarm.last_heard) == [beats[at]]
}

test "a reading is that of a detector that has only the heartbeats so far" (
  case: Case,
  waits: List<Wait>,
  now: u8,
) {
  beats = beats_after(waits)
  present = Int(now) + 2
  end = max(beats[beats.size - 1], present)
  for briefing in [usual_briefing, auto_briefing] {
    reading = Playback.new(detector_for(case.text, briefing), beats, end).read(present)
    expected =
      plain_suspicion(case, briefing.min_deviation, beats.filter(tick => tick <= present), present)
    expect reading.suspicion.is_near(expected, 1e-9 * max(expected, 1.0))
    expect reading.is_alarmed == (expected >= case.threshold)
  }
}
