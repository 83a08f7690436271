// Plays one machine's heartbeats to a detector. Nothing here is told of a crash.
part proofs/replay, theorems/min_deviation, theorems/no_future

import ./curve { Answers }
import ./detector { Detector, suspicion_of }
import ./forecast { Briefing, Forecast, Forecaster, Model, is_half_the_range, lateness_never_falls }
import ./trace { Beats, Period, Tick, max_tick }

// The ticks from one heartbeat up to the next. A heartbeat is heard before its tick is judged.
pub data Silence {
  since: Tick,
  last_tick: Tick,
  is_broken: Bool,  // It's false for the silence that's still going on when the trace ends.
  expected: Forecast,
} where since <= last_tick, not is_broken or last_tick < max_tick

// An alarm stands until the next heartbeat clears it.
pub data Alarm { last_heard: Tick, raised: Tick, cleared: Tick? }

pub fn alarms(detector: Detector, beats: Beats, end: Tick) -> List<Alarm> {
  require beats[beats.size - 1] <= end

  // No machine is accused of a silence that it has already broken, or outside the trace, and the
  // next heartbeat clears the alarm.
  claim every alarm in result {
    any i in 0..beats.size {
      beats[i] == alarm.last_heard
        and beats[i] <= alarm.raised
        and if i + 1 < beats.size {
          alarm.raised < beats[i + 1] and alarm.cleared == beats[i + 1]
        } else {
          alarm.raised <= end and alarm.cleared is none
        }
    }
  }

  // The alarms are in order, and no silence has two.
  claim every later in 0..result.size {
    every earlier in 0..later { result[earlier].last_heard < result[later].last_heard }
  }

  // Each is dated to the first tick of its silence at which suspicion reaches the threshold.
  claim every answers: Answers {
    if detector.is_calibrated(answers) {
      every alarm in result {
        every tick in alarm.last_heard..=alarm.raised {
          is_suspected(detector, answers, beats, tick) == (tick == alarm.raised)
        }
      }
    }
  }

  // An alarm stands at every tick at which suspicion reaches the threshold, and at no other.
  claim every answers: Answers {
    if detector.is_calibrated(answers) {
      every tick in beats[0]..=end {
        is_suspected(detector, answers, beats, tick)
          == any alarm in result { alarm.stands_at(tick) }
      }
    }
  }

  all = silences(detector.untrained, beats, end)
  found = all.filter_map(silence => silence.alarm(detector.cutoff))
  proof beats_rise(beats)
  proof alarms_keep_order(all, detector.cutoff)
  prove every answers: Answers {
    every i in 0..beats.size {
      every tick in all[i].since..=all[i].last_tick {
        if detector.is_calibrated(answers) {
          is_suspected(detector, answers, beats, tick) == is_overdue(all[i], detector.cutoff, tick)
        }
      }
    }
  } by {
    heard_in_silence(beats, i, tick)
  }

  prove every tick in beats[0]..=end {
    any i in 0..beats.size { all[i].since <= tick <= all[i].last_tick }
  } by {
    heard_in_some_silence(beats, tick)
  }

  found
}

// Returns the silence that follows each heartbeat.
pub fn silences(untrained: Forecaster, beats: Beats, end: Tick) -> List<Silence> {
  require beats[beats.size - 1] <= end

  // Each forecast comes from the heartbeats so far alone. So two machines whose heartbeats have
  // been the same get the same forecast, whatever comes next.
  claim result.size == beats.size
  claim every i in 0..beats.size { follows_beat(result[i], untrained, beats, i, end) }

  var forecaster = untrained, found = List<Silence>()
  for i, since in beats {
    invariant found.size == i and identical(forecaster, trained(untrained, beats[..i]))
    invariant every k in 0..i { follows_beat(found[k], untrained, beats, k, end) }
    invariant can_learn(untrained, beats[..i])

    if i > 0 { forecaster.learn(since - beats[i - 1]) }
    is_broken = i + 1 < beats.size
    last_tick = if is_broken { beats[i + 1] - 1 } else { end }
    found.push(Silence { since, last_tick, is_broken, expected: forecaster.forecast() })
  }

  found
}

// Returns the alarm that's raised in this silence, if its lateness ever reaches the cutoff.
pub fn Silence.alarm(self, cutoff: F64) -> Alarm? {
  claim never panics
  claim terminates
  claim (result is none) == every tick in @since..=@last_tick { not is_overdue(self, cutoff, tick) }
  claim if result is some(alarm) {
    @since <= alarm.raised <= @last_tick and every tick in @since..=@last_tick {
      is_overdue(self, cutoff, tick) == (tick >= alarm.raised)
    }
  }

  claim if result is some(alarm) {
    alarm.last_heard == @since
      and (alarm.cleared is not none) == @is_broken
      and if alarm.cleared is some(tick) { tick == @last_tick + 1 }
  }

  prove every a in @since..=@last_tick {
    every b in a..=@last_tick {
      if @reaches(cutoff, a) { @reaches(cutoff, b) }
    }
  } by {
    lateness_never_falls(@expected, a - @since, b - @since)
  }

  if not @reaches(cutoff, @last_tick) { return none }

  var low: Tick = @since, high: Tick = @last_tick
  while low < high {
    // The first tick that reaches the cutoff is always from low to high.
    invariant @since <= low <= high <= @last_tick and @reaches(cutoff, high)
    invariant low == @since or not @reaches(cutoff, low - 1)
    decreases high - low

    middle = low + (high - low) / 2
    if @reaches(cutoff, middle) { high = middle } else { low = middle + 1 }
  }

  Alarm { last_heard: @since, raised: low, cleared: if @is_broken { @last_tick + 1 } else { none } }
}

fn Silence.reaches(self, cutoff: F64, tick: Tick) -> Bool {
  require @since <= tick

  @expected.lateness(tick - @since) >= cutoff
}

// The claims don't use `reaches`, so that a slip there can't change them too.
spec fn is_overdue(silence: Silence, cutoff: F64, tick: Tick) -> Bool {
  tick >= silence.since and cutoff <= silence.expected.lateness(tick - silence.since)
}

pub spec fn Alarm.stands_at(self, tick: Int) -> Bool {
  @raised <= tick and if @cleared is some(cleared) { tick < cleared }
}

pub spec fn heard_by(beats: [Tick], tick: Int) -> [Tick] { beats.filter(beat => beat <= tick) }

// Heartbeat i is the last one to have arrived by this tick.
pub spec fn is_latest(beats: [Tick], i: Int, tick: Int) -> Bool {
  0 <= i < beats.size and beats[i] <= tick and if i + 1 < beats.size { tick < beats[i + 1] }
}

// The suspicion of a detector that lives through the trace, and so has only the heartbeats so far.
pub spec fn suspicion_at(detector: Detector, answers: Answers, beats: [Tick], tick: Tick) -> F64 {
  heard = heard_by(beats, tick)
  latest = heard.last() else return 0.0
  expected = trained(detector.untrained, heard).forecast()
  suspicion_of(detector.setting, answers, expected.lateness(tick - latest))
}

pub spec fn is_suspected(detector: Detector, answers: Answers, beats: [Tick], tick: Tick) -> Bool {
  suspicion_at(detector, answers, beats, tick) >= detector.setting.threshold
}

// The silence runs from heartbeat i to just before the next, and its forecast comes from the
// heartbeats up to i alone.
pub spec fn follows_beat(
  silence: Silence,
  untrained: Forecaster,
  beats: Beats,
  i: Int,
  end: Tick,
) -> Bool {
  0 <= i < beats.size
    and silence.since == beats[i]
    and silence.is_broken == (i + 1 < beats.size)
    and silence.last_tick == (if silence.is_broken { beats[i + 1] - 1 } else { end })
    and can_learn(untrained, beats[..i + 1])
    and trained(untrained, beats[..i + 1]).forecast() returns _
    and identical(silence.expected, trained(untrained, beats[..i + 1]).forecast())
}

// The forecaster after it has heard these heartbeats.
spec fn trained(untrained: Forecaster, heard: [Tick]) -> Forecaster {
  if heard.size < 2 { return untrained }
  before = trained(untrained, heard[..heard.size - 1])
  gap = heard[heard.size - 1] - heard[heard.size - 2]
  if gap > 0 { with_gap(before, gap) } else { before }
}
