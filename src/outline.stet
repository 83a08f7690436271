// Boils a machine's replay down to what decides its false alarms and its delay. A forecast doesn't
// depend on the threshold, so one replay is enough to judge every threshold of a model.
part proofs/outline

import ./curve { Finite }
import ./detector { Detector }
import ./forecast { Forecaster }
import ./judge { Fate }
import ./replay { Silence }
import ./trace { Machine, Tick }

pub type Outline {
  peaks: List<Finite>,  // The greatest lateness that each silence reached in health, sorted.
  last: Silence,        // Only an alarm in this one is never cleared, and so can detect a crash.
  pub readonly crash: Tick?,
}
  claim every later in 0..@peaks.size {
    every earlier in 0..later { @peaks[earlier] <= @peaks[later] }
  }

pub fn Outline.new(untrained: Forecaster, machine: Machine, end: Tick) -> Outline {
  // It judges each threshold just as a replay with that threshold would be judged.
  claim every detector: Detector {
    if identical(detector.untrained, untrained) { result.agrees_with(detector, machine, end) }
  }

  all = replay.silences(untrained, machine.beats, end)
  prove every cutoff: F64 {
    all.filter_map(silence => healthy_peak(silence, machine.crash)).count(peak => peak >= cutoff)
      == all
        .filter_map(silence => silence.alarm(cutoff))
        .count(alarm => judge.is_false(alarm, machine.crash))
  } by {
    peaks_count_false_alarms(all, machine.crash, cutoff)
  }

  prove every cutoff: F64 {
    judge.fate(all.filter_map(silence => silence.alarm(cutoff)), machine.crash)
      == last_fate(all[all.size - 1], machine.crash, cutoff)
  } by {
    last_silence_decides(all, machine.crash, cutoff)
  }

  Outline {
    peaks: all.filter_map(silence => healthy_peak(silence, machine.crash)).sorted(),
    last: all[all.size - 1],
    crash: machine.crash,
  }
}

// Returns none if the machine had crashed by the start of the silence.
fn healthy_peak(silence: Silence, crash: Tick?) -> Finite? {
  last_healthy = if crash is some(tick) {
    min(tick - 1, silence.last_tick)
  } else {
    silence.last_tick
  }

  if last_healthy < silence.since { return none }
  silence.expected.lateness(last_healthy - silence.since)
}

pub fn Outline.false_alarms(self, cutoff: F64) -> Int {
  claim result == @peaks_reaching(cutoff)

  @peaks.size - @peaks.partition_point(peak => not (peak >= cutoff))
}

pub fn Outline.fate(self, cutoff: F64) -> Fate { last_fate(@last, @crash, cutoff) }

fn last_fate(last: Silence, crash: Tick?, cutoff: F64) -> Fate {
  crashed = crash else return :survived
  alarm = last.alarm(cutoff) else return :missed
  :detected(max(alarm.raised - crashed, 0))
}

pub spec fn Outline.agrees_with(self, detector: Detector, machine: Machine, end: Tick) -> Bool {
  @crash == machine.crash
    and if replay.alarms(detector, machine.beats, end) returns alarms {
      @peaks_reaching(detector.cutoff)
          == alarms.count(alarm => judge.is_false(alarm, machine.crash))
        and @fate(detector.cutoff) == judge.fate(alarms, machine.crash)
    }
}

pub spec fn Outline.peaks_reaching(self, cutoff: F64) -> Int {
  @peaks.count(peak => peak >= cutoff)
}

pub spec fn Outline.delay(self, cutoff: F64) -> Int {
  if @fate(cutoff) is :detected(delay) { delay } else { 0 }
}

// Whatever reaches the second cutoff has reached the first.
pub spec fn is_no_higher(first: F64, second: F64) -> Bool {
  every lateness: Finite {
    if lateness >= second { lateness >= first }
  }
}

pub proof fn patience_trades_alarms_for_delay(outline: Outline, keen: F64, patient: F64) {
  require is_no_higher(keen, patient)

  claim outline.peaks_reaching(patient) <= outline.peaks_reaching(keen)
  claim if outline.fate(patient) is :detected(later) {
    outline.fate(keen) is :detected(sooner) and sooner <= later
  }

  if outline.last.alarm(patient) is some(alarm) {
    prove outline.last.expected.lateness(alarm.raised - outline.last.since) >= patient
  }
}
