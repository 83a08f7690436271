// Boils a machine's replay down to what decides its false alarms and its delay. A forecast doesn't
// depend on the threshold, so one replay is enough to judge every threshold of a model.
import ./curve { Finite }
import ./forecast { Forecaster }
import ./judge { Fate }
import ./replay { Silence }
import ./trace { Machine, Tick }

pub type Outline {
  peaks: List<Finite>,  // The greatest lateness that each silence reached in health, sorted.
  last: Silence,        // Only an alarm in this one is never cleared, and so can detect a crash.
  pub readonly crash: Tick?,
}

pub fn Outline.new(untrained: Forecaster, machine: Machine, end: Tick) -> Outline {
  all = replay.silences(untrained, machine.beats, end)
  Outline {
    peaks: all.filter_map(silence => healthy_peak(silence, machine.crash)).sorted(),
    last: all[all.size - 1],
    crash: machine.crash,
  }
}

// Returns none if the machine had crashed by the start of the silence.
fn healthy_peak(silence: Silence, crash: Tick?) -> Finite? {
  last_healthy = if crash is some(tick) {
    min(tick - 1, silence.last_tick)
  } else {
    silence.last_tick
  }

  if last_healthy < silence.since { return none }
  silence.expected.lateness(last_healthy - silence.since)
}

pub fn Outline.false_alarms(self, cutoff: F64) -> Int {
  @peaks.size - @peaks.partition_point(peak => not (peak >= cutoff))
}

pub fn Outline.fate(self, cutoff: F64) -> Fate {
  crash = @crash else return :survived
  alarm = @last.alarm(cutoff) else return :missed
  judge.fate([alarm], crash)
}
