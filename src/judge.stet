// Holds a detector's alarms up against the true crash times, after its replay is over.
import ./curve { Answers }
import ./detector { Detector, Setting }
import ./replay { Alarm, is_suspected }
import ./trace { Machine, Tick, Trace }

pub type Fate = survived | missed | detected(delay: Tick)

// How one detector did on one machine.
pub data Judgment {
  false_alarms: Int,
  wrong_ticks: Int,  // How long the machine stood accused while it was healthy.
  fate: Fate,
}

// How one detector did on a whole trace.
pub data Score {
  setting: Setting,
  false_alarms: Int = 0,
  wrong_ticks: i128 = 0,
  missed: Int = 0,
  detected: Int = 0,
  total_delay: i128 = 0,
  worst_delay: Tick = 0,
}

pub fn is_false(alarm: Alarm, crash: Tick?) -> Bool {
  if crash is some(tick) { alarm.raised < tick } else { true }
}

// Only an alarm that's never cleared detects a crash, since a detector that hears a last delayed
// heartbeat trusts the machine again.
pub fn fate(alarms: [Alarm], crash: Tick?) -> Fate {
  crashed = crash else return :survived
  standing = alarms.first_where(alarm => alarm.cleared is none) else return :missed
  :detected(max(standing.raised - crashed, 0))
}

// Returns the first tick at which the machine is no longer seen to be healthy.
fn healthy_until(machine: Machine, end: Tick) -> Int { machine.crash else (end + 1) }

pub fn judge(machine: Machine, alarms: [Alarm], end: Tick) -> Judgment {
  // Every accusation of a healthy machine is a false alarm, and no other is.
  claim result.false_alarms == alarms.count(alarm => is_healthy(machine, alarm.raised))

  // A crash is never overlooked, and is only detected by an alarm that stands to the end.
  claim (result.fate is :survived) == (machine.crash is none)
  claim (result.fate is :missed)
    == (machine.crash is not none and every alarm in alarms { alarm.cleared is not none })
  claim if result.fate is :detected(delay) and machine.crash is some(crash) {
    any alarm in alarms {
      alarm.cleared is none and crash + delay == max(alarm.raised, crash)
    }
  }

  claim if result.fate is :detected(delay) { delay == delay_of(machine, alarms) }

  mistakes = alarms.filter(alarm => is_false(alarm, machine.crash))
  until = healthy_until(machine, end)
  Judgment {
    false_alarms: mistakes.size,
    wrong_ticks: mistakes.sum(alarm => min(alarm.cleared else until, until) - alarm.raised),
    fate: fate(alarms, machine.crash),
  }
}

pub spec fn is_healthy(machine: Machine, tick: Tick) -> Bool {
  not (machine.crash is some(crash) and crash <= tick)
}

// The time from a crash to the alarm that's never cleared, or 0 if either is lacking.
pub spec fn delay_of(machine: Machine, alarms: [Alarm]) -> Int {
  crash = machine.crash else return 0
  at = alarms.find_where(alarm => alarm.cleared is none) else return 0
  max(alarms[at].raised, crash) - crash
}

pub fn score(detector: Detector, trace: Trace) -> Score {
  claim identical(result.setting, detector.setting)

  // The totals are those of the alarms that the detector raises for each machine.
  claim result.false_alarms == trace.machines.sum(machine => {
    replay.alarms(detector, machine.beats, trace.end)
      .count(alarm => is_healthy(machine, alarm.raised))
  })

  claim result.missed == trace.machines.count(machine => {
    machine.crash is not none
      and replay.alarms(detector, machine.beats, trace.end).all(alarm => alarm.cleared is not none)
  })

  claim result.missed + result.detected
    == trace.machines.count(machine => machine.crash is not none)
  claim result.total_delay == trace.machines.sum(machine => {
    delay_of(machine, replay.alarms(detector, machine.beats, trace.end))
  })

  // A setting with a clean record never suspects a healthy machine, and ends up suspecting each one
  // that crashed.
  claim every answers: Answers {
    every machine in trace.machines {
      every tick in machine.beats[0]..=trace.end {
        if detector.is_calibrated(answers)
            and result.false_alarms == 0
            and is_healthy(machine, tick) {
          not is_suspected(detector, answers, machine.beats, tick)
        }
      }
    }
  }

  claim every answers: Answers {
    every machine in trace.machines {
      if detector.is_calibrated(answers) and result.missed == 0 and machine.crash is not none {
        is_suspected(detector, answers, machine.beats, trace.end)
      }
    }
  }

  total(detector.setting, trace.machines.map(machine => {
    judge(machine, replay.alarms(detector, machine.beats, trace.end), trace.end)
  }))
}

fn total(setting: Setting, judgments: [Judgment]) -> Score {
  claim identical(result.setting, setting)
  claim result.false_alarms == judgments.sum(judgment => judgment.false_alarms)
  claim result.missed == judgments.count(judgment => judgment.fate is :missed)
  claim result.missed + result.detected
    == judgments.count(judgment => judgment.fate is not :survived)
  claim result.total_delay
    == judgments.sum(judgment => if judgment.fate is :detected(delay) { Int(delay) } else { 0 })

  var sum = Score { setting }
  for judgment in judgments {
    sum.false_alarms += judgment.false_alarms
    sum.wrong_ticks += judgment.wrong_ticks
    match judgment.fate {
      :survived => {}
      :missed => sum.missed += 1
      :detected(delay) => {
        sum.detected += 1
        sum.total_delay += delay
        sum.worst_delay = max(sum.worst_delay, delay)
      }
    }
  }

  sum
}

// Returns how long the machines were watched while they were healthy, in all.
pub fn healthy_ticks(trace: Trace) -> i128 {
  trace.machines.sum(machine => i128(max(healthy_until(machine, trace.end) - machine.beats[0], 0)))
}
