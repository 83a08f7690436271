// The lemmas that the search's claims are proved from.
part of search

proof fn outcome_is_score(search: Search, detector: Detector, trace: Trace) {
  require search.outlines.size == trace.machines.size
  require every machine in trace.machines {
    replay.alarms(detector, machine.beats, trace.end) returns _
  }

  require every i, machine in trace.machines {
    search.outlines[i].agrees_with(detector, machine, trace.end)
  }

  claim if judge.score(detector, trace) returns score {
    identical(search.outcome(detector), outcome_of(score))
  }

  if judge.score(detector, trace) returns score {
    prove every i, machine in trace.machines {
      search.outlines[i].peaks_reaching(detector.cutoff)
        == replay.alarms(detector, machine.beats, trace.end)
          .count(alarm => judge.is_healthy(machine, alarm.raised))
    }

    prove every i, machine in trace.machines {
      search.outlines[i].fate(detector.cutoff)
        == judge.fate(replay.alarms(detector, machine.beats, trace.end), machine.crash)
    }

    prove every i, machine in trace.machines {
      search.outlines[i].delay(detector.cutoff)
        == judge.delay_of(machine, replay.alarms(detector, machine.beats, trace.end))
    }

    prove search.outcome(detector).crashes == score.missed + score.detected
    prove search.outcome(detector).false_alarms == score.false_alarms
    prove search.outcome(detector).missed == score.missed
    prove search.outcome(detector).total_delay == score.total_delay
  }
}

// The second has no more false alarms, and is no quicker.
spec fn is_as_patient(first: Outcome, second: Outcome) -> Bool {
  first.threshold <= second.threshold
    and first.false_alarms >= second.false_alarms
    and if second.missed == 0 {
      first.missed == 0 and first.total_delay <= second.total_delay
    }
}

proof fn thresholds_rise(model: Model, a: Setting, b: Setting, low: Step, high: Step) {
  require is_candidate(a, model, low), is_candidate(b, model, high), low <= high

  claim a.threshold <= b.threshold
}

proof fn two_steps_are_in_order(
  search: Search,
  answers: Answers,
  keen: Detector,
  low: Step,
  patient: Detector,
  high: Step,
) {
  require search.is_at(keen, low, answers), search.is_at(patient, high, answers), low <= high

  claim is_as_patient(search.outcome(keen), search.outcome(patient))

  thresholds_rise(search.model, keen.setting, patient.setting, low, high)
  prove is_no_higher(keen.cutoff, patient.cutoff)
  prove every each in search.outlines {
    each.peaks_reaching(patient.cutoff) <= each.peaks_reaching(keen.cutoff)
      and if each.fate(patient.cutoff) is not :missed {
        each.fate(keen.cutoff) is not :missed
          and each.delay(keen.cutoff) <= each.delay(patient.cutoff)
      }
  } by {
    outline.patience_trades_alarms_for_delay(each, keen.cutoff, patient.cutoff)
  }
}

proof fn steps_are_in_order(search: Search) {
  claim every answers: Answers {
    every keen: Detector {
      every low: Step {
        every patient: Detector {
          every high: Step {
            if search.is_at(keen, low, answers)
                and search.is_at(patient, high, answers)
                and low <= high {
              is_as_patient(search.outcome(keen), search.outcome(patient))
            }
          }
        }
      }
    }
  } by {
    two_steps_are_in_order(search, answers, keen, low, patient, high)
  }
}
