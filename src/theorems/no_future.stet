// The theorem that a detector never sees future heartbeats. Nothing has to call it.
part of replay

// If two machines' heartbeats have been the same up to now, each alarm that one has had so far has
// been raised for the other too, whatever comes next and wherever their traces end.
pub proof fn alarms_ignore_the_future(
  detector: Detector,
  answers: Answers,
  now: Tick,
  beats: Beats,
  end: Tick,
  other: Beats,
  other_end: Tick,
) {
  require detector.is_calibrated(answers), heard_by(beats, now) == heard_by(other, now)
  require beats[beats.size - 1] <= end, other[other.size - 1] <= other_end, now <= other_end

  claim if alarms(detector, beats, end) returns ours
      and alarms(detector, other, other_end) returns theirs {
    every alarm in ours {
      if alarm.raised <= now {
        any twin in theirs {
          twin.raised == alarm.raised and twin.last_heard == alarm.last_heard
        }
      }
    }
  }

  prove every tick in 0..=now { heard_by(beats, tick) == heard_by(other, tick) } by {
    heard_earlier(beats, tick, now)
    heard_earlier(other, tick, now)
  }

  // So the two machines have been suspected at the same ticks.
  prove every tick in 0..=now {
    is_suspected(detector, answers, beats, tick) == is_suspected(detector, answers, other, tick)
  }

  if alarms(detector, beats, end) returns ours
      and alarms(detector, other, other_end) returns theirs {
    prove every alarm in ours {
      if alarm.raised <= now {
        any twin in theirs {
          twin.raised == alarm.raised and twin.last_heard == alarm.last_heard
        }
      }
    } by {
      last_heard_is_latest(alarm, beats, alarm.raised)
      prove other[0] <= alarm.raised

      // So one of the other's alarms stands then. Without these steps, the search is far longer.
      prove is_suspected(detector, answers, other, alarm.raised)
      prove any twin in theirs { twin.stands_at(alarm.raised) }
      prove every twin in theirs {
        if twin.stands_at(alarm.raised) {
          twin.last_heard == alarm.last_heard and twin.raised == alarm.raised
        }
      } by {
        last_heard_is_latest(twin, other, alarm.raised)
        prove is_suspected(detector, answers, other, twin.raised)
      }
    }
  }
}

proof fn heard_earlier(beats: [Tick], tick: Int, now: Int) {
  require tick <= now

  claim heard_by(beats, tick) == heard_by(heard_by(beats, now), tick)
}

proof fn last_heard_is_latest(alarm: Alarm, beats: Beats, tick: Int) {
  require any i in 0..beats.size { beats[i] == alarm.last_heard and is_latest(beats, i, tick) }

  claim heard_by(beats, tick).last() == alarm.last_heard

  prove every i in 0..beats.size {
    if is_latest(beats, i, tick) { heard_by(beats, tick) == beats[..i + 1] }
  } by {
    heard_in_silence(beats, i, tick)
  }
}
