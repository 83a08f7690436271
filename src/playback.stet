// Reads a detector's suspicion of one machine at any tick, for `watch`.
import ./curve { Answers, library_gave }
import ./detector { Detector, suspicion_never_falls, suspicion_of }
import ./replay { Silence, follows_beat, heard_by, is_latest, silences, suspicion_at }
import ./trace { Beats, Tick }

pub type Playback {
  pub readonly detector: Detector,
  pub readonly beats: read Beats,
  end: Tick,
  silences: List<Silence>,
}
  claim @silences.size == @beats.size
  claim every i in 0..@beats.size {
    follows_beat(@silences[i], @detector.untrained, @beats, i, @end)
  }

pub fn Playback.new(detector: Detector, beats: Beats, end: Tick) -> Playback {
  claim identical(result.detector, detector) and result.beats == beats

  Playback { detector, beats, end, silences: silences(detector.untrained, beats, end) }
}

// Returns the silence that this tick is in.
pub fn Playback.silence_at(self, tick: Tick) -> Silence {
  require @beats[0] <= tick

  claim result.since <= tick and heard_by(@beats, tick).last() == result.since
  claim every answers: Answers {
    suspicion_of(@detector.setting, answers, result.expected.lateness(tick - result.since))
      == suspicion_at(@detector, answers, @beats, tick)
  }

  @silences[latest_beat(@beats, tick)]
}

pub data Reading { suspicion: F64, is_alarmed: Bool }

pub fn Playback.read(self, tick: Tick) -> Reading {
  require @beats[0] <= tick

  // By the claim on `silence_at`, this is `suspicion_at`, which knows nothing of the future.
  claim every answers: Answers {
    if library_gave(answers) {
      current = @silence_at(tick)
      result.suspicion
        == suspicion_of(@detector.setting, answers, current.expected.lateness(tick - current.since))
    }
  }

  claim result.is_alarmed == (@detector.setting.threshold <= result.suspicion)

  current = @silence_at(tick)
  suspicion = @detector.suspicion(current.expected, tick - current.since)
  Reading { suspicion, is_alarmed: suspicion >= @detector.setting.threshold }
}

// Returns the position of the last heartbeat to have arrived by this tick.
pub fn latest_beat(beats: Beats, tick: Tick) -> Int {
  require beats[0] <= tick

  claim is_latest(beats, result, tick) and heard_by(beats, tick) == beats[..result + 1]

  latest = beats.partition_point(beat => beat <= tick) - 1
  proof replay.heard_in_silence(beats, latest, tick)

  latest
}

// A later reading is never lower, unless a heartbeat has arrived in between.
pub proof fn readings_never_fall(playback: Playback, answers: Answers, earlier: Tick, later: Tick) {
  require playback.beats[0] <= earlier <= later
  require every beat in playback.beats { beat <= earlier or later < beat }

  claim suspicion_at(playback.detector, answers, playback.beats, earlier)
    <= suspicion_at(playback.detector, answers, playback.beats, later)

  replay.heard_in_some_silence(playback.beats, earlier)
  prove every i in 0..playback.beats.size {
    if is_latest(playback.beats, i, earlier) {
      suspicion_at(playback.detector, answers, playback.beats, earlier)
        <= suspicion_at(playback.detector, answers, playback.beats, later)
    }
  } by {
    // Both ticks are in the same silence, so they have the same forecast.
    replay.heard_in_silence(playback.beats, i, earlier)
    replay.heard_in_silence(playback.beats, i, later)
    spec current = playback.silences[i]
    suspicion_never_falls(
      playback.detector.setting,
      answers,
      current.expected,
      earlier - current.since,
      later - current.since,
    )
  }
}
