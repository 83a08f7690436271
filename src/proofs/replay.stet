// The lemmas that the replay's claims are proved from.
part of replay

proof fn beats_rise(beats: Beats) {
  claim every later in 0..beats.size {
    every earlier in 0..later { beats[earlier] < beats[later] }
  }
}

pub proof fn heard_in_silence(beats: Beats, i: Int, tick: Int) {
  require is_latest(beats, i, tick)

  claim heard_by(beats, tick) == beats[..i + 1]

  beats_rise(beats)
  filter_all(beats[..i + 1], beat => beat <= tick)
}

pub proof fn heard_in_some_silence(beats: Beats, tick: Int) {
  require beats[0] <= tick

  claim any i in 0..beats.size { is_latest(beats, i, tick) }
}

proof fn alarms_keep_order(all: [Silence], cutoff: F64) {
  require every later in 0..all.size {
    every earlier in 0..later { all[earlier].since < all[later].since }
  }

  spec found = all.filter_map(silence => silence.alarm(cutoff))
  claim every later in 0..found.size {
    every earlier in 0..later { found[earlier].last_heard < found[later].last_heard }
  }

  if all.size > 0 { alarms_keep_order(all[..all.size - 1], cutoff) }
}

proof fn heard_earlier(beats: [Tick], tick: Int, now: Int) {
  require tick <= now

  claim heard_by(beats, tick) == heard_by(heard_by(beats, now), tick)
}

proof fn last_heard_is_latest(alarm: Alarm, beats: Beats, tick: Int) {
  require any i in 0..beats.size { beats[i] == alarm.last_heard and is_latest(beats, i, tick) }

  claim heard_by(beats, tick).last() == alarm.last_heard

  prove every i in 0..beats.size {
    if is_latest(beats, i, tick) { heard_by(beats, tick) == beats[..i + 1] }
  } by {
    heard_in_silence(beats, i, tick)
  }
}

// No sum overflows as it hears these heartbeats. If one did, `trained` would mean nothing.
spec fn can_learn(untrained: Forecaster, heard: [Tick]) -> Bool {
  if heard.size < 2 { return true }
  before = heard[..heard.size - 1]
  gap = heard[heard.size - 1] - heard[heard.size - 2]
  can_learn(untrained, before) and gap > 0 and with_gap(trained(untrained, before), gap) returns _
}

proof fn measures_as_it_hears(model: Model, briefing: Briefing, heard: [Tick]) {
  require heard.size > 0, can_learn(Forecaster.new(model, briefing), heard)

  spec now = trained(Forecaster.new(model, briefing), heard)
  claim is_min_deviation_for(now.min_deviation, briefing, heard)
  claim (now.first_gaps is not none) == (briefing.min_deviation is :auto and heard.size < 11)
  claim if now.first_gaps is some(gaps) { gaps == gaps_between(heard) }

  if heard.size > 1 {
    measures_as_it_hears(model, briefing, heard[..heard.size - 1])
  }
}

proof fn learn_alike(ours: Forecaster, theirs: Forecaster, heard: [Tick]) {
  require ours.is_alike(theirs), can_learn(ours, heard), can_learn(theirs, heard)

  claim trained(ours, heard).is_alike(trained(theirs, heard))

  if heard.size > 1 { learn_alike(ours, theirs, heard[..heard.size - 1]) }
}
