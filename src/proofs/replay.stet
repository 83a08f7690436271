// The lemmas and helpers that the replay's claims are proved from.
part of replay

proof fn beats_rise(beats: Beats) {
  claim every later in 0..beats.size {
    every earlier in 0..later { beats[earlier] < beats[later] }
  }
}

pub proof fn heard_in_silence(beats: Beats, i: Int, tick: Int) {
  require is_latest(beats, i, tick)

  claim heard_by(beats, tick) == beats[..i + 1]

  beats_rise(beats)
  filter_all(beats[..i + 1], beat => beat <= tick)
}

pub proof fn heard_in_some_silence(beats: Beats, tick: Int) {
  require beats[0] <= tick

  claim any i in 0..beats.size { is_latest(beats, i, tick) }
}

proof fn alarms_keep_order(all: [Silence], cutoff: F64) {
  require every later in 0..all.size {
    every earlier in 0..later { all[earlier].since < all[later].since }
  }

  spec found = all.filter_map(silence => silence.alarm(cutoff))
  claim every later in 0..found.size {
    every earlier in 0..later { found[earlier].last_heard < found[later].last_heard }
  }

  if all.size > 0 { alarms_keep_order(all[..all.size - 1], cutoff) }
}

// Only specs call this, so it never runs. It can't be a spec function itself, since `can_learn` has
// to ask whether it returns.
fn with_gap(forecaster: Forecaster, gap: Period) -> Forecaster {
  var next = forecaster
  next.learn(gap)
  next
}

// No sum overflows as it hears these heartbeats. If one did, `trained` would mean nothing.
spec fn can_learn(untrained: Forecaster, heard: [Tick]) -> Bool {
  if heard.size < 2 { return true }
  before = heard[..heard.size - 1]
  gap = heard[heard.size - 1] - heard[heard.size - 2]
  can_learn(untrained, before) and gap > 0 and with_gap(trained(untrained, before), gap) returns _
}
