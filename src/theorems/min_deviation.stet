// The theorems about the minimum deviation. Nothing has to call them.
part of replay

// A machine's minimum deviation comes from the briefing and its own heartbeats so far, and so from
// no other machine's.
pub proof fn min_deviation_is_its_own(
  model: Model,
  briefing: Briefing,
  beats: Beats,
  end: Tick,
  i: Int,
) {
  require 0 <= i < beats.size, beats[beats.size - 1] <= end

  spec untrained = Forecaster.new(model, briefing)
  spec heard = beats[..i + 1]
  claim if silences(untrained, beats, end) returns all {
    forecaster = trained(untrained, heard)
    identical(all[i].expected, forecaster.forecast())
      and is_min_deviation_for(forecaster.min_deviation, briefing, heard)
  }

  if can_learn(untrained, heard) { measures_as_it_hears(model, briefing, heard) }
}

spec fn is_min_deviation_for(used: Int, briefing: Briefing, heard: [Tick]) -> Bool {
  match briefing.min_deviation {
    :ticks(given) => used == given
    :auto if heard.size < 11 => used == max(briefing.interval / 20, 1)
    :auto => is_half_the_range(used, gaps_between(heard[..11]))
  }
}

spec fn gaps_between(heard: [Tick]) -> [Int] {
  range_list(1, heard.size).map(i => heard[i] - heard[i - 1])
}

proof fn measures_as_it_hears(model: Model, briefing: Briefing, heard: [Tick]) {
  require heard.size > 0, can_learn(Forecaster.new(model, briefing), heard)

  spec now = trained(Forecaster.new(model, briefing), heard)
  claim is_min_deviation_for(now.min_deviation, briefing, heard)
  claim (now.first_gaps is not none) == (briefing.min_deviation is :auto and heard.size < 11)
  claim if now.first_gaps is some(gaps) { gaps == gaps_between(heard) }

  if heard.size > 1 {
    measures_as_it_hears(model, briefing, heard[..heard.size - 1])
  }
}

// No minimum deviation, whether given or measured, changes a fixed or an exponential replay.
pub proof fn only_normal_uses_min_deviation(
  model: Model,
  briefing: Briefing,
  other: Briefing,
  beats: Beats,
  end: Tick,
) {
  require model is not :normal(_), briefing.interval == other.interval, beats[beats.size - 1] <= end

  spec first = Forecaster.new(model, briefing)
  spec second = Forecaster.new(model, other)
  claim if silences(first, beats, end) returns ours
      and silences(second, beats, end) returns theirs {
    identical(ours, theirs)
  }

  if silences(first, beats, end) returns ours and silences(second, beats, end) returns theirs {
    prove every i in 0..beats.size { identical(ours[i], theirs[i]) } by {
      prove follows_beat(ours[i], first, beats, i, end)
      prove follows_beat(theirs[i], second, beats, i, end)
      learn_alike(first, second, beats[..i + 1])
    }
  }
}

proof fn learn_alike(ours: Forecaster, theirs: Forecaster, heard: [Tick]) {
  require ours.is_alike(theirs), can_learn(ours, heard), can_learn(theirs, heard)

  claim trained(ours, heard).is_alike(trained(theirs, heard))

  if heard.size > 1 { learn_alike(ours, theirs, heard[..heard.size - 1]) }
}
