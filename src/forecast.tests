fn after(model: Model, interval: Period, gaps: [Gap]) -> Forecast {
  var forecaster = Forecaster.new(model, Briefing { interval, min_deviation: :ticks(1) })
  for gap in gaps { forecaster.learn(gap) }
  forecaster.forecast()
}

test "a fixed forecast measures a silence in ticks, whatever it has heard" {
  expect after(:fixed, 100, [7, 900]).lateness(42) == 42.0
}

test "an adaptive forecast starts from the interval" {
  expect after(:normal(10), 100, []) == Forecast { center: 100.0, scale: 25.0 }
  expect after(:exponential(10), 100, []).lateness(100).is_near(0.4342944819032518, 1e-15)
}

test "a perfectly regular machine gets the least deviation" {
  var forecaster = Forecaster.new(:normal(2), Briefing { interval: 100, min_deviation: :ticks(7) })
  for _ in 0..2 { forecaster.learn(100) }
  expect forecaster.forecast() == Forecast { center: 100.0, scale: 7.0 }
}

test "a huge gap leaves no trace once it's out of the window" {
  expect after(:normal(2), 100, [max_tick - 30, 10, 20]) == Forecast { center: 15.0, scale: 5.0 }
}

test "a small spread around a huge mean isn't lost" {
  gap = max_tick / 2 - 10
  expect after(:normal(2), max_tick, [gap - 3, gap + 3])
    == Forecast { center: F64(gap), scale: 3.0 }
}

type SmallGap = Int where 1 <= it <= 5000
type SmallWindow = Int where 2 <= it <= 6

test "the forecast matches the textbook's mean and deviation" (
  gaps: List<SmallGap>,
  window: SmallWindow,
) {
  recent = ([75.0, 125.0] + gaps.map(gap => F64(gap))).last_items(window)
  mean = recent.sum() / F64(recent.size)
  deviation = (recent.map(gap => (gap - mean) * (gap - mean)).sum() / F64(recent.size)).sqrt()

  normal = after(:normal(window), 100, gaps.map(gap => Gap(gap)))
  expect normal.center == mean and normal.scale.is_near(max(deviation, 1.0), 1e-9)

  exponential = after(:exponential(window), 100, gaps.map(gap => Gap(gap)))
  expect exponential.lateness(30).is_near(-(-30.0 / mean).exp().log10(), 1e-9)
}

// With a window of 2, two equal gaps have no deviation, so the scale after them is the minimum.
fn auto_scale(interval: Period, gaps: [Gap]) -> F64 {
  var forecaster = Forecaster.new(:normal(2), Briefing { interval, min_deviation: :auto })
  for gap in gaps { forecaster.learn(gap) }
  forecaster.forecast().scale
}

fn steady(count: Size) -> List<Gap> { List.filled(count, Gap(100)) }

test "auto has the default for nine gaps, and half their range from the tenth" {
  expect auto_scale(100, [125, 80] + steady(7)) == 5.0
  expect auto_scale(100, [125, 80] + steady(8)) == 22.0
}

test "auto measures the tenth gap, and no later one" {
  expect auto_scale(100, steady(9) + [140, 900] + steady(each(2, 9, 30))) == 20.0
}

test "auto leaves out the guessed gaps, and gives at least 1" {
  expect auto_scale(100, steady(10)) == 1.0
  expect auto_scale(100, [101] + steady(9)) == 1.0
}

test "auto can measure the widest range" {
  expect auto_scale(max_tick, [max_tick, 1] + steady(8)) == F64(max_tick / 2 - 1)
}

test "a minimum deviation prints as it's read" (min_deviation: MinDeviation) {
  expect MinDeviation.read("{min_deviation}") == min_deviation
}
