import ./detector { Setting }
import ./trace { Period, Tick }

const any_setting = Setting { model: :fixed, threshold: 1.0 }

// Returns the cells of a score's row, for a machine that was healthy for this long.
fn row(score: Score, healthy_ticks: Period) -> List<Text> {
  sample = trace.parse("interval 1\nend {healthy_ticks}\nbeat a 0\ncrash a {healthy_ticks}")
  report = render(sample, [score], 0)
  report.lines()[4].words().map(word => Text(word))
}

// The text is within half of its last place of the true ratio, and a tie has gone up.
fn expect_rounded(text: Str, places: Size, numerator: i128, denominator: i128) {
  expect text.cut('.').1?.size == places
  units = i128.parse(text.replace(".", ""))
  error = units * denominator - numerator * Int(10).pow(places)
  expect -denominator < 2 * error <= denominator
}

test "a mean delay is rounded correctly, however large it is" (first: Tick, rest: List<Tick>) {
  delays = [first] + rest
  total_delay = delays.sum(delay => i128(delay))
  score = Score { setting: any_setting, detected: delays.size, total_delay }
  expect_rounded(row(score, 1)[4], 1, total_delay, delays.size)
}

fn expect_share(wrong_ticks: Period, healthy_ticks: Period) {
  share = row(Score { setting: any_setting, detected: 1, wrong_ticks }, healthy_ticks)[2]
  if 10_000 * i128(wrong_ticks) < healthy_ticks {
    expect share == "<0.01%"
  } else {
    expect_rounded(share.trim_suffix("%"), 2, 100 * i128(wrong_ticks), healthy_ticks)
  }
}

test "the time accused is rounded correctly" (a: Period, b: Period) {
  expect_share(min(a, b), max(a, b))
}

test "the time accused is rounded correctly at each half of a hundredth" {
  for wrong_ticks in 1..=400 { expect_share(wrong_ticks, 20_000) }
}
