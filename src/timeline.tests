import ./detector { detector_for }
import ./forecast { Briefing }
import ./trace { max_tick }

test "suspicion is cut short, and keeps to its column" {
  expect [0.0, 1e-300, 7.9999, 8.0, 999999.9999, 1e6, 3.47499e30].map(x => format_suspicion(x))
    == ["0.000", "0.000", "7.999", "8.000", "999999.999", "1.000e6", "3.474e30"]
}

// The number that a reader takes the printed form to be.
fn as_printed(suspicion: F64) -> F64 {
  format_suspicion(suspicion).to_float() else panic("it should print as a number")
}

fn expect_faithful(lower: F64, higher: F64) {
  expect as_printed(lower) <= as_printed(higher)
  for suspicion in [lower, higher] {
    // It's short by at most one in its last place.
    last_place = if suspicion < 1e6 { 0.001 } else { as_printed(suspicion) / 1000.0 }
    expect as_printed(suspicion) <= suspicion
    expect suspicion - as_printed(suspicion) <= last_place * (1.0 + 1e-6)
    expect format_suspicion(suspicion).size <= suspicion_width
  }
}

type Suspicion = F64 where 0.0 <= it <= F64.max_value()
type NearMillion = F64 where 999_990.0 <= it <= 1_002_000.0

test "printed suspicion never falls, and is never overstated" (a: Suspicion, b: Suspicion) {
  expect_faithful(min(a, b), max(a, b))
}

test "printed suspicion never falls where it takes an exponent" (a: NearMillion, b: NearMillion) {
  expect_faithful(min(a, b), max(a, b))
}

// Tries each float with the next, from a few below this number to a few above.
fn expect_faithful_around(number: Str) {
  var suspicion = number.to_float() else panic("not a number")
  for _ in 0..4 { suspicion = suspicion.nextafter(0.0) }
  for _ in 0..8 {
    next = suspicion.nextafter(F64.infinity())
    expect_faithful(suspicion, next)
    suspicion = next
  }
}

type Digits = Int where 1000 <= it <= 9999
type Exponent = Int where -7 <= it <= 28

test "printed suspicion never falls where a digit turns" (digits: Digits, exponent: Exponent) {
  expect_faithful_around("{digits}e{exponent}")
}

// The longest silence scores less than 1e31.
test "printed suspicion never falls at any power of ten" {
  for exponent in -8..=31 { expect_faithful_around("1e{exponent}") }
}

type Stride = Int where 1 <= it <= 2000

test "a column of the table never falls as it crosses a million" (step: Stride) {
  // With a mean gap of 100 and a deviation of 25, each reaches a million at about this tick.
  (text, crossing) =
    each(("fixed:1e6", 1_000_000), ("exponential:1e6", 230_258_510), ("normal:1e6", 53_750))
  detector = detector_for(text, Briefing { interval: 100, min_deviation: :ticks(5) })
  span = Span { from: crossing - 3 * step, to: crossing + 3 * step, step }
  var printed = List<u8>()
  write(
    [detector],
    Machine { name: "a", beats: [0], crash: none },
    max_tick,
    span,
    bytes => printed.extend(bytes),
  )

  rows = printed.utf8_lossy().lines()[1..8].map(line => line.words().map(word => Text(word)))
  values = rows.map(row => row[3].to_float() else panic("not a number"))
  expect values[0] < 1e6 <= values[6]
  for i in 1..values.size { expect values[i - 1] <= values[i] }
  for i, row in rows {
    expect row.has("!") == (values[i] >= 1e6) and row[3].contains("e") == (values[i] >= 1e6)
  }
}

test "the rows run from a span's first tick to its last, a step at a time" (
  from: u8,
  length: u8,
  step: Stride,
) {
  span = Span { from, to: Int(from) + length, step }
  machine = Machine { name: "a", beats: [0], crash: none }
  var printed = List<u8>()
  write([], machine, span.to, span, bytes => printed.extend(bytes))

  ticks = printed.utf8_lossy().lines().filter_map(line => line.words().first()?.to_int())
  expect ticks[0] == span.from and ticks[ticks.size - 1] == span.to
  for i in 1..ticks.size {
    expect ticks[i - 1] < ticks[i] and ticks[i] == min(ticks[i - 1] + step, span.to)
  }
}

fn chosen(from: Tick?, to: Tick?) -> Span {
  sample = trace.parse("interval 100\nend 1000\nbeat a 10 200")
  Span.choose(sample, sample.machines[0], from, to, none)
}

test "the span starts at the last heartbeat, and stops at the trace's end" {
  expect chosen(none, none) == Span { from: 200, to: 700, step: 25 }
  expect chosen(990, none) == Span { from: 990, to: 1000, step: 1 }
  expect chosen(10, 10) == Span { from: 10, to: 10, step: 1 }
}

test "a span that the detectors didn't watch is refused" {
  expect chosen(9, none) fails :before_first_beat(10)
  expect chosen(1001, none) fails :after_end(1000)
  expect chosen(none, 1001) fails :after_end(1000)
  expect chosen(none, 199) fails :backward(200)
}
