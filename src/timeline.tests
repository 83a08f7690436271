test "suspicion is cut short, and keeps to its column" {
  expect [0.0, 1e-300, 7.9999, 8.0, 999999.9999, 1e6, 3.47499e30].map(x => format_suspicion(x))
    == ["0.000", "0.000", "7.999", "8.000", "999999.999", "1.000e6", "3.474e30"]
}

fn chosen(from: Tick?, to: Tick?) -> Span {
  sample = trace.parse("interval 100\nend 1000\nbeat a 10 200")
  Span.choose(sample, sample.machines[0], from, to, none)
}

test "the span starts at the last heartbeat, and stops at the trace's end" {
  expect chosen(none, none) == Span { from: 200, to: 700, step: 25 }
  expect chosen(990, none) == Span { from: 990, to: 1000, step: 1 }
  expect chosen(10, 10) == Span { from: 10, to: 10, step: 1 }
}

test "a span that the detectors didn't watch is refused" {
  expect chosen(9, none) fails :before_first_beat(10)
  expect chosen(1001, none) fails :after_end(1000)
  expect chosen(none, 1001) fails :after_end(1000)
  expect chosen(none, 199) fails :backward(200)
}
