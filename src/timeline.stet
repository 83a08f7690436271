// Shows how suspicion of one machine rises through a silence, and drops at a heartbeat.
import ./detector { Detector }
import ./playback { Playback, latest_beat }
import ./trace { Machine, Period, Tick, Trace }

// The ticks to show. The last step is cut short if it would pass `to`.
pub data Span { from: Tick, to: Tick, step: Period } where from <= to

pub type BadSpan = before_first_beat(Tick) | after_end(Tick) | backward(from: Tick)

pub fn BadSpan.message(self) -> Text {
  match self {
    :before_first_beat(tick) => "--from is before the machine's first heartbeat, at {tick}"
    :after_end(tick) => "the trace ends at {tick}"
    :backward(from) => "--to is before --from, which is {from}"
  }
}

const default_intervals = 5
const default_steps = 20

// By default it's the start of the machine's last silence, which is where a crash shows.
pub fn Span.choose(trace: Trace, machine: Machine, from: Tick?, to: Tick?, step: Period?) -> Span {
  first = from else machine.beats[machine.beats.size - 1]
  last = to else min(first + default_intervals * trace.interval, trace.end)
  if first < machine.beats[0] { fail BadSpan.before_first_beat(machine.beats[0]) }
  if max(first, last) > trace.end { fail BadSpan.after_end(trace.end) }
  if last < first { fail BadSpan.backward(first) }

  Span { from: first, to: last, step: step else max((last - first).ceil_div(default_steps), 1) }
}

data Column { playback: Playback, width: Size }

// Passes the table to `add` a line at a time, so that a long one needn't fit in memory.
pub fn write<E>(
  detectors: [Detector],
  machine: Machine,
  end: Tick,
  span: Span,
  add: fn([u8]) fails E,
) {
  // Each cell comes from this machine's heartbeats, and from one of the detectors that were given.
  claim before Playback.read(playback, _) {
    playback.beats == machine.beats
      and any detector in detectors { identical(playback.detector, detector) }
  }

  columns = detectors.map(detector => Column {
    playback: Playback.new(detector, machine.beats, end),
    width: max("{detector.setting}".size, suspicion_width),
  })

  tick_width = max("{span.to}".size, "silence".size)

  var heading = "{"tick".pad_start(tick_width)}  {"silence".pad_start(tick_width)}  truth  "
  for column in columns {
    heading.add("  {"{column.playback.detector.setting}".pad_start(column.width)}  ")
  }

  add("{heading.trim_end()}\n")

  for step in 0..=(span.to - span.from).ceil_div(span.step) {
    tick = min(span.from + step * span.step, span.to)
    silence = tick - machine.beats[latest_beat(machine.beats, tick)]
    truth = if machine.crash is some(crash) and crash <= tick { "crashed" } else { "healthy" }

    var line = "{"{tick}".pad_start(tick_width)}  {"{silence}".pad_start(tick_width)}  {truth}"
    for column in columns { line.add("  {column.cell(tick)}") }
    add("{line.trim_end()}\n")
  }

  add("\nA ! marks suspicion that has reached its threshold.\n")
}

fn Column.cell(self, tick: Tick) -> Text {
  reading = @playback.read(tick)
  mark = if reading.is_alarmed { "!" } else { " " }
  "{format_suspicion(reading.suspicion).pad_start(@width)} {mark}"
}

const suspicion_width = 10

// It's cut short and not rounded, so that it never seems to reach a threshold early.
fn format_suspicion(suspicion: F64) -> Text {
  (whole, fraction) = suspicion.without_exponent().cut('.')
  if whole.size > 6 { return "{whole[..1]}.{whole[1..4]}e{whole.size - 1}" }
  "{whole}.{(fraction else "").pad_end(3, '0')[..3]}"
}
