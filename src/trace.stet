// A trace says when each machine's heartbeats arrived, and when it really crashed.
import unicode

// Up to here, an F64 holds every tick exactly. It leaves room for Unix time in microseconds.
pub const max_tick = 4_000_000_000_000_000

// A heartbeat that arrives more than this many intervals after a crash wasn't just delayed.
pub const max_intervals_late = 10

// A time, or the length of a silence, in the trace's own unit.
pub type Tick = Int where 0 <= it <= max_tick, "must be from 0 to 4,000,000,000,000,000"
pub type Period = Int where 1 <= it <= max_tick, "must be from 1 to 4,000,000,000,000,000"

// The arrival times of one machine's heartbeats.
pub type Beats = List<Tick> where it.size > 0, every i in 1..it.size { it[i - 1] < it[i] }

// A machine is down from the tick of its crash onward.
pub data Machine { name: Text, beats: Beats, crash: Tick? }

pub type Trace {
  pub readonly interval: Period,  // How often the machines are meant to send a heartbeat.
  pub readonly end: Tick,         // The last tick that was observed.
  pub readonly machines: List<Machine>,
}
  // No machine is heard more than ten intervals after its crash.
  claim every machine in @machines {
    if machine.crash is some(crash) {
      every beat in machine.beats { beat <= crash + 10 * @interval }
    }
  }

pub fn Trace.crashes(self) -> Int { @machines.count(machine => machine.crash is not none) }

pub type Problem =
  | not_utf8
  | bad_line
  | bad_tick
  | bad_name
  | zero_interval
  | repeated(keyword: Text)
  | missing(usage: Text)
  | after_end
  | second_crash
  | never_heard
  | no_heartbeats
  | heard_too_late

pub fn Problem.message(self) -> Text {
  match self {
    :not_utf8 => "the line isn't UTF-8"
    :bad_line => "expected interval TICKS, end TICK, beat MACHINE TICK... or crash MACHINE TICK"
    :bad_tick => "a tick must be a whole number from 0 to {max_tick.with_commas()}"
    :bad_name => "a machine's name can't have control characters"
    :zero_interval => "the interval must be at least 1"
    :repeated(keyword) => "the {keyword} was already given"
    :missing(usage) => "the trace needs a line that says: {usage}"
    :after_end => "this is after the end of the trace"
    :second_crash => "this machine has already crashed"
    :never_heard => "this machine has no heartbeats, so no detector would watch it"
    :no_heartbeats => "the trace has no heartbeats"
    :heard_too_late =>
      "this machine is heard more than {max_intervals_late} intervals after its crash."
        + " Check the crash's tick, or give a restarted machine a new name"
  }
}

// There's no line number if the problem is something that the whole trace lacks.
pub data InvalidTrace { line: Int?, problem: Problem }

// A tick, and the line that gave it.
data Mention { tick: Tick, line: Int }

// What the lines so far have said. They may come in any order.
type Draft {
  interval: Period? = none,
  end: Tick? = none,
  beats: Map<Text, List<Tick>> = Map(),
  crashes: Map<Text, Mention> = Map(),
  latest: Mention? = none,
}

pub fn parse(input: [u8]) -> Trace {
  byte_order_mark: [u8; 3] = [0xef, 0xbb, 0xbf]
  var draft = Draft {}, line = 0

  // A line ends at LF, at CR LF or at a lone CR.
  for part in (input.strip_prefix(byte_order_mark) else input).split('\n') {
    for bytes in (part.strip_suffix("\r") else part).split('\r') {
      line += 1
      draft.add_line(bytes, line) catch problem { fail InvalidTrace { line, problem } }
    }
  }

  draft.finish()
}

fn parse_tick(word: Str) -> Tick {
  number = word.parse_digits(10) else fail Problem.bad_tick
  Tick.of(number) else fail Problem.bad_tick
}

fn Draft.add_line(edit self, bytes: [u8], line: Int) {
  (content, _comment) = bytes.cut('#')
  text = content.utf8() else fail Problem.not_utf8
  words = unicode.words(text)
  match words {
    [] => {}
    ["interval", word] => {
      if @interval is not none { fail Problem.repeated("interval") }
      @interval = Period.of(parse_tick(word)) else fail Problem.zero_interval
    }
    ["end", word] => {
      if @end is not none { fail Problem.repeated("end") }
      @end = parse_tick(word)
    }
    ["beat", name, _, ..] => {
      if name.char_list().any(c => c.is_unsafe_to_print()) { fail Problem.bad_name }
      ticks = words[2..].map(word => @read_event(word, line).tick)
      @beats.get_or_insert(name, []).append(ticks)
    }
    ["crash", name, word] => {
      if @crashes.has(name) { fail Problem.second_crash }
      crash = @read_event(word, line)
      @crashes[name] = crash
    }
    else => fail Problem.bad_line
  }
}

// Remembers the latest event, since the line that gives the end may be still to come.
fn Draft.read_event(edit self, word: Str, line: Int) -> Mention {
  event = Mention { tick: parse_tick(word), line }
  if event.tick > (@latest?.tick else -1) { @latest = event }
  event
}

fn Draft.finish(self) -> Trace {
  interval = @interval else fail InvalidTrace { line: none, problem: :missing("interval TICKS") }
  end = @end else fail InvalidTrace { line: none, problem: :missing("end TICK") }
  if @latest is some(latest) and latest.tick > end {
    fail InvalidTrace { line: latest.line, problem: :after_end }
  }

  for name, crash in @crashes {
    if not @beats.has(name) {
      fail InvalidTrace { line: crash.line, problem: :never_heard }
    }
  }

  if @beats.is_empty() { fail InvalidTrace { line: none, problem: :no_heartbeats } }

  // The crashes are in the order of their lines.
  for name, crash in @crashes {
    if @beats[name].any(beat => beat - crash.tick > max_intervals_late * interval) {
      fail InvalidTrace { line: crash.line, problem: :heard_too_late }
    }
  }

  var machines = List<Machine>()
  for name, arrivals in @beats {
    var beats = arrivals.sorted()
    beats.dedup()
    machines.push(Machine { name, beats, crash: @crashes.get(name)?.tick })
  }

  Trace { interval, end, machines }
}
