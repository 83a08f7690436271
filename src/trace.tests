const header = "interval 10\nend 100\n"

test "a trace lists its machines in the order of their first heartbeat lines" {
  text = """
    # Two machines.
    interval 10
    crash db 25   # It may come before the heartbeats.
    beat web 0 10

    beat db 3 14
    beat web 21
    end 100
    """
  expect parse(text) == Trace {
    interval: 10,
    end: 100,
    machines: [
      Machine { name: "web", beats: [0, 10, 21], crash: none },
      Machine { name: "db", beats: [3, 14], crash: 25 },
    ],
  }
}

test "a file from a Windows editor is read" {
  expect parse("\u{feff}interval 10\r\nend 100\r\nbeat\tcafé 5\r\n").machines
    == [Machine { name: "café", beats: [5], crash: none }]
}

test "a no-break space doesn't make a tick part of a machine's name" {
  expect parse("{header}beat db 5\nbeat db\u{a0}15 25").machines
    == [Machine { name: "db", beats: [5, 15, 25], crash: none }]
}

test "heartbeats are sorted, and two on one tick count once" (first: u8, rest: List<u8>) {
  ticks = ([first] + rest).map(tick => Int(tick))
  lines = ticks.map(tick => "beat a {tick}\n").join("")
  beats = parse("interval 1\nend 255\n{lines}").machines[0].beats
  expect beats.map(tick => Int(tick))
    == List.filled_by(256, i => Int(i)).filter(tick => ticks.has(tick))
}

test "the largest tick is read" {
  trace = parse("interval {max_tick}\nend {max_tick}\nbeat a {max_tick}\ncrash a {max_tick}")
  expect trace.machines == [Machine { name: "a", beats: [max_tick], crash: max_tick }]
}

fn expect_problem(text: [u8], line: Int?, problem: Problem) {
  _ = parse(text) catch e {
    expect e == InvalidTrace { line, problem }
    return
  }

  panic("the trace was accepted")
}

test "a malformed line is refused with its number" {
  expect_problem(header + each("ping a 1", "beat a", "crash a", "crash a 1 2", "end"), 3, :bad_line)
  tick = each("-1", "1.5", "x", "{max_tick + 1}", "99999999999999999999999")
  expect_problem("{header}beat a 1 {tick}", 3, :bad_tick)
  expect_problem("{header}beat a\u{1b}[2J 1", 3, :bad_name)
  expect_problem(concat([header, "beat ", [0xff], " 1"]), 3, :not_utf8)
  expect_problem("interval 0", 1, :zero_interval)
}

test "a trace that contradicts itself is refused" {
  expect_problem("{header}end 5", 3, :repeated("end"))
  expect_problem("{header}interval 5", 3, :repeated("interval"))
  expect_problem("beat a 101\nbeat a 5\n{header}", 1, :after_end)
  expect_problem("{header}beat a 1\ncrash a 101", 4, :after_end)
  expect_problem("{header}beat a 1\ncrash a 5\ncrash a 6", 5, :second_crash)
  expect_problem("{header}beat web 1\ncrash wbe 5", 4, :never_heard)
}

test "a trace that lacks a part is refused" {
  expect_problem("", none, :missing("interval TICKS"))
  expect_problem("interval 10\nbeat a 1", none, :missing("end TICK"))
  expect_problem(header, none, :no_heartbeats)
}

type Interval = Int where 1 <= it <= max_tick / 20

// A machine that's last heard within a few ticks of ten intervals after its crash.
type Margin = Int where -2 <= it <= 1
data Straggler { crash: u8, past_limit: Margin }

test "the earliest crash line with a heartbeat over ten intervals later is refused, if any" (
  interval: Interval,
  stragglers: [Straggler; 3],
) {
  // The heartbeats list the machines in the opposite order from the crashes.
  var crashes = "", beats = ""
  for at, each in stragglers {
    crashes.add("crash m{at} {each.crash}\n")
    beats.insert(0, "beat m{at} 1 {10 * interval + each.crash + each.past_limit} 0\n")
  }

  text = "{crashes}{beats}interval {interval}\nend {max_tick}"
  if stragglers.find_where(each => each.past_limit > 0) is some(at) {
    expect_problem(text, at + 1, :heard_too_late)
  } else {
    expect parse(text).crashes() == 3
  }
}

test "any other mistake is reported before a heartbeat that's too late" {
  late = "beat a 50\ncrash a 0\ninterval 1\n"
  expect_problem("{late}end 50", 2, :heard_too_late)
  expect_problem(late, none, :missing("end TICK"))
  expect_problem("{late}end 50\nping", 5, :bad_line)
  expect_problem("{late}end 50\nbeat b 51", 5, :after_end)
  expect_problem("{late}end 50\ncrash a 50", 5, :second_crash)
  expect_problem("{late}end 50\ncrash b 5", 5, :never_heard)
}

table Ending | text: Str {
  lf         | "\n"
  cr_lf      | "\r\n"
  cr         | "\r"
}

table Line       | text: Str {
  blank          | ""
  comment        | "# note"
  beat           | "beat a 10"
  commented_beat | "beat b 20 # note"
  crash          | "crash a 30"
  early_crash    | "crash b 0"
  mistake        | "crash a soon"
}

type Outcome = accepted(Trace) | refused(InvalidTrace)

fn outcome(text: Str) -> Outcome {
  :accepted(parse(text) catch e { return :refused(e) })
}

test "the choice of line endings changes neither the trace nor the line of a mistake" (
  lines: List<(Ending, Line)>,
  last: Ending?,
) {
  start = "interval 1\nend 100\nbeat a 0"
  var plain: Text = start, mixed: Text = start
  for (ending, line) in lines {
    plain.add("\n{line.text}")

    // With nothing between them, a CR and an LF would be one ending.
    if mixed.ends_with("\r") and ending is :lf { mixed.add(" ") }
    mixed.add("{ending.text}{line.text}")
  }

  if last is some(ending) { mixed.add(ending.text) }
  expect outcome(mixed) == outcome(plain)
}

test "nothing else ends a line" {
  other = each("\u{0}", "\u{b}", "\u{c}", "\u{1e}", "\u{85}", "\u{2028}", "\u{2029}")
  expect_problem("{header}# note{other}end 5\nping", 4, :bad_line)
}
