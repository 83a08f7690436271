// Reads the command line and the trace, and prints a report.
import cli
import io
import system
import ./alarm_report
import ./comparison
import ./curve { Answers, library_gave }
import ./detector { Detector, Setting, default_window }
import ./forecast { Briefing, MinDeviation }
import ./judge
import ./number_lists { Allowances, Windows }
import ./playback { Playback }
import ./practice { Recipe }
import ./ranking { Allowance }
import ./replay
import ./timeline { Span }
import ./trace { Beats, InvalidTrace, Period, Tick, Trace }
import ./tune_report
import ./tuner

// Replays heartbeat traces through failure detectors. A TRACE is a file, or - for standard input.
// Its lines are: interval TICKS, end TICK, beat MACHINE TICK... and crash MACHINE TICK.
// A SETTING is fixed:TICKS, normal:PHI[:WINDOW] or exponential:PHI[:WINDOW].
type Command =
  | generate(Recipe)  // print a practice trace
  | compare(trace: cli.FileOrDash, setting: List<Setting>, Compare)  // find the best setting
  | tune(trace: cli.FileOrDash, Tune)  // find each detector's quickest threshold
  | alarms(trace: cli.FileOrDash, setting: Setting, DetectorOptions)  // list one setting's alarms
  | watch(trace: cli.FileOrDash, machine: Text, setting: Settings, Watch)  // see suspicion rise

type Settings = List<Setting> where it.size > 0

// Every command that replays a trace takes these.
data DetectorOptions {
  // the least deviation that a normal detector assumes (interval / 20), or
  // auto for half the range of each machine's first ten gaps, once they're
  // heard. A pause among them makes that machine slow to be suspected
  min_deviation: MinDeviation?,
}

data Compare {
  allow: Allowance = 0,  // how many false alarms the best setting may raise
  detector: DetectorOptions,
}

data Tune {
  // how many false alarms a setting may raise
  allow: Allowances = Allowances { items: [0] },

  // how many gaps an adaptive detector remembers
  window: Windows = Windows { items: [default_window] },

  detector: DetectorOptions,
  check: cli.FileOrDash?,  // a second trace, to see whether the settings hold on it
}

data Watch {
  from: Tick?,    // the first tick to show (the machine's last heartbeat)
  to: Tick?,      // the last tick to show (five intervals later)
  step: Period?,  // ticks between rows (a twentieth of the span)
  detector: DetectorOptions,
}

Command is cli.Cli
DetectorOptions is cli.Cli { min_deviation as "--min-deviation TICKS|auto" }
Compare is cli.Cli { allow as "--allow N" }

Tune is cli.Cli {
  allow as "--allow N,...", window as "--window N,...", check as "--check TRACE"
}

Watch is cli.Cli {
  from as "--from TICK", to as "--to TICK", step as "--step TICKS"
}

// The claims about alarms are for a calibrated detector, and no command replays any other.
claim before replay.alarms(detector, _, _) {
  every answers: Answers {
    if library_gave(answers) { detector.is_calibrated(answers) }
  }
}

// The ways that a run can fail. Each one holds the message for the user.
type Failure = bad_trace(Text) | bad_argument(Text) | read_failed(Text) | write_failed(Text)

fn read_trace(file: cli.FileOrDash) -> Trace {
  input = io.reader_or_stdin(file.path()).read_all() catch e { fail Failure.read_failed("{e}") }
  trace.parse(input) catch InvalidTrace { line, problem } {
    place = if line is some(number) { "line {number}: " } else { "" }
    fail Failure.bad_trace("{place}{problem.message()}")
  }
}

fn read_check_trace(file: cli.FileOrDash) -> Trace {
  read_trace(file) catch :bad_trace(message) { fail Failure.bad_trace("check trace: {message}") }
}

fn briefing(trace: Trace, options: DetectorOptions) -> Briefing {
  min_deviation = options.min_deviation else :ticks(forecast.default_min_deviation(trace.interval))
  Briefing { interval: trace.interval, min_deviation }
}

fn print_with(write: fn(fn([u8]) fails io.Error) fails io.Error) {
  io.with_stdout(write) catch e {
    fail Failure.write_failed("the output is incomplete: {e.text()}")
  }
}

fn print(text: Str) { print_with(add => add(text)) }

fn print_help(lines: [LogLine]) {
  help = lines.map(line => "{line}\n").join("")

  // std/cli says this of any option that's a FileOrDash, but a trace is only read.
  print(help.replace("- for standard input or output", "- for standard input"))
}

fn compare(trace: Trace, chosen: List<Setting>, options: Compare) {
  // What's compared is each setting's own score on this trace, against the user's allowance.
  claim before judge.score(_, scored) { identical(scored, trace) }
  claim before comparison.render(shown, scores, allowance) {
    identical(shown, trace)
      and allowance == options.allow
      and (chosen.is_empty() or identical(scores.map(score => score.setting), chosen))
      and every score in scores {
        any judge.score(_, _) returned made { identical(made, score) }
      }
  }

  settings = if chosen.is_empty() { ranking.default_settings(trace.interval) } else { chosen }
  common = briefing(trace, options.detector)
  scores = settings.map(setting => judge.score(Detector.new(setting, common), trace))
  print(comparison.render(trace, scores, options.allow))
}

fn tune(file: cli.FileOrDash, options: Tune) {
  // The settings are found, and the best is marked, from the first trace and the options alone.
  claim before tuner.tune(tuned, told, models, allowances) {
    came_from(tuned, file)
      and is_briefing_for(told, tuned, options.detector)
      and models == tuner.models(options.window.items)
      and allowances == options.allow.items
  }

  claim before tune_report.render(shown, rounds) {
    any tuner.tune(tuned, _, _, _) returned found {
      identical(shown, tuned) and identical(rounds, found)
    }
  }

  // Those settings are then scored on the second trace, with its own interval.
  claim before tuner.check(second, told, rounds) {
    options.check is some(other)
      and came_from(second, other)
      and is_briefing_for(told, second, options.detector)
      and any tuner.tune(_, _, _, _) returned found { identical(rounds, found) }
  }

  claim before tune_report.render_check(shown, rounds) {
    any tuner.check(second, _, _) returned checked {
      identical(shown, second) and identical(rounds, checked)
    }
  }

  if file.file() is none and options.check is some(other) and other.file() is none {
    fail Failure.bad_argument("only one of the two traces can be standard input")
  }

  // Both are read first, so that a mistake in the second doesn't have to wait for the search.
  trace = read_trace(file)
  check_trace: Trace? = if options.check is some(other) { read_check_trace(other) } else { none }

  models = tuner.models(options.window.items)
  rounds = tuner.tune(trace, briefing(trace, options.detector), models, options.allow.items)
  var report = tune_report.render(trace, rounds)
  if check_trace is some(second) {
    checked = tuner.check(second, briefing(second, options.detector), rounds)
    report.add("\n{tune_report.render_check(second, checked)}")
  }

  print(report)
}

spec fn came_from(trace: Trace, file: cli.FileOrDash) -> Bool {
  any read_trace(source) returned input { identical(source, file) and identical(input, trace) }
}

spec fn is_briefing_for(told: Briefing, trace: Trace, options: DetectorOptions) -> Bool {
  told.interval == trace.interval
    and told.min_deviation == (options.min_deviation else :ticks(max(trace.interval / 20, 1)))
}

fn list_alarms(trace: Trace, setting: Setting, options: DetectorOptions) {
  print(alarm_report.render(Detector.new(setting, briefing(trace, options)), trace))
}

fn watch(trace: Trace, name: Str, settings: Settings, options: Watch) {
  machine = trace.machines.first_where(each => each.name == name)
    else fail Failure.bad_argument("the trace has no machine named {name}")
  span = Span.choose(trace, machine, options.from, options.to, options.step) catch e {
    fail Failure.bad_argument(e.message())
  }

  common = briefing(trace, options.detector)
  detectors = settings.map(setting => Detector.new(setting, common))
  print_with(add => timeline.write(detectors, machine, trace.end, span, add))
}

spec fn Command.detector_options(self) -> DetectorOptions? {
  match self {
    :generate(_) => none
    :compare(_, _, options) => options.detector
    :tune(_, options) => options.detector
    :alarms(_, _, options) => options
    :watch(_, _, _, options) => options.detector
  }
}

spec fn was_read(beats: Beats, end: Tick) -> Bool {
  any trace.parse(_) returned input {
    end == input.end and any machine in input.machines { machine.beats == beats }
  }
}

fn run(command: Command) {
  // All that a detector is told of the trace beforehand is its interval, so neither a crash nor a
  // later heartbeat can reach it through its briefing.
  claim before Detector.new(_, told) {
    command.detector_options() is some(options)
      and any trace.parse(_) returned input { is_briefing_for(told, input, options) }
  }

  // It then hears a machine's heartbeats just as they were read, up to the trace's own end, so a
  // crash can't reach it that way either.
  claim before replay.alarms(_, beats, end) { was_read(beats, end) }
  claim before Playback.new(_, beats, end) { was_read(beats, end) }

  match command {
    :generate(recipe) => print_with(add => practice.write(recipe, add))
    :compare(file, settings, options) => compare(read_trace(file), settings, options)
    :tune(file, options) => tune(file, options)
    :alarms(file, setting, options) => list_alarms(read_trace(file), setting, options)
    :watch(file, name, settings, options) => watch(read_trace(file), name, settings, options)
  }
}

// Prints the message on standard error, with any control characters escaped, and returns the code.
fn report_error(exit_code: u8, message: Str) -> u8 {
  io.report(exit_code, "suspicion: {system.unquoted_line(message)}")
}

fn report_failure(failure: Failure) -> u8 {
  match failure {
    :bad_trace(message) => report_error(1, message)
    :bad_argument(message) | :read_failed(message) => report_error(2, message)
    :write_failed(message) => report_error(3, message)
  }
}

fn main() -> u8 {
  command = cli.read<Command>("suspicion", reject_repeats: true, prints_help: false) catch e {
    if e.reason is not :help { return cli.report(e) }
    print_help(e.help) catch failure { return report_failure(failure) }
    return 0
  }

  run(command) catch failure { return report_failure(failure) }
  0
}
