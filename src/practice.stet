// Makes up a practice trace. The same recipe always gives the same trace.
import cli
import random { Rng }
import ./trace { Period, Tick, max_intervals_late }

type Percent = F64 where 0.0 <= it <= 100.0, "must be from 0 to 100"
type MachineCount = Int where it >= 1, "must be at least 1"
type CrashCount = Int where it >= 0, "can't be negative"

pub data Recipe {
  seed: Int = 1,
  machines: MachineCount = 8,
  crashes: CrashCount?,        // how many machines crash (half of them)
  duration: Period = 600_000,  // the last tick
  interval: Period = 1000,     // ticks between heartbeats
  jitter: Percent = 15.0,      // the noisiest machine's spread of delays, as a % of the interval
  pauses: Percent = 0.3,       // the chance that a machine stalls before a heartbeat
  loss: Percent = 0.0,         // the chance that a heartbeat is lost
} where (crashes else 0) <= machines, "--crashes is more than --machines"

pub Recipe is cli.Cli {
  seed as "--seed N",
  machines as "--machines N",
  crashes as "--crashes N",
  duration as "--duration TICKS",
  interval as "--interval TICKS",
  jitter as "--jitter PERCENT",
  pauses as "--pauses PERCENT",
  loss as "--loss PERCENT"
}

const beats_per_line = 10

// Passes the trace to `add` a line at a time, so that a long one needn't fit in memory.
pub fn write<E>(recipe: Recipe, add: fn([u8]) fails E) {
  add("# A practice trace, from seed {recipe.seed}. Higher-numbered machines are noisier.\n")
  add("interval {recipe.interval}\n")

  var rng = random.new(recipe.seed)
  var crashes_left = recipe.crashes else recipe.machines.ceil_div(2)
  for index in 0..recipe.machines {
    // These odds pick exactly that many machines, each as likely as the next.
    will_crash = rng.below(recipe.machines - index) < crashes_left
    if will_crash { crashes_left -= 1 }

    // Crashes leave time for detectors to learn before them, and to notice after.
    crash: Tick? = if will_crash {
      rng.between(recipe.duration / 2, recipe.duration - recipe.duration / 10)
    } else {
      none
    }

    name = "m{index + 1}"
    var sender = Sender.new(recipe, noise: F64(index + 1) / F64(recipe.machines), crash: crash)
    add("\n")
    write_beats(recipe, name, edit sender, edit rng, add)
    if crash is some(tick) { add("crash {name} {tick}\n") }
  }

  // This comes last, so that a trace that's cut short is refused.
  add("\nend {recipe.duration}\n")
}

fn write_beats<E>(
  recipe: Recipe,
  name: Str,
  edit sender: Sender,
  edit rng: Rng,
  add: fn([u8]) fails E,
) {
  var line = "beat {name} 0", count = 1
  while sender.next_arrival(recipe, edit rng) is some(tick) {
    if count % beats_per_line == 0 {
      add("{line}\n")
      line = "beat {name}"
    }

    line.add(" {tick}")
    count += 1
  }

  add("{line}\n")
}

// A machine that has been heard at tick 0, and the network that it sends through.
type Sender { spread: F64, stops_at: Int, sent: Int = 0, arrived: Int = 0 }

fn Sender.new(recipe: Recipe, noise: F64, crash: Tick?) -> Sender {
  Sender {
    spread: noise * recipe.jitter / 100.0 * F64(recipe.interval),
    stops_at: crash else recipe.duration + 1,
  }
}

// Returns none once the machine has crashed, or the trace has ended.
fn Sender.next_arrival(edit self, recipe: Recipe, edit rng: Rng) -> Tick? {
  proved require @arrived <= @sent + max_intervals_late * recipe.interval

  // A heartbeat is sent before any crash, and is never so late that its trace would be refused.
  claim if result is some(tick) {
    tick == @arrived and @sent < @stops_at and tick <= @sent + max_intervals_late * recipe.interval
  }

  loop {
    @sent += recipe.interval
    if rng.chance(recipe.pauses / 100.0) { @sent += rng.between(1, 2 * recipe.interval) }
    if @sent >= @stops_at { return none }
    if rng.chance(recipe.loss / 100.0) { continue }

    delay = (rng.normal().abs() * @spread).round().to_int() else panic("a delay is a few intervals")

    // A normal draw has no bound, so it's cut off at the longest delay that a trace may have. A
    // heartbeat also waits behind the one before it.
    @arrived = max(@sent + min(delay, max_intervals_late * recipe.interval), @arrived + 1)
    return if @arrived <= recipe.duration { @arrived } else { none }
  }
}
