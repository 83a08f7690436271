import ./trace { InvalidTrace, Trace, max_tick }

fn written(recipe: Recipe) -> List<u8> {
  var text = List<u8>()
  write(recipe, bytes => text.extend(bytes))
  text
}

fn generated(recipe: Recipe) -> Trace { trace.parse(written(recipe)) }

type Few = Int where 1 <= it <= 5
type Short = Int where 1 <= it <= 300

test "any recipe gives a valid trace, with the machines and crashes that it asks for" (
  seed: Int,
  counts: (Few, Few),
  duration: Short,
  interval: Short,
  odds: (Percent, Percent, Percent),
) {
  machines = counts.0
  crashes = min(counts.1 - 1, machines)
  (jitter, pauses, loss) = odds
  made = generated(Recipe { seed, machines, crashes, duration, interval, jitter, pauses, loss })
  expect made.interval == interval and made.end == duration and made.machines.size == machines
  expect made.machines.count(machine => machine.crash is not none) == crashes
}

test "a practice trace is accepted whole, and refused if it has lost any of its last lines" (
  seed: Int,
  machines: Few,
  duration: Short,
  interval: Short,
  odds: (Percent, Percent, Percent),
) {
  (jitter, pauses, loss) = odds
  text = written(Recipe { seed, machines, crashes: none, duration, interval, jitter, pauses, loss })
  expect trace.parse(text) succeeds
  for at, byte in text[..text.size - 1] {
    if byte == '\n' {
      expect trace.parse(text[..at + 1]) fails InvalidTrace { line: none, .. }
    }
  }
}

test "the largest times give a valid trace" (seed: Int) {
  interval = each(max_tick / 7, max_tick)
  recipe = Recipe { seed, crashes: none, duration: max_tick, interval, jitter: 100.0, pauses: 50.0 }
  expect generated(recipe).end == max_tick
}

test "heartbeats that queue up behind a late one still give a valid trace" {
  recipe = Recipe { machines: 2000, crashes: 2000, duration: 40, interval: 1, jitter: 100.0 }
  expect generated(recipe).crashes() == 2000
}

const calm = Recipe {
  machines: 1,
  crashes: 0,
  duration: 100_000,
  interval: 100,
  jitter: 0.0,
  pauses: 0.0,
}

test "on a perfect network, a machine beats on time until it crashes" (seed: Int) {
  machine = generated(Recipe { ..calm, seed, crashes: 1, duration: 1000 }).machines[0]
  crash = machine.crash else panic("it should have crashed")
  expect 500 <= crash <= 900
  expect machine.beats.map(tick => Int(tick)) == List.filled_by(crash.ceil_div(100), i => i * 100)
}

test "loss and pauses thin out the heartbeats" {
  expect generated(calm).machines[0].beats.size == 1001
  expect generated(Recipe { ..calm, loss: 100.0 }).machines[0].beats == [0]
  expect 700 < generated(Recipe { ..calm, loss: 25.0 }).machines[0].beats.size < 800

  // A pause is one interval long on average.
  expect 470 < generated(Recipe { ..calm, pauses: 100.0 }).machines[0].beats.size < 530
}

test "the seed decides the trace" {
  recipe = Recipe { crashes: none, duration: 20_000 }
  expect generated(recipe) == generated(recipe)
  expect generated(recipe) != generated(Recipe { ..recipe, seed: 2 })
}
