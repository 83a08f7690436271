import random
import ./judge { Score }
import ./normal_tail { NormalTail, Surprise }

fn found(model: Model, text: Str, allowance: Allowance) -> Text {
  sample = trace.parse(text) catch _ { panic("not a trace") }
  briefing = Briefing { interval: sample.interval, min_deviation: :ticks(1) }
  "{Search.new(model, briefing, sample).quickest(allowance).setting}"
}

test "a larger allowance buys a quicker threshold" {
  sample = "interval 10\nend 99\nbeat a 0 10 40 60\ncrash a 61"
  expect [0, 1, 2, 3].map(allowance => found(:fixed, sample, allowance))
    == ["fixed:30", "fixed:20", "fixed:10", "fixed:1"]
}

test "a tie goes to fewer false alarms, and then to the lower threshold" {
  // An alarm by tick 150 has no delay, and only one on that very tick isn't false. Each exponential
  // threshold from 0.473 to 0.482 raises it then.
  sample = "interval 10\nend 200\nbeat a 0 10 30 100\ncrash a 150"
  expect found(:fixed, sample, 9) == "fixed:50"
  expect found(:exponential(2), sample, 9) == "exponential:0.473:2"
}

test "with no crash to detect in time, it's the lowest threshold within the allowance" {
  sample = "interval 10\nend 45\nbeat a 0 10 40"
  expect found(:fixed, sample, 1) == "fixed:10"
  expect found(:fixed, "{sample}\ncrash a 45", 1) == "fixed:10"
}

test "with nothing within the allowance, it's the highest threshold, but a timeout has no limit" {
  sample = "interval 1\nend {max_tick}\nbeat a 0"
  expect found(:exponential(2), sample, 0) == "exponential:1000000:2"
  expect found(:normal(2), sample, 0) == "normal:1000000:2"
  expect found(:fixed, sample, 0) == "fixed:4000000000000001"
}

type Thousandths = Int where 1 <= it <= 1_000_000_000

test "a candidate is the setting that its decimal reads as" (step: Thousandths) {
  decimal = "{step / 1000}.{(step % 1000).zero_pad(3)}"
  setting = candidate(:normal(100), step)
  expect Setting.read("normal:{decimal}") == setting
  expect "{setting}" == "normal:{decimal.without_trailing_zeros()}"
}

// These limits keep every silence short enough that a few thousand candidates cover them all.
type EarlyTick = Int where 0 <= it <= 30
type FewAlarms = Int where 0 <= it <= 5
data Sketch { first: EarlyTick, others: [EarlyTick?; 4], crash: EarlyTick? }

fn sketched(sketches: [Sketch]) -> Trace {
  var text = "interval 8\nend 34\n"
  for at, sketch in sketches {
    text.add("beat m{at} {sketch.first}\n")
    for other in sketch.others {
      if other is some(tick) { text.add("beat m{at} {tick}\n") }
    }

    if sketch.crash is some(tick) { text.add("crash m{at} {tick}\n") }
  }

  trace.parse(text)
}

// A slow model of the search. It keeps the detectors that it has made, since a normal one takes
// some 65 calls of C.
type PlainSearch { model: Model, briefing: Briefing, candidates: List<Detector> = [] }

// Replays each candidate in turn, up to the first that's too patient to raise any alarm.
fn PlainSearch.quickest(edit self, sample: Trace, allowance: Allowance) -> Setting {
  var within = List<Score>(), count = 0
  loop {
    count += 1
    if count > @candidates.size {
      threshold = if @model is :fixed { F64(count) } else { F64(count) / 1000.0 }
      @candidates.push(Detector.new(Setting { model: @model, threshold }, @briefing))
    }

    score = judge.score(@candidates[count - 1], sample)
    if score.false_alarms <= allowance { within.push(score) }
    if score.false_alarms == 0 and score.detected == 0 { break }
  }

  best = within
    .filter(score => score.missed == 0 and score.detected > 0)
    .min_by(score => (score.total_delay, score.false_alarms, score.setting.threshold))
  best?.setting else within[0].setting
}

fn expect_agreement(edit plain: PlainSearch, sample: Trace, allowance: Allowance) {
  expect Search.new(plain.model, plain.briefing, sample).quickest(allowance).setting
    == plain.quickest(sample, allowance)
}

const sketch_briefing = Briefing { interval: 8, min_deviation: :ticks(20) }

// Stands in for the C library, whose sandbox is too slow for so many calls. Like the normal tail,
// this one gives a chance of a half at the mean.
type LogisticTail {}

LogisticTail is NormalTail {
  fn surprise(self, z: F64) -> Surprise { (1.0 + z.exp()).log10() }
}

test "the search agrees with trying every candidate" (sketches: [Sketch; 2], allowance: FewAlarms)
    with NormalTail = LogisticTail {} {
  for model in [Model.fixed, Model.exponential(3), Model.normal(2)] {
    var plain = PlainSearch { model, briefing: sketch_briefing }
    expect_agreement(edit plain, sketched(sketches), allowance)
  }
}

fn draw_tick_or_none(edit rng: random.Rng) -> EarlyTick? {
  if rng.chance(0.7) { rng.between(0, 30) } else { none }
}

fn draw_sketch(edit rng: random.Rng) -> Sketch {
  var others: [EarlyTick?; 4] = [none; 4]
  for edit other in others { other = draw_tick_or_none(edit rng) }
  Sketch { first: rng.between(0, 30), others, crash: draw_tick_or_none(edit rng) }
}

// This draws its own traces, so that they can all share one list of candidates.
test "the search agrees with trying every normal candidate, as C scores them" {
  var plain = PlainSearch { model: :normal(2), briefing: sketch_briefing }, rng = random.new(1)
  for _ in 0..30 {
    sample = sketched([draw_sketch(edit rng), draw_sketch(edit rng)])
    expect_agreement(edit plain, sample, rng.between(0, 5))
  }
}
