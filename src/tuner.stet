// Finds each model's quickest setting for each allowance, and tries those on a second trace.
import ./curve { Answers, library_gave }
import ./detector { Detector }
import ./forecast { Briefing, Forecaster, Model, Window }
import ./judge { Score }
import ./ranking { Allowance, qualifies }
import ./search { Search, Step, is_candidate, is_no_worse, outcome_of }
import ./trace { Trace }

// The settings that were found for one allowance, with their scores.
pub data Round { allowance: Allowance, scores: List<Score> }

pub fn models(windows: [Window]) -> List<Model> {
  [Model.fixed]
    + windows.map(window => Model.exponential(window))
    + windows.map(window => Model.normal(window))
}

// Returns a round for each allowance, with a score for each model.
pub fn tune(
  trace: Trace,
  briefing: Briefing,
  models: [Model],
  allowances: [Allowance],
) -> List<Round> {
  claim result.size == allowances.size
  claim every at, round in result {
    round.allowance == allowances[at] and round.scores.size == models.size
  }

  claim every round in result {
    every i, score in round.scores { is_tuned(score, trace, briefing, models[i], round.allowance) }
  }

  claim every round in result {
    every score in round.scores { was_replayed(score, trace, briefing) }
  }

  // Nobody could do better by hand. Whenever a candidate qualifies, so does the one that's found,
  // and it's at least as quick.
  claim every answers: Answers {
    every round in result {
      every i, score in round.scores {
        every other: Detector {
          if library_gave(answers)
              and is_rival(other, models[i], briefing, answers)
              and judge.score(other, trace) returns theirs
              and qualifies(theirs, round.allowance)
              and trace.crashes() > 0 {
            qualifies(score, round.allowance) and score.total_delay <= theirs.total_delay
          }
        }
      }
    }
  }

  var by_model = List<List<Score>>()
  for done, model in models {
    invariant by_model.size == done
    invariant every i, scores in by_model {
      scores.size == allowances.size and every at, score in scores {
        is_tuned(score, trace, briefing, models[i], allowances[at])
          and was_replayed(score, trace, briefing)
      }
    }

    by_model.push(tune_model(trace, briefing, model, allowances))
  }

  List.filled_by(allowances.size, at => Round {
    allowance: allowances[at],
    scores: by_model.map(scores => scores[at]),
  })
}

// A search is as large as the trace, so each one serves every allowance before the next is made.
fn tune_model(
  trace: Trace,
  briefing: Briefing,
  model: Model,
  allowances: [Allowance],
) -> List<Score> {
  claim result.size == allowances.size
  claim every at, score in result { is_tuned(score, trace, briefing, model, allowances[at]) }
  claim every score in result { was_replayed(score, trace, briefing) }

  search = Search.new(model, briefing, trace)
  var scores = List<Score>()
  for done, allowance in allowances {
    invariant scores.size == done
    invariant every at, found in scores {
      is_tuned(found, trace, briefing, model, allowances[at])
        and was_replayed(found, trace, briefing)
    }

    score = judge.score(search.quickest(allowance), trace)
    prove is_tuned(score, trace, briefing, model, allowance)
    prove was_replayed(score, trace, briefing)
    scores.push(score)
  }

  scores
}

// Returns the same rounds, with each setting scored afresh on this trace.
pub fn check(trace: Trace, briefing: Briefing, rounds: [Round]) -> List<Round> {
  claim result.size == rounds.size
  claim every at, round in result {
    round.allowance == rounds[at].allowance
      and round.scores.size == rounds[at].scores.size
      and every i, score in round.scores {
        identical(score.setting, rounds[at].scores[i].setting)
          and was_replayed(score, trace, briefing)
      }
  }

  rounds.map(round => Round {
    allowance: round.allowance,
    scores: round.scores.map(score => judge.score(Detector.new(score.setting, briefing), trace)),
  })
}

// The score comes from a whole replay of its own setting, as those of `compare` do.
spec fn was_replayed(score: Score, trace: Trace, briefing: Briefing) -> Bool {
  any judge.score(detector, scored) returned made {
    identical(made, score)
      and identical(scored, trace)
      and identical(detector.untrained, Forecaster.new(score.setting.model, briefing))
  }
}

// The score is a candidate's, and the rules prefer no other candidate to it.
spec fn is_tuned(
  score: Score,
  trace: Trace,
  briefing: Briefing,
  model: Model,
  allowance: Int,
) -> Bool {
  any step: Step { is_candidate(score.setting, model, step) } and every answers: Answers {
    every other: Detector {
      if library_gave(answers)
          and is_rival(other, model, briefing, answers)
          and judge.score(other, trace) returns theirs {
        is_no_worse(outcome_of(score), outcome_of(theirs), allowance)
      }
    }
  }
}

// It's a detector that `compare` could make for one of the model's candidates.
spec fn is_rival(detector: Detector, model: Model, briefing: Briefing, answers: Answers) -> Bool {
  any step: Step { is_candidate(detector.setting, model, step) }
    and detector.is_calibrated(answers)
    and identical(detector.untrained, Forecaster.new(model, briefing))
}
