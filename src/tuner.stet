// Finds each model's quickest setting for each allowance, and tries those on a second trace.
import ./detector { Detector }
import ./forecast { Model, Tuning, Window }
import ./judge { Score }
import ./ranking { Allowance }
import ./search { Search }
import ./trace { Trace }

// The settings that were found for one allowance, with their scores.
pub data Round { allowance: Allowance, scores: List<Score> }

pub fn models(windows: [Window]) -> List<Model> {
  [Model.fixed]
    + windows.map(window => Model.exponential(window))
    + windows.map(window => Model.normal(window))
}

// Returns a round for each allowance, with a score for each model.
pub fn tune(trace: Trace, tuning: Tuning, models: [Model], allowances: [Allowance]) -> List<Round> {
  // A search is as large as the trace, so each one serves every allowance before the next is made.
  by_model = models.map(model => {
    search = Search.new(model, tuning, trace)
    allowances.map(
      allowance => judge.score(Detector.new(search.quickest(allowance), tuning), trace)
    )
  })

  List.filled_by(allowances.size, at => Round {
    allowance: allowances[at],
    scores: by_model.map(scores => scores[at]),
  })
}

// Returns the same rounds, with each setting scored afresh on this trace.
pub fn check(trace: Trace, tuning: Tuning, rounds: [Round]) -> List<Round> {
  rounds.map(round => Round {
    allowance: round.allowance,
    scores: round.scores.map(score => judge.score(Detector.new(score.setting, tuning), trace)),
  })
}
