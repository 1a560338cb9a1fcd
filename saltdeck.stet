// Forecasts where and when road salt will damage a parking deck. These are the calls that C++
// makes.

import ./src/survey { BadSurvey, Survey }

// One floor of a garage. No call changes it, so several threads may use it at once.
pub type Deck { survey: Survey }

export fn Deck.new(survey: Survey) -> Deck fails BadSurvey {
  survey.validate()
  Deck { survey }
}

// Says in English why a survey was refused.
export fn explain(problem: BadSurvey) -> Text { "{problem}" }
