// Forecasts where and when road salt will damage a parking deck. C++ makes the calls in this file.

import ./src/conditions { Conditions }
import ./src/meltwater { Meltwater }
import ./src/survey { BadSurvey, Survey }

// One floor of a garage. No call changes it, so several threads may use it at once.
pub type Deck { survey: Survey, conditions: Conditions, water: Meltwater }

// Returns a starting point for ordinary concrete in a snowy city. Calibrate it to your own cores.
export fn typical_conditions() -> Conditions { Conditions {} }

export fn Deck.new(survey: Survey, conditions: Conditions) -> Deck fails BadSurvey {
  survey.validate()
  Deck { survey, conditions, water: meltwater.run(survey, conditions.winter) }
}

// Says in English why a survey was refused.
export fn explain(problem: BadSurvey) -> Text { "{problem}" }

// Returns where each winter day's meltwater goes, which is the same under every plan.
export fn Deck.meltwater(self) -> Meltwater { @water }
