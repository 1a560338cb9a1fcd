// What the operator knows about a deck that isn't new.

import ./plan { Plan }
import ./spot { Age }
import ./survey { BadSurvey, Survey }

// The deck is replayed from its opening day to its age, and the result is *today*.
pub data Inspection {
  age_years: Age = 0,
  // Its years count from opening day. Work that's due after today is ignored.
  past_work: Plan = Plan {},
}

pub spec fn Inspection.is_valid(self, survey: Survey) -> Bool {
  @past_work.keeps_zones_inside(survey.grid)
}

// Fails unless the inspection fits the deck.
pub fn Inspection.validate(self, survey: Survey) {
  claim succeeds == @is_valid(survey)

  for index, treatment in @past_work.treatments {
    if treatment.zone is some(zone) and not survey.grid.fits(zone) {
      fail BadSurvey.past_work_off_deck(index)
    }
  }
}
