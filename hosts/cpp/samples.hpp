// Decks and zones that the C++ tests share.
#pragma once

#include "garage.hpp"

inline saltdeck::Deck typical_deck(const saltdeck::Survey &survey) {
  return {survey, saltdeck_typical_conditions()};
}

inline saltdeck::Deck typical_deck(const saltdeck::Survey &survey,
                                   const saltdeck::Inspection &inspection) {
  return {survey, saltdeck_typical_conditions(), inspection};
}

inline saltdeck_Zone whole_floor(const saltdeck::Survey &survey) {
  return {.first_column = 0, .first_row = 0, .last_column = survey.grid.columns - 1,
          .last_row = survey.grid.rows - 1};
}
