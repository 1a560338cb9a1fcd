// How far a deck's past and its forecasts can reach, in whole years.

export const max_years = 1000

pub type Years = Int where 1 <= it <= max_years
pub type Age = Int where 0 <= it <= max_years
