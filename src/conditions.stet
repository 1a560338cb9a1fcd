// What a forecast assumes about the weather and the materials. "Salt" always means its chloride.

pub type WinterMonths = Int where 0 <= it <= 12, "a winter lasts 0 to 12 months"
pub type Slush = Int where 0 <= it <= 100_000, "a car drips 0 to 100,000 ml"
pub type Salinity = Int where 0 <= it <= 400_000, "slush holds 0 to 400,000 mg of salt a litre"
pub type Distance = Int where 0 <= it <= 10_000_000, "a distance must be 0 to 10,000,000 mm"
pub type Drying = Int where 1 <= it <= 50_000, "a pond dries by 1 to 50,000 um a day"

pub data Winter {
  // How many months cars bring in salt, counted from the start of each year.
  months: WinterMonths = 4,
  slush_ml_per_car: Slush = 5000,
  salt_mg_per_l: Salinity = 2500,
  // How far a trickle runs over sloping floor before it dries, on average.
  run_mm: Distance = 10_000,
  // The depth of water that dries in a day from floor that's always wet.
  drying_um_per_day: Drying = 1000,
}

pub data Conditions { winter: Winter = Winter {} }
