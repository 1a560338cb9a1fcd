// What a forecast assumes about the weather, the materials and repair work. "Salt" means chloride.

import ./salt { Percent }

pub type WinterMonths = Int where 0 <= it <= 12
pub type Slush = Int where 0 <= it <= 100_000
pub type Salinity = Int where 0 <= it <= 400_000
pub type Distance = Int where 0 <= it <= 10_000_000
pub type Drying = Int where 1 <= it <= 50_000
pub type Diffusion = Int where 0 <= it <= 5000
pub type Ppm = Int where 0 <= it <= 1_000_000
pub type RustDepth = Int where 1 <= it <= 10_000
pub type Cap = Int where 1 <= it

pub data Winter {
  // How many months cars bring in salt, counted from the start of each year.
  months: WinterMonths = 4,
  slush_ml_per_car: Slush = 5000,
  salt_mg_per_l: Salinity = 2500,
  // How far a trickle runs down the slope before it dries, on average, in any direction.
  run_mm: Distance = 10_000,
  // The depth of water that dries in a day from floor that's always wet.
  drying_um_per_day: Drying = 1000,
}

pub data Concrete {
  // How fast salt spreads where there's no crack. 31.5 is 1e-12 m2 a second.
  diffusion_mm2_per_year: Diffusion = 30,
  // What a crack of 1 mm or more adds to that. A narrower one adds in proportion.
  crack_diffusion_mm2_per_year: Diffusion = 200,
  // How much of the loose salt on the surface tires and wind carry off in a month.
  tracked_off_percent: Percent = 15,
}

pub data Steel {
  // Rust begins when salt at the steel passes this, in parts per million of the concrete's mass.
  threshold_ppm: Ppm = 500,
  // How fast rust eats into steel under floor that's always wet.
  rust_um_per_year: RustDepth = 25,
  // The depth of rust that breaks the surface away, for each millimetre of cover.
  breaking_rust_um_per_mm: RustDepth = 2,
}

// A gap runs from one cell's edge to the other's, along the rows or the columns, whichever is more.
pub data RepairRules {
  // Damaged cells with no more than this between them are repaired in one job.
  join_gap_mm: Distance = 1000,
  // A repair closes the spaces that it's in, and those that are less than this away.
  clearance_mm: Distance = 1000,
  // The cap, which is the most spaces that one repair may close. A job that closes more is split.
  // Its cells that alone close more share one repair for each set of spaces.
  max_closed_spaces: Cap? = none,
}

pub data Conditions {
  winter: Winter = Winter {},
  concrete: Concrete = Concrete {},
  steel: Steel = Steel {},
  repairs: RepairRules = RepairRules {},
}
