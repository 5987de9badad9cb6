// Weights and lengths are whole numbers, so that a train which is exactly at a limit fits it. The
// ranges are far beyond any cane railway, and are there to keep sums from overflowing.

pub type Cm = Int where 1 <= it <= 10_000_000   // 100 km
pub type Kg = Int where 1 <= it <= 100_000_000  // 100,000 tonnes
pub type Bins = Int where 0 <= it <= 10_000     // in one report
