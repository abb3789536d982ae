// The arithmetic of bench space. Nothing here touches the database or the clock.

// Every area is a whole number of square centimeters. These limits are far beyond any greenhouse's.
pub type BenchArea = Int where 1 <= it <= 1_000_000_000
pub type PotArea = Int where 1 <= it <= 1_000_000

// A crop's area per pot, for each week of its age. Its size is the crop's life.
pub type Schedule = List<PotArea> where 1 <= it.size <= 260, "must have 1 to 260 weeks"
