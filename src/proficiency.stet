// What it takes to be proficient at a maneuver.

// Higher is better. The range fits a scale of 1 to 5 as well as a percentage.
pub type Grade = Int where 0 <= it <= 100

pub type RunLength = Int where 1 <= it <= 100
