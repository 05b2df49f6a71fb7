// A season is ten days, each of which passes in seven seconds.
pub const ticks_per_second = 60
pub const ticks_per_day = 420
pub const days_per_season = 10
pub const season_end = ticks_per_day * days_per_season

// The share of a day that has passed when the sun goes down.
pub const sunset = 0.74

// How many ticks of growth there have been this season.
pub type Age = Int where 0 <= it <= season_end

pub fn day(age: Age) -> Int { min(age / ticks_per_day + 1, days_per_season) }

// This goes from 0, one morning, up to 1 at the next.
pub fn time_of_day(age: Age) -> F64 { F64(age % ticks_per_day) / F64(ticks_per_day) }

pub fn is_morning(age: Age) -> Bool { age % ticks_per_day == 0 }

pub fn is_daylight(age: Age) -> Bool { time_of_day(age) < sunset }

expect [day(0), day(419), day(420), day(season_end)] == [1, 1, 2, 10]
expect [310, 311, 419, 420].map(age => is_daylight(age)) == [true, false, false, true]
