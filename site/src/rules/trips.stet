// What everyone knows of a season's trips, on any river.

pub const trips_a_season = 6
pub type TripNumber = Int where 1 <= it <= trips_a_season

// How many columns the sand moves between one trip and the next.
pub const creep = 6
