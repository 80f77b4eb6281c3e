// How long a flock's day should get, and how fast it may grow, on either kind of timer.
import ./minutes { Length }

pub const week = 7
pub const weekly_limit = 15  // In minutes.

// `current` is how long the lights made the day before the start date, or 0 if there were none.
pub data Goal { target: Length, current: Length = 0 }
