// Dates are kept as day numbers, so that a period is a plain sum.
import time

pub type Day = time.DayNumber

// This is 9999-12-31.
pub const last_day = 2_932_896

pub fn date_of(day: Day) -> time.Date { time.Date.from_day_number(day) }

expect "{date_of(last_day)}" == "9999-12-31"
