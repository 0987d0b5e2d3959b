// Dates are kept as day numbers, so that a period is a plain sum.
import time

pub type Day = time.DayNumber

// The ends of the calendar.
pub const first_calendar_day = -719_528
pub const last_calendar_day = 2_932_896

pub fn date_of(day: Day) -> time.Date { time.Date.from_day_number(day) }

// There's such a day, and it's no later than `today`.
pub spec fn has_come(day: Int?, today: Int) -> Bool { day is some(known) and known <= today }

expect "{date_of(first_calendar_day)} {date_of(last_calendar_day)}" == "0000-01-01 9999-12-31"
