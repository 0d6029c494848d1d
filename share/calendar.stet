// Weeks, which run from Monday to Sunday.
import time { Date }

pub type Week = Date  // Its Monday.

// An address can name any date, so a step past either end of the calendar stays where it is.
pub fn step(day: Date, days: Int) -> Date { day.plus_days(days) else day }

pub fn sunday_of(week: Week) -> Date { step(week, 6) }
pub fn week_after(week: Week) -> Week { step(week, 7) }
pub fn days_of(week: Week) -> List<Date> { week.through(sunday_of(week)) }

// For the server's messages, as in "March 5".
pub fn in_words(day: Date) -> Text { "{time.month_names[day.month - 1]} {day.day}" }
