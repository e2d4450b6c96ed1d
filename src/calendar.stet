// Days, as they are where the pantry is.
import settings
import time { Date }
import zone { Zone }

// A date that a caller may give. One outside these years is a slip of the keyboard.
pub type Day = Date where 2000 <= it.year <= 2999

pub fn today() -> Date { settings.Given<Zone>.get().to_local(Clock.now()).date }

pub fn days_after(day: Date, days: Int) -> Date {
  day.plus_days(days) else panic("the pantry's dates are far from the calendar's ends")
}

pub fn months_after(day: Date, months: Int) -> Date {
  day.plus_months(months) else panic("the pantry's dates are far from the calendar's ends")
}

// Food is good through its use-by day. Without one, it keeps.
pub fn is_good_on(use_by: Date?, day: Date) -> Bool {
  last = use_by else return true
  day <= last
}

pub const weeks_in_month = 4

// Counts from 0. The last week runs from the 22nd to the end of the month.
pub fn week_of_month(day: Date) -> Int { min((day.day - 1) / 7, weeks_in_month - 1) }
