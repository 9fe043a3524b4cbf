// The days, weeks and months that attempts are grouped by, in UTC. A day is a count from 1970-01-01
// and not a Date, since an offset can put an event just outside the years that a Date has.
import time { Date }

pub type Interval = day | week | month

// Returns the first day of the interval that this moment is in.
pub fn Interval.first_day(self, moment: Moment) -> Int {
  day = moment.seconds().floor_div(86_400)
  match self {
    :day => day
    :week => day - (date_in_cycle(day).weekday() - 1)
    :month => day - (date_in_cycle(day).day - 1)
  }
}

// As in ISO 8601, a year has a sign if it's outside 0 to 9999.
pub fn day_text(day: Int) -> Text {
  date = date_in_cycle(day)
  year = date.year + 400 * day.floor_div(days_in_400_years)
  sign = if year < 0 { "-" } else if year > 9999 { "+" } else { "" }
  "{sign}{year.abs().zero_pad(4)}-{date.month.zero_pad(2)}-{date.day.zero_pad(2)}"
}

const days_in_400_years = 146_097

// The calendar repeats every 400 years, so this has the day's weekday, month and day of the month.
fn date_in_cycle(day: Int) -> Date { Date.from_day_number(day.floor_mod(days_in_400_years)) }
