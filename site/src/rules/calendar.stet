// The world's time. It passes in ticks, and day 0 is the first of January in year 1.
pub const ticks_per_day = 4
pub const days_per_year = 365

pub table Month | title: Str  | days: Int {
  january       | "January"   | 31
  february      | "February"  | 28
  march         | "March"     | 31
  april         | "April"     | 30
  may           | "May"       | 31
  june          | "June"      | 30
  july          | "July"      | 31
  august        | "August"    | 31
  september     | "September" | 30
  october       | "October"   | 31
  november      | "November"  | 30
  december      | "December"  | 31
}

pub fn year_of(day: Int) -> Int { day / days_per_year + 1 }

// The day on which a date falls in the first year.
pub fn day_of(month: Month, date: Int) -> Int {
  Month.all[..Int(month)].sum(earlier => earlier.days) + date - 1
}

// A date such as "9 March".
pub fn date_text(day: Int) -> Text {
  var days_left = day % days_per_year
  for month in Month.all {
    if days_left < month.days { return "{days_left + 1} {month.title}" }
    days_left -= month.days
  }

  panic("the months add up to a year")
}
