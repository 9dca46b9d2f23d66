// Days count from 0, which is January 1 of the first year. A year is 52 whole weeks, since the shop
// shuts on December 31 to watch the replay.

pub const days_in_year = 364
pub const years_in_lease = 5
pub const days_in_lease = days_in_year * years_in_lease

pub table Month | label: Str | first_day: Int {
  january       | "Jan"      | 0
  february      | "Feb"      | 31
  march         | "Mar"      | 59
  april         | "Apr"      | 90
  may           | "May"      | 120
  june          | "Jun"      | 151
  july          | "Jul"      | 181
  august        | "Aug"      | 212
  september     | "Sep"      | 243
  october       | "Oct"      | 273
  november      | "Nov"      | 304
  december      | "Dec"      | 334
}

pub fn month_of(day: Int) -> Month {
  day_of_year = day.floor_mod(days_in_year)
  Month.all.last_where(month => month.first_day <= day_of_year) else panic("January starts at 0")
}

pub fn year_of(day: Int) -> Int { day / days_in_year + 1 }

pub fn date(day: Int) -> Text {
  month = month_of(day)
  "{month.label} {day.floor_mod(days_in_year) - month.first_day + 1}"
}

// Names the year too, if it isn't today's.
pub fn date_seen_from(day: Int, today: Int) -> Text {
  if year_of(day) == year_of(today) { date(day) } else { "{date(day)}, year {year_of(day)}" }
}

expect [0, 30, 31, 59, 363, 364].map(date)
  == ["Jan 1", "Jan 31", "Feb 1", "Mar 1", "Dec 30", "Jan 1"]

expect date_seen_from(40, 363) == "Feb 10"
expect date_seen_from(40, 364) == "Feb 10, year 1"
