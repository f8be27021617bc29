// The cellar plans in whole days. A Day counts them from 1 January 1970, so that "three days later"
// is a sum. Dates are only used where a person types or reads one.
import time

pub type Day = Int

pub fn of(date: time.Date) -> Day { date.day_number() }
pub fn to_date(day: Day) -> time.Date { time.Date.from_day_number(day) }

pub fn month_of(day: Day) -> time.YearMonth { to_date(day).year_month() }

pub fn of_month(month: time.YearMonth) -> List<Day> {
  month.first_day().through(month.last_day()).map(of)
}

// From 0 for Monday to 6 for Sunday. Day 0 was a Thursday.
pub fn weekday(day: Day) -> Int {
  claim 0 <= result < 7

  (day.floor_mod(7) + 3) % 7
}

pub const weekday_names: [Str; 7] = [
  "Monday", "Tuesday", "Wednesday", "Thursday", "Friday", "Saturday", "Sunday",
]

pub fn short_weekday(day: Day) -> Text { weekday_names[weekday(day)].first_bytes(3) }

// The server's refusals name days too, so both sides write them with these and not by a locale.

// "1 Mar"
pub fn short(day: Day) -> Text {
  date = to_date(day)
  "{date.day} {time.month_names[date.month - 1].first_bytes(3)}"
}

// "1 Mar 2027"
pub fn medium(day: Day) -> Text { "{short(day)} {to_date(day).year}" }

// "Monday 1 March 2027"
pub fn long(day: Day) -> Text {
  date = to_date(day)
  "{weekday_names[weekday(day)]} {date.day} {month_title(date.year_month())}"
}

// "March 2027"
pub fn month_title(month: time.YearMonth) -> Text {
  "{time.month_names[month.month - 1]} {month.year}"
}
