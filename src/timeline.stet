// Times on the shop's wall clock, as whole minutes, so that a tie between two of them is exact.
import time

pub const minutes_per_day = 1440

// Days count from Monday, January 1 of the year 1, so `day % 7` is 0 on every Monday.
const first_day_number = -719_162
pub const last_day = 3_652_058  // December 31, 9999, which is the last date that can be written.
pub const last_minute = (last_day + 1) * minutes_per_day - 1

pub type Day = Int where 0 <= it <= last_day
pub type Minute = Int where 0 <= it <= last_minute
pub type Minutes = Int where 0 <= it <= last_minute  // A length of time.
pub type MinuteOfDay = Int where 0 <= it <= minutes_per_day

pub data DayRange { first: Day, last: Day } where first <= last

pub const weekday_names: [Str; 7] = [
  "Monday", "Tuesday", "Wednesday", "Thursday", "Friday", "Saturday", "Sunday",
]

// The day's 24:00, or the last minute that there is.
pub fn end_of_day(day: Day) -> Minute { min((day + 1) * minutes_per_day, last_minute) }

// The day on which work that ends at this time is finished. Midnight closes a day.
pub fn day_finished(end: Minute) -> Day {
  claim every day: Day { (end <= end_of_day(day)) == (result <= day) }

  max(end - 1, 0) / minutes_per_day
}

// The days that are in any of these ranges.
pub fn days_in(ranges: [DayRange]) -> List<Day> {
  claim every day: Day {
    result.has(day) == ranges.any(range => range.first <= day <= range.last)
  }

  // However the ranges overlap, no day is held twice.
  claim every at in 1..result.size { result[at - 1] < result[at] }

  in_order = ranges.sorted_by(range => range.first)
  var days = List<Day>(), next = 0
  for at, range in in_order {
    invariant every day: Day {
      days.has(day) == any done in 0..at { in_order[done].first <= day <= in_order[done].last }
    }

    invariant every day in days { day < next }
    invariant next == 0 or any done in 0..at { in_order[done].last + 1 == next }

    spec before = days
    from = max(range.first, next)
    for day in from..range.last + 1 {
      invariant every other: Day {
        days.has(other) == (before.has(other) or from <= other < day)
      }

      days.push(day)
    }

    next = max(next, range.last + 1)
  }

  days
}

// Reads a date such as 2027-03-01.
pub fn parse_day(text: Str) -> Day? {
  date = try time.Date.parse(text)
  Day.of(date.day_number() - first_day_number)
}

// Reads a time such as 9:00 or 17:30. The end of the day is 24:00.
pub fn parse_minute_of_day(text: Str) -> MinuteOfDay? {
  (hour_digits, some(minute_digits)) = text.cut(':') else return none
  hour = try hour_digits.parse_digits(10)
  minute = try minute_digits.parse_digits(10)
  if minute_digits.size != 2 or hour > 24 or minute > 59 { return none }
  MinuteOfDay.of(hour * 60 + minute)
}

// As in "Mon 2027-03-01".
pub fn day_text(day: Day) -> Text {
  "{weekday_names[day % 7].first_bytes(3)} {time.Date.from_day_number(day + first_day_number)}"
}

// As in "Mon 2027-03-01 09:00".
pub fn minute_text(minute: Minute) -> Text {
  of_day = minute % minutes_per_day
  "{day_text(minute / minutes_per_day)} {(of_day / 60).zero_pad(2)}:{(of_day % 60).zero_pad(2)}"
}
