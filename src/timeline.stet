// Times on the shop's wall clock, as whole minutes, so that a tie between two of them is exact.
import time

pub const minutes_per_day = 1440

// Days count from Monday, January 1 of the year 1, so `day % 7` is 0 on every Monday.
const first_day_number = -719_162
pub const last_day = 3_652_058  // December 31, 9999, which is the last date that can be written.
pub const last_minute = (last_day + 1) * minutes_per_day - 1

pub type Day = Int where 0 <= it <= last_day
pub type Minute = Int where 0 <= it <= last_minute
pub type Minutes = Int where 0 <= it <= last_minute  // A length of time.
pub type MinuteOfDay = Int where 0 <= it <= minutes_per_day

pub data DayRange { first: Day, last: Day } where first <= last

pub const weekday_names: [Str; 7] = [
  "Monday", "Tuesday", "Wednesday", "Thursday", "Friday", "Saturday", "Sunday",
]

// The day's 24:00, or the last minute that there is.
pub fn end_of_day(day: Day) -> Minute { min((day + 1) * minutes_per_day, last_minute) }

// The day on which work that ends at this time is finished. Midnight closes a day.
pub fn day_finished(end: Minute) -> Day {
  claim every day: Day { (end <= end_of_day(day)) == (result <= day) }

  max(end - 1, 0) / minutes_per_day
}

pub spec fn covers(ranges: [DayRange], day: Int) -> Bool {
  any range in ranges { range.first <= day <= range.last }
}

// Whether each range is over before the later ones begin.
pub spec fn are_apart(ranges: [DayRange]) -> Bool {
  every i in 0..ranges.size {
    every j in 0..i { ranges[j].last < ranges[i].first }
  }
}

// The same days, as ranges that are in order and don't overlap.
pub fn merged(ranges: [DayRange]) -> List<DayRange> {
  claim are_apart(result) and every day: Day { covers(result, day) == covers(ranges, day) }

  in_order = ranges.sorted_by(range => range.first)
  var apart = List<DayRange>(), next = 0
  for at, range in in_order {
    invariant every day: Day {
      covers(apart, day) == any done in 0..at { in_order[done].first <= day <= in_order[done].last }
    }

    invariant are_apart(apart) and every kept in apart { kept.last < next }
    invariant next == 0 or any done in 0..at { in_order[done].last + 1 == next }

    if range.last >= next {
      apart.push(DayRange { first: max(range.first, next), last: range.last })
      next = range.last + 1
    }
  }

  apart
}

// The days that are in any of these ranges.
pub fn days_in(ranges: [DayRange]) -> List<Day> {
  claim every day: Day {
    result.has(day) == ranges.any(range => range.first <= day <= range.last)
  }

  // However the ranges overlap, no day is held twice.
  claim every at in 1..result.size { result[at - 1] < result[at] }

  apart = merged(ranges)
  var days = List<Day>()
  for at, range in apart {
    invariant every day: Day {
      days.has(day) == any done in 0..at { apart[done].first <= day <= apart[done].last }
    }

    spec before = days
    for day in range.first..range.last + 1 {
      invariant every other: Day {
        days.has(other) == (before.has(other) or range.first <= other < day)
      }

      days.push(day)
    }
  }

  days
}

// Reads a date such as 2027-03-01.
pub fn parse_day(text: Str) -> Day? {
  date = try time.Date.parse(text)
  Day.of(date.day_number() - first_day_number)
}

// Reads a time such as 9:00 or 17:30. The end of the day is 24:00.
pub fn parse_minute_of_day(text: Str) -> MinuteOfDay? {
  (hour_digits, some(minute_digits)) = text.cut(':') else return none
  hour = try hour_digits.parse_digits(10)
  minute = try minute_digits.parse_digits(10)
  if minute_digits.size != 2 or hour > 24 or minute > 59 { return none }
  MinuteOfDay.of(hour * 60 + minute)
}

// As in "Mon 2027-03-01".
pub fn day_text(day: Day) -> Text {
  "{weekday_names[day % 7].first_bytes(3)} {time.Date.from_day_number(day + first_day_number)}"
}

// As in "Mon 2027-03-01 09:00".
pub fn minute_text(minute: Minute) -> Text {
  of_day = minute % minutes_per_day
  "{day_text(minute / minutes_per_day)} {(of_day / 60).zero_pad(2)}:{(of_day % 60).zero_pad(2)}"
}
