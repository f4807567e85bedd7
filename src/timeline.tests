test "the first and the last minute are written as dates" {
  expect minute_text(0) == "Mon 0001-01-01 00:00"
  expect minute_text(last_minute) == "Fri 9999-12-31 23:59"
}

test "the first and the last minute are finished on the first and the last day" {
  expect day_finished(0) == 0 and day_finished(last_minute) == last_day
  expect end_of_day(last_day) == last_minute
}

test "a date reads back, and has its own weekday" (day: Day) {
  written = day_text(day)[4..]
  expect parse_day(written) == day
  expect time.Date.parse(written).map(date => date.weekday()) == day % 7 + 1
}

expect parse_day("2027-02-29") is none
expect parse_day("0000-12-31") is none

test "every minute of a day reads back" {
  for minute in 0..minutes_per_day {
    expect parse_minute_of_day(minute_text(minute).last_bytes(5)) == minute
  }
}

test parse_minute_of_day {
  "9:00"  => 540
  "17:30" => 1050
  "24:00" => 1440
  "24:01" => none
  "9:60"  => none
  "9:5"   => none
  "9"     => none
  "-1:00" => none
}
