import ./fixtures { days_of_march, march, nine_to_five }
import ./model { Shop }

test "carpentry waits for the crew to return, while paint keeps drying" {
  calendar = nine_to_five()
  friday_afternoon = march(5, 15)
  expect calendar.finish(:crew, 6 * 60, friday_afternoon) == march(8, 13)
  expect calendar.finish(:drying, 6 * 60, friday_afternoon) == march(5, 21)
}

test "a day off stops the crew and not the paint" {
  tuesday = march(2, 0) / minutes_per_day
  saturday = march(6, 0) / minutes_per_day
  calendar = nine_to_five([saturday, tuesday, tuesday])
  expect calendar.finish(:crew, 9 * 60, march(1, 9)) == march(3, 10)
  expect calendar.finish(:crew, 33 * 60, march(1, 9)) == march(8, 10)
  expect calendar.finish(:drying, 30 * 60, march(1, 9)) == march(2, 15)
}

test "a call opens one Saturday for the usual hours, and not the next" {
  calendar = nine_to_five(calls: days_of_march([6]))
  expect calendar.finish(:crew, 6 * 60, march(5, 15)) == march(6, 13)
  expect calendar.finish(:crew, 481, march(5, 17)) == march(8, 9, 1)
  expect calendar.finish(:crew, 6 * 60, march(12, 15)) == march(15, 13)
  expect calendar.finish(:drying, 30 * 60, march(5, 15)) == march(6, 21)
  expect calendar.cutoff(:crew, 120, march(8, 10)) == march(6, 16)
}

test "a call opens a day off, counts once, and adds nothing to a day that's open anyway" {
  calendar = nine_to_five(days_of_march([2, 3, 4, 6]), days_of_march([6, 3, 5, 3, 1]))
  for shifts, day in [1, 3, 5, 6, 8] {
    expect calendar.finish(:crew, (shifts + 1) * 480, march(1, 0)) == march(day, 17)
  }
}

test "a call may be on the first or the last day that there is" {
  calendar = nine_to_five([0, timeline.last_day], [timeline.last_day, 0])
  last_morning = timeline.last_day * minutes_per_day
  expect calendar.finish(:crew, 480, 0) == 17 * 60
  expect calendar.finish(:crew, 480, last_morning) == last_morning + 17 * 60
  expect calendar.finish(:crew, 481, last_morning) is none
}

test "work that fills the shift ends at closing, and a minute more takes until morning" {
  expect nine_to_five().finish(:crew, 480, march(5, 9)) == march(5, 17)
  expect nine_to_five().finish(:crew, 481, march(5, 9)) == march(8, 9, 1)
}

test "a job that takes no time doesn't wait for the crew" {
  expect nine_to_five().finish(:crew, 0, march(6, 12)) == march(6, 12)
}

test "work that runs past the year 9999 has no finish" {
  expect nine_to_five().finish(:crew, last_minute, march(1, 9)) is none
  expect nine_to_five().finish(:drying, 1, last_minute) is none
}

test "a finish agrees with watching the clock" (shop: Shop, kind: Kind, hours: u8, ready: u8) {
  expect shop.calendar().finish(kind, Int(hours) * 60, march(1, ready))
    == march(1, 0, shop.slow_finish(kind, Int(hours) * 60, Int(ready) * 60))
}

test "the cutoff is a minute after the last start that's soon enough" {
  expect nine_to_five().cutoff(:crew, 120, march(8, 10)) == march(5, 16)
  expect nine_to_five().cutoff(:drying, 120, march(8, 10)) == march(8, 8)
  expect nine_to_five().cutoff(:crew, last_minute, march(8, 10)) == 0
}
