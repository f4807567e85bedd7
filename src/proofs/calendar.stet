// What work calls leave alone, and why counting by weeks and days gives the same answers as
// counting one minute at a time.
part of calendar

// A call changes no date but its own, for the shop or for any of its people.
pub proof fn calls_change_no_other_date(
  workdays: Workdays,
  shift: Shift,
  days_off: [Day],
  calls: [Day],
  weekdays: [Bool; 7],
  away: [Day],
  day: Day,
) {
  require not calls.has(day)

  spec usual = Calendar(workdays, shift, days_off)
  spec called = Calendar(workdays, shift, days_off, calls)
  claim called.shift == usual.shift and called.is_open(day) == usual.is_open(day)
  claim usual.narrowed(weekdays, away)?.is_open(day)
    == called.narrowed(weekdays, away)?.is_open(day)
}

// Whatever calls there are, `without_calls` gives the days of a plan that has none, for the shop
// and for any of its people.
pub proof fn calls_leave_no_trace(
  workdays: Workdays,
  shift: Shift,
  days_off: [Day],
  calls: [Day],
  weekdays: [Bool; 7],
  away: [Day],
  day: Day,
) {
  spec usual = Calendar(workdays, shift, days_off)
  spec called = Calendar(workdays, shift, days_off, calls)
  claim called.without_calls().is_open(day) == usual.is_open(day)
  claim called.narrowed(weekdays, away)?.without_calls().is_open(day)
    == usual.narrowed(weekdays, away)?.is_open(day)
}

spec fn Calendar.open_days(self, day: Int) -> Int {
  claim result >= 0

  if day <= 0 { return 0 }
  @open_days(day - 1) + if @is_open(day - 1) { 1 } else { 0 }
}

// `off` is the number of days off before `day`, and `extra` the number of extra days.
proof fn open_days_by_weeks(calendar: Calendar, day: Int, off: Int, extra: Int) {
  require 0 <= day, 0 <= off <= calendar.days_off.size, 0 <= extra <= calendar.extra_days.size
  require every i, other in calendar.days_off.value { (i < off) == (other < day) }
  require every i, call in calendar.extra_days { (i < extra) == (call < day) }
  claim calendar.open_days(day)
    == day / 7 * calendar.workdays_before(7) + calendar.workdays_before(day % 7) - off + extra
  decreases day

  if day > 0 {
    just_off = if off > 0 and calendar.days_off[off - 1] == day - 1 { 1 } else { 0 }
    just_extra = if extra > 0 and calendar.extra_days[extra - 1] == day - 1 { 1 } else { 0 }
    open_days_by_weeks(calendar, day - 1, off - just_off, extra - just_extra)
  }
}

proof fn worked_by_days(calendar: Calendar, minute: Int) {
  require 0 <= minute

  spec day = minute / minutes_per_day
  spec length = calendar.shift.closes - calendar.shift.opens
  spec so_far = min(max(minute % minutes_per_day - calendar.shift.opens, 0), length)
  claim calendar.worked(:drying, minute) == minute
  claim calendar.worked(:crew, minute)
    == calendar.open_days(day) * length + if calendar.is_open(day) { so_far } else { 0 }

  if minute > 0 { worked_by_days(calendar, minute - 1) }
}

pub proof fn worked_never_falls(calendar: Calendar, kind: Kind, from: Int, to: Int) {
  about calendar.worked(kind, from), calendar.worked(kind, to)
  claim if from <= to { calendar.worked(kind, from) <= calendar.worked(kind, to) }
}
