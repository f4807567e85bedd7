// Why counting by weeks and days gives the same answers as counting one minute at a time.
part of calendar

spec fn Calendar.open_days(self, day: Int) -> Int {
  claim result >= 0

  if day <= 0 { return 0 }
  @open_days(day - 1) + if @is_open(day - 1) { 1 } else { 0 }
}

// `lost` is the number of lost days before `day`, and `gained` the number of gained ones.
proof fn open_days_by_weeks(calendar: Calendar, day: Int, lost: Int, gained: Int) {
  require 0 <= day, 0 <= lost <= calendar.lost.size, 0 <= gained <= calendar.gained.size
  require every i, other in calendar.lost.value { (i < lost) == (other < day) }
  require every i, call in calendar.gained { (i < gained) == (call < day) }
  claim calendar.open_days(day)
    == day / 7 * calendar.workdays_before(7) + calendar.workdays_before(day % 7) - lost + gained
  decreases day

  if day > 0 {
    just_lost = if lost > 0 and calendar.lost[lost - 1] == day - 1 { 1 } else { 0 }
    just_gained = if gained > 0 and calendar.gained[gained - 1] == day - 1 { 1 } else { 0 }
    open_days_by_weeks(calendar, day - 1, lost - just_lost, gained - just_gained)
  }
}

proof fn worked_by_days(calendar: Calendar, minute: Int) {
  require 0 <= minute

  spec day = minute / minutes_per_day
  spec length = calendar.shift.closes - calendar.shift.opens
  spec so_far = min(max(minute % minutes_per_day - calendar.shift.opens, 0), length)
  claim calendar.worked(:drying, minute) == minute
  claim calendar.worked(:crew, minute)
    == calendar.open_days(day) * length + if calendar.is_open(day) { so_far } else { 0 }

  if minute > 0 { worked_by_days(calendar, minute - 1) }
}

pub proof fn worked_never_falls(calendar: Calendar, kind: Kind, from: Int, to: Int) {
  about calendar.worked(kind, from), calendar.worked(kind, to)
  claim if from <= to { calendar.worked(kind, from) <= calendar.worked(kind, to) }
}
