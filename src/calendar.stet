// When the shop is open, or when a team of its people is in. That says when each kind of job moves,
// and so when a stretch of work is done.
import ./timeline { Day, Minute, MinuteOfDay, Minutes, last_minute, minutes_per_day }

part proofs/calendar

pub type Kind =
  | crew    // It only moves while the crew is in the shop.
  | drying  // It goes on through nights and days off.

pub data Shift { opens: MinuteOfDay, closes: MinuteOfDay } where opens < closes
pub type Workdays = [Bool; 7] where it.has(true)  // From Monday to Sunday.

// Its open days are the workdays that aren't days off, and the work calls. So the open days before
// any date are its workdays, less the `days_off` and plus the `extra_days` that come before it.
pub type Calendar {
  workdays: Workdays,
  pub readonly shift: Shift,
  days_off: Frozen<List<Day>>,  // Only those that are workdays. `without_calls` shares the list.
  calls: List<Day>,  // All of them, since even one on an open day brings in people who'd be out.
  extra_days: List<Day>,  // Only the calls on days that would otherwise be shut.
}
  // The two lists that are counted are in order and have no day twice, for binary searches.
  claim is_rising(@days_off) and is_rising(@extra_days)
  claim every day in @days_off.value { @workdays[day % 7] }
  claim every day: Day {
    @extra_days.has(day) == (@calls.has(day) and (not @workdays[day % 7] or @days_off.has(day)))
  }

pub fn Calendar.new(
  workdays: Workdays,
  shift: Shift,
  days_off: [Day],
  calls: [Day] = [],
) -> Calendar {
  claim result.shift == shift
  claim every day: Day { result.is_called(day) == calls.has(day) }
  claim every day: Day {
    result.is_usual(day) == (workdays[day % 7] and not days_off.has(day))
  }

  claim every day: Day {
    result.is_open(day) == (calls.has(day) or (workdays[day % 7] and not days_off.has(day)))
  }

  workdays_off = in_order(days_off.filter(day => workdays[day % 7]))
  extra_days = in_order(calls.filter(day => not workdays[day % 7] or is_among(workdays_off, day)))
  Calendar {
    workdays,
    shift,
    days_off: Frozen.of(workdays_off),
    calls: in_order(calls),
    extra_days,
  }
}

// The calendar that there would be if the plan had no work calls. It copies no days.
pub fn Calendar.without_calls(self) -> Calendar {
  claim result.shift == @shift and every day: Day { result.is_open(day) == @is_usual(day) }

  Calendar { workdays: @workdays, shift: @shift, days_off: @days_off, calls: [], extra_days: [] }
}

// The same hours, for people who work only these weekdays and the calls, and never while they're
// away. It's none if no weekday is left, whatever calls there are.
pub fn Calendar.narrowed(self, weekdays: [Bool; 7], away: [Day]) -> Calendar? {
  claim if result is some(narrower) {
    narrower.shift == @shift and every day: Day {
      narrower.is_open(day)
        == (@is_open(day) and (weekdays[day % 7] or @is_called(day)) and not away.has(day))
    }
  }

  workdays = try Workdays.of(shared_weekdays(@workdays, weekdays))
  Calendar(workdays, @shift, @days_off.value + away, days_except(@calls, away))
}

pub fn shared_weekdays(one: [Bool; 7], other: [Bool; 7]) -> [Bool; 7] {
  claim every weekday in 0..7 { result[weekday] == (one[weekday] and other[weekday]) }

  var shared = [false; 7]
  for weekday in 0..7 { shared[weekday] = one[weekday] and other[weekday] }
  shared
}

pub spec fn Calendar.is_called(self, day: Int) -> Bool { @calls.any(call => call == day) }

// Whether it would be open on this day without a call.
pub spec fn Calendar.is_usual(self, day: Int) -> Bool {
  day >= 0 and @workdays[day % 7] and not @days_off.any(day_off => day_off == day)
}

pub spec fn Calendar.is_open(self, day: Int) -> Bool { @is_called(day) or @is_usual(day) }

// Whether a job of this kind moves during this minute.
pub spec fn Calendar.is_working(self, kind: Kind, minute: Int) -> Bool {
  match kind {
    :crew => @is_open(minute / minutes_per_day)
      and @shift.opens <= minute % minutes_per_day < @shift.closes
    :drying => true
  }
}

// The working minutes before `minute`, counted one at a time.
pub spec fn Calendar.worked(self, kind: Kind, minute: Int) -> Int {
  if minute <= 0 { return 0 }
  @worked(kind, minute - 1) + if @is_working(kind, minute - 1) { 1 } else { 0 }
}

// Whether `work` minutes of work fit between two times.
pub spec fn Calendar.fits(self, kind: Kind, work: Int, from: Int, to: Int) -> Bool {
  from <= to and @worked(kind, to) - @worked(kind, from) >= work
}

// When work that may begin at `ready` is done, or none if that's after the year 9999.
pub fn Calendar.finish(self, kind: Kind, work: Minutes, ready: Minute) -> Minute? {
  claim every to: Minute {
    @fits(kind, work, ready, to) == (result is some(done) and done <= to)
  }

  if work == 0 { return ready }
  Minute.of(@nth_working_minute(kind, @working_minutes_before(kind, ready) + work - 1) + 1)
}

// The first time at which it's too late to begin this work and be done before `limit`.
pub fn Calendar.cutoff(self, kind: Kind, work: Minutes, limit: Minute) -> Minute {
  claim result <= limit
  claim every from: Minute { @fits(kind, work, from, limit - 1) == (from < result) }

  if work == 0 or limit == 0 { return limit }
  spare = @working_minutes_before(kind, limit - 1) - work
  if spare < 0 { 0 } else { @nth_working_minute(kind, spare) + 1 }
}

// Whether crew work would move in some minute from `from` until just before `to`.
pub fn Calendar.moves_between(self, from: Minute, to: Minute) -> Bool {
  claim result == any minute in from..to { @is_working(:crew, minute) }

  @working_minutes_before(:crew, from) < @working_minutes_before(:crew, to)
}

fn Shift.length(self) -> Int { @closes - @opens }

fn Calendar.working_minutes_before(self, kind: Kind, minute: Minute) -> Size {
  claim result == @worked(kind, minute)

  proof worked_by_days(self, minute)
  if kind is :drying { return minute }
  day = minute / minutes_per_day
  earlier = @open_days_before(day)
  is_open_today = @open_days_before(day + 1) > earlier
  so_far = (minute % minutes_per_day - @shift.opens).clamp(0, @shift.length())
  earlier * @shift.length() + if is_open_today { so_far } else { 0 }
}

// The working minute that has `n` others before it.
fn Calendar.nth_working_minute(self, kind: Kind, n: Size) -> Size {
  claim @is_working(kind, result) and @worked(kind, result) == n

  if kind is :drying { return n }
  day = @nth_open_day(n / @shift.length())
  minute = day * minutes_per_day + @shift.opens + n % @shift.length()
  proof worked_by_days(self, minute)
  minute
}

fn Calendar.workdays_before(self, weekday: Int) -> Int {
  @workdays[..weekday].count(works => works)
}

fn Calendar.open_days_before(self, day: Size) -> Size {
  claim result == @open_days(day)

  (off, extra) = (count_before(@days_off, day), count_before(@extra_days, day))
  proof open_days_by_weeks(self, day, off, extra)
  day / 7 * @workdays_before(7) + @workdays_before(day % 7) - off + extra
}

// The open day that has `n` others before it.
fn Calendar.nth_open_day(self, n: Size) -> Size {
  claim @is_open(result) and @open_days(result) == n

  // It's somewhere from its week if only the extra days came before it, to its week if only the
  // days off did.
  var low = max(n - @extra_days.size, 0) / @workdays_before(7) * 7
  var high = ((n + @days_off.size) / @workdays_before(7) + 1) * 7
  proof open_days_by_weeks(self, low, count_before(@days_off, low), count_before(@extra_days, low))
  proof open_days_by_weeks(
    self,
    high,
    count_before(@days_off, high),
    count_before(@extra_days, high),
  )
  while high - low > 1 {
    invariant 0 <= low < high and @open_days(low) <= n < @open_days(high)

    middle = (low + high) / 2
    if @open_days_before(middle) <= n { low = middle } else { high = middle }
  }

  low
}

spec fn is_rising(days: [Day]) -> Bool {
  every i in 0..days.size {
    every j in 0..i { days[j] < days[i] }
  }
}

fn in_order(take days: List<Day>) -> List<Day> {
  claim is_rising(result)
  claim every day: Day { result.has(day) == (old days).has(day) }

  days.sort()
  days.dedup()
  days
}

fn days_except(days: [Day], others: [Day]) -> List<Day> {
  claim every day: Day { result.has(day) == (days.has(day) and not others.has(day)) }

  // Most plans have no calls, and then there's no need to sort what may be centuries of days away.
  if days.is_empty() { return [] }
  sorted = in_order(others)
  days.filter(day => not is_among(sorted, day))
}

// `days` are in order.
fn is_among(days: [Day], day: Day) -> Bool { days.get(count_before(days, day)) == day }

// `days` are in order.
fn count_before(days: [Day], day: Int) -> Int { days.partition_point(other => other < day) }
