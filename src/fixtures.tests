// Short ways for the tests to write times, calendars, jobs and builds.
import ./calendar { Calendar, Kind, Shift }
import ./network { Estimate, Job, Network }
import ./order { Order }
import ./plan
import ./running_order
import ./schedule { Build }
import ./timeline { Day, Minute, Minutes }

// A time in March 2027, which begins on a Monday.
pub fn march(day: Int, hour: Int, minute: Int = 0) -> Minute {
  first = timeline.parse_day("2027-03-01") else panic("that's a date")
  (first + day - 1) * 1440 + hour * 60 + minute
}

pub type DayOfMarch = Int where 1 <= it <= 31

pub fn days_of_march(days: [DayOfMarch]) -> List<Day> { days.map(day => Day(march(day, 0) / 1440)) }

// Open from nine to five on weekdays.
pub fn nine_to_five(days_off: [Day] = [], calls: [Day] = []) -> Calendar {
  workdays = [true, true, true, true, true, false, false]
  Calendar(workdays, Shift { opens: 9 * 60, closes: 17 * 60 }, days_off, calls)
}

// A job that needs nobody, with its best, likeliest and worst number of minutes.
pub fn estimated_job(name: Str, kind: Kind, minutes: [Minutes; 3], after: [Size] = []) -> Job {
  [best, likeliest, worst] = minutes
  Job { name, kind, estimate: Estimate { best, likeliest, worst }, after, team: none }
}

// One that always takes this many hours.
pub fn fixed_job(name: Str, kind: Kind, hours: Int, after: [Size] = []) -> Job {
  estimated_job(name, kind, [Minutes(hours * 60); 3], after)
}

// A build with no people.
pub fn build_from(start: Minute, jobs: [Job], calendar: Calendar = nine_to_five()) -> Build {
  Build { calendar, start, network: Network(jobs, Order.unchanged(jobs.size)), people: [] }
}

// The build that the command would make of this plan.
pub fn settled(text: Str) -> Build { running_order.settle(plan.parse(text)) }
