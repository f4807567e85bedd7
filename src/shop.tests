// What the tests share: a short way to write times, small shops to generate, and a slow model.
import ./calendar { Calendar, Kind, Shift, Workdays }
import ./network { Estimate, Job }
import ./timeline { Day, Minute }

// A time in March 2027, which begins on a Monday.
pub fn march(day: Int, hour: Int, minute: Int = 0) -> Minute {
  first = timeline.parse_day("2027-03-01") else panic("that's a date")
  (first + day - 1) * 1440 + hour * 60 + minute
}

pub fn days_of_march(days: [DayOfMarch]) -> List<Day> { days.map(day => Day(march(day, 0) / 1440)) }

// Open from nine to five on weekdays.
pub fn nine_to_five(days_off: [Day] = [], calls: [Day] = []) -> Calendar {
  workdays = [true, true, true, true, true, false, false]
  Calendar(workdays, Shift { opens: 9 * 60, closes: 17 * 60 }, days_off, calls)
}

pub type Hour = Int where 0 <= it <= 24
pub type DayOfMarch = Int where 1 <= it <= 31

// A shop whose shift is whole hours, so that the model can go an hour at a time.
pub data Shop {
  workdays: Workdays,
  opens: Hour,
  closes: Hour,
  days_off: List<DayOfMarch>,
  calls: List<DayOfMarch>,
} where opens < closes

pub fn Shop.calendar(self) -> Calendar {
  shift = Shift { opens: @opens * 60, closes: @closes * 60 }
  Calendar(@workdays, shift, days_of_march(@days_off), days_of_march(@calls))
}

// Watches the clock until the work is done. Times are in minutes since March began.
pub fn Shop.slow_finish(self, kind: Kind, minutes: Int, ready: Int) -> Int {
  var now = ready, left = minutes
  while left > 0 {
    (day, hour) = (now / 1440, now / 60 % 24)
    rest_of_hour = 60 - now % 60
    is_usual = @workdays[day % 7] and not @days_off.any(day_off => day_off == day + 1)
    is_open = is_usual or @calls.any(call => call == day + 1)
    if kind is :drying or (is_open and @opens <= hour < @closes) {
      if left <= rest_of_hour { return now + left }
      left -= rest_of_hour
    }

    now += rest_of_hour
  }

  now
}

// A job that always takes this many hours.
pub fn fixed_job(name: Str, kind: Kind, hours: Int, waits_for: [Size] = []) -> Job {
  estimate = Estimate { best: hours * 60, likeliest: hours * 60, worst: hours * 60 }
  Job { name, kind, estimate, waits_for }
}

// Few lengths are possible, so that chains often tie.
pub type Length = Int where 0 <= it <= 5
pub data Sketch { kind: Kind, length: Length, waits_for: [Bool; 6] }
pub type Sketches = List<Sketch> where 1 <= it.size <= 7

pub fn sketched_jobs(sketches: Sketches) -> List<Job> {
  List.filled_by(sketches.size, at => {
    sketch = sketches[at]
    earlier = List.filled_by(at, other => Size(other)).filter(other => sketch.waits_for[other])
    fixed_job("{at}", sketch.kind, [0, 1, 2, 8, 16, 40][sketch.length], earlier)
  })
}

// Every run of jobs in which each waits for the one before it.
pub fn all_chains(jobs: [Job]) -> List<List<Int>> {
  var chains: List<List<Int>> = List.filled_by(jobs.size, at => [at]), next = 0
  while next < chains.size {
    for at, job in jobs {
      if job.waits_for.any(earlier => chains[next].last() == earlier) {
        chains.push(chains[next] + [at])
      }
    }

    next += 1
  }

  chains
}

// When a chain would finish if it were the only work, in minutes since March began.
pub fn Shop.chain_finish(self, jobs: [Job], chain: [Int], start_hour: Int) -> Int {
  var now = start_hour * 60
  for at in chain {
    now = @slow_finish(jobs[at].kind, jobs[at].estimate.best, now)
  }

  now
}
