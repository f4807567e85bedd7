// Finds the people whom a build waited for: those who were away in a minute in which one of their
// critical jobs would otherwise have moved.
import ./calendar { Calendar }
import ./network { Job }
import ./people { Person, Teams }
import ./schedule { Build }
import ./timeline { Day, DayRange, Minute, are_apart, covers, end_of_day, minutes_per_day }

// Whether a job for these people would move in this minute, if nobody were away.
pub spec fn would_move(build: Build, who: [Size], minute: Int) -> Bool {
  day = minute / minutes_per_day
  minute >= 0 and build.calendar.is_working(:crew, minute) and every person in who {
    person < build.people.size
      and (build.people[person].works[day % 7] or build.calendar.is_called(day))
  }
}

// Whether job `at` needs this person, and was ready or under way in a minute of one of their days
// away, in which it would have moved if nobody were away.
pub spec fn lost_a_minute(build: Build, finishes: [Minute], at: Int, person: Int) -> Bool {
  0 <= at < finishes.size
    and finishes.size == build.network.jobs.size
    and 0 <= person < build.people.size
    and build.network.jobs[at].who().has(person)
    and any minute: Minute {
      build.start <= minute < finishes[at]
        and (every earlier in build.network.waits[at] { finishes[earlier] <= minute })
        and covers(build.people[person].away, minute / minutes_per_day)
        and would_move(build, build.network.jobs[at].who(), minute)
    }
}

// Nobody is blamed unless their unfinished job stood still, with the shop open, while they were
// away.
pub proof fn a_wait_cost_working_time(build: Build, finishes: [Minute], at: Int, person: Int) {
  require build.is_staffed(), lost_a_minute(build, finishes, at, person)

  spec job = build.network.jobs[at]
  claim job.who().has(person) and any minute: Minute {
    build.start <= minute < finishes[at]
      and build.people[person].is_away(minute / minutes_per_day)
      and build.calendar.is_working(:crew, minute)
      and not build.calendar_of(job).is_working(job.kind, minute)
  }
}

// Whether any of a job's people is ever away, and if so, when the job would move if nobody were.
type Attendance = never_away | sometimes_away(if_all_were_in: Frozen<Calendar>)

spec fn is_attendance_of(attendance: Attendance, build: Build, job: Job) -> Bool {
  match attendance {
    :never_away => every person in job.who() {
      person < build.people.size and build.people[person].away.is_empty()
    }
    :sometimes_away(if_all_were_in) => every minute: Minute {
      if_all_were_in.is_working(:crew, minute) == would_move(build, job.who(), minute)
    }
  }
}

// What's worked out once for all the builds of a forecast.
pub type Absences {
  pub readonly build: ProofOnly<Build>,
  away: List<List<DayRange>>,     // For each person.
  attendances: List<Attendance>,  // For each job.
}
  claim @away.size == @build.people.size and every person, ranges in @away {
    are_apart(ranges) and every day: Day {
      covers(ranges, day) == covers(@build.people[person].away, day)
    }
  }
  claim @attendances.size == @build.network.jobs.size
    and every at, job in @build.network.jobs { is_attendance_of(@attendances[at], @build, job) }

pub fn Absences.new(build: Build) -> Absences {
  claim result.build == build

  Absences {
    build: proof_only(build),
    away: build.people.map(person => timeline.merged(person.away)),
    attendances: attendances_of(build),
  }
}

fn attendances_of(build: Build) -> List<Attendance> {
  claim result.size == build.network.jobs.size
    and every at, job in build.network.jobs { is_attendance_of(result[at], build, job) }

  var teams = Teams(build.calendar, build.people.map(person => Person { ..person, away: [] }))
  var attendances = List<Attendance>()
  for at, job in build.network.jobs {
    invariant attendances.size == at and every done in 0..at {
      is_attendance_of(attendances[done], build, build.network.jobs[done])
    }

    if job.who().all(person => build.people[person].away.is_empty()) {
      attendances.push(:never_away)
    } else {
      team = teams.team_of(job.who()) catch _ { panic("a job's people share a weekday") }
      attendances.push(:sometimes_away(team.calendar))
    }
  }

  attendances
}

// Says of each person whether one of the critical jobs lost a minute to their absence.
pub fn Absences.waited_for(
  self,
  build: Build,
  finishes: [Minute],
  is_critical: [Bool],
) -> List<Bool> {
  require finishes.size == build.network.jobs.size, is_critical.size == finishes.size
  proved require build == @build

  claim result.size == build.people.size and every person, is_waited_for in result {
    is_waited_for == any at in 0..finishes.size {
      is_critical[at] and lost_a_minute(build, finishes, at, person)
    }
  }

  var found = List.filled(build.people.size, false)
  for at, job in build.network.jobs {
    invariant found.size == build.people.size and every person in 0..found.size {
      found[person] == any done in 0..at {
        is_critical[done] and lost_a_minute(build, finishes, done, person)
      }
    }

    if not is_critical[at] { continue }
    :sometimes_away(if_all_were_in) = @attendances[at] else continue
    ready = build.ready_time(build.network.waits[at], finishes)
    spec before = found
    for done, person in job.who() {
      invariant found.size == before.size and every other in 0..found.size {
        found[other]
          == (before[other]
            or (job.who()[..done].has(other) and lost_a_minute(build, finishes, at, other)))
      }

      if moves_during(if_all_were_in, @away[person], ready, finishes[at]) { found[person] = true }
    }
  }

  found
}

// Whether crew work would move on any of these days, from `from` until just before `to`.
fn moves_during(calendar: Calendar, ranges: [DayRange], from: Minute, to: Minute) -> Bool {
  proved require are_apart(ranges)

  claim result == any minute in from..to {
    covers(ranges, minute / minutes_per_day) and calendar.is_working(:crew, minute)
  }

  first = ranges.partition_point(range => end_of_day(range.last) <= from)
  last = ranges.partition_point(range => range.first * minutes_per_day < to)
  for at in first..last {
    range = ranges[at]
    begins = max(from, range.first * minutes_per_day)
    if calendar.moves_between(begins, min(to, end_of_day(range.last))) { return true }
  }

  false
}
