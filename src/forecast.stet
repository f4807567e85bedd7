// Simulates many builds, and keeps when each ended, how often each job was critical, and how often
// a critical job waited for each person.
import ./absence { Absences }
import ./critical
import ./draws { Draw, batch_size }
import ./people { Person }
import ./schedule { Build }
import ./share { Share }
import ./timeline { Minute, Minutes, minutes_per_day }

pub type Runs = Int where it >= 1, "has to be at least 1"

// One simulated build: how long each job took, and when it finished.
pub spec data Run { durations: List<Minutes>, finishes: List<Minute> }

pub spec fn Run.is_critical(self, build: Build, job: Int) -> Bool {
  0 <= job < build.network.jobs.size
    and @durations.size == build.network.jobs.size
    and @finishes.size == build.network.jobs.size
    and critical.holds_up(build, @durations, build.end(@finishes), job, @finishes[job])
}

pub spec fn Run.waited_for(self, build: Build, person: Int) -> Bool {
  any job in 0..build.network.jobs.size {
    @is_critical(build, job) and absence.lost_a_minute(build, @finishes, job, person)
  }
}

// Only proofs keep `build` and `runs`, which say what the real lists stand for.
pub type Forecast {
  pub readonly ends: List<Minute>,
  pub readonly times_critical: List<Size>,
  pub readonly times_waited_for: List<Size>,
  absences: Absences,
  pub readonly build: ProofOnly<Build>,
  pub readonly runs: ProofOnly<List<Run>>,
}
  claim every count in @times_critical { count <= @ends.size }
  claim @ends.size == @runs.size and @times_critical.size == @build.network.jobs.size
  // Each end is that of a build whose jobs all finished as early as they could.
  claim every at, run in @runs {
    @build.is_earliest(run.durations, run.finishes) and @ends[at] == @build.end(run.finishes)
  }
  claim every run in @runs { @build.is_one_at_a_time(run.durations, run.finishes) }
  // A job is counted once for each build that it held up, and for no other.
  claim every job, count in @times_critical {
    count == @runs.count(run => run.is_critical(@build, job))
  }
  // A person is counted once for each build in which a critical job lost a minute to their absence,
  // and for no other.
  claim @absences.build == @build and @times_waited_for.size == @build.people.size
  claim every person, count in @times_waited_for {
    count == @runs.count(run => run.waited_for(@build, person))
  }

// Whether this has `count` builds of `build`, which took the durations that were drawn for them.
pub spec fn Forecast.is_of(self, build: Build, count: Int, seed: Int) -> Bool {
  @build == build
    and @runs.size == count
    and every at, run in @runs { is_drawn(build, seed, at, run.durations) }
}

// Whether each job's duration in build number `run` is its own draw for that build and this seed.
pub spec fn is_drawn(build: Build, seed: Int, run: Int, durations: [Minutes]) -> Bool {
  durations.size == build.network.jobs.size and every at, job in build.network.jobs {
    any draws.for_job(asked, asked_seed, batch, _) returned drawn {
      asked == job
        and asked_seed == seed
        and batch == run / batch_size
        and drawn.get(run % batch_size) is some(draw)
        and durations[at] == draw.duration_of(job)
    }
  }
}

// Whether job `at` waits for the crew if it has to: unless it's drying or a marker, every build has
// a minute of the shop's hours between when it could begin and when it's finished.
pub spec fn Forecast.waits_for_crew(self, at: Int) -> Bool {
  require 0 <= at < @build.network.jobs.size

  job = @build.network.jobs[at]
  job.kind is :drying
    or job.estimate.worst == 0
    or every run in @runs { @build.has_room(at, 1, run.finishes, run.finishes[at]) }
}

// Whether in every build nobody has two jobs going at once, and each job that needs people is
// worked in just the minutes when the shop is open and they're all in.
pub spec fn Forecast.respects(self, people: [Person]) -> Bool {
  (every run in @runs { @build.is_one_at_a_time(run.durations, run.finishes) })
    and every job in @build.network.jobs {
      every minute: Minute {
        if not job.who().is_empty() {
          @build.calendar_of(job).is_working(job.kind, minute)
            == (@build.calendar.is_working(:crew, minute) and every person in job.who() {
              person < people.size
                and people[person].is_available(@build.calendar, minute / minutes_per_day)
            })
        }
      }
    }
}

// Whether no job moves in any minute of a day on which one of its people is away.
pub spec fn Forecast.spares_the_away(self, people: [Person]) -> Bool {
  every job in @build.network.jobs {
    every minute: Minute {
      if @build.calendar_of(job).is_working(job.kind, minute) {
        every person in job.who() {
          person < people.size and not people[person].is_away(minute / minutes_per_day)
        }
      }
    }
  }
}

pub fn simulate_builds(build: Build, runs: Runs, seed: Int) -> Forecast {
  claim if succeeds { result.is_of(build, runs, seed) }

  var forecast = Forecast(build)
  for batch in 0..runs.ceil_div(batch_size) {
    invariant forecast.is_of(build, min(batch * batch_size, runs), seed)

    for run, durations in draw_batch(build, runs, seed, batch) {
      invariant forecast.is_of(build, batch * batch_size + run, seed)

      forecast.add(build, durations, build.lay_out(durations))
    }
  }

  forecast
}

// The durations of each build in one batch, with one for each job.
pub fn draw_batch(build: Build, runs: Runs, seed: Int, batch: Int) -> List<List<Minutes>> {
  require 0 <= batch < runs.ceil_div(batch_size)

  claim if succeeds { result.size == min(runs - batch * batch_size, batch_size) }
  claim if succeeds {
    every run, durations in result { is_drawn(build, seed, batch * batch_size + run, durations) }
  }

  jobs = build.network.jobs
  count = min(runs - batch * batch_size, batch_size)
  var drawn = List<List<Draw>>()
  for at, job in jobs {
    invariant drawn.size == at
    invariant every done in 0..at {
      any draws.for_job(asked, asked_seed, asked_batch, _) returned given {
        asked == jobs[done] and asked_seed == seed and asked_batch == batch and given == drawn[done]
      }
    }

    drawn.push(draws.for_job(job, seed, batch, count))
  }

  List.filled_by(count, run => {
    List.filled_by(jobs.size, at => drawn[at][run].duration_of(jobs[at]))
  })
}

pub fn Forecast.new(build: Build) -> Forecast {
  Forecast {
    ends: [],
    times_critical: List.filled(build.network.jobs.size, Size(0)),
    times_waited_for: List.filled(build.people.size, Size(0)),
    absences: Absences(build),
    build: proof_only(build),
    runs: proof_only([]),
  }
}

// Adds one simulated build, given what `lay_out` made of its durations.
pub fn Forecast.add(edit self, build: Build, durations: [Minutes], finishes: [Minute]) {
  require durations.size == build.network.jobs.size, @times_critical.size == durations.size
  proved require build == @build and build.is_earliest(durations, finishes)

  claim @ends == old @ends + [build.end(finishes)]
  claim @build == build and @runs == old @runs + [Run { durations, finishes }]

  proof schedule.nobody_is_double_booked(build, durations, finishes)
  @runs = proof_only(@runs + [Run { durations, finishes }])
  @ends.push(build.end(finishes))
  are_critical = critical.critical_jobs(build, durations, finishes)
  for at, is_critical in are_critical {
    if is_critical { @times_critical[at] += 1 }
  }

  for person, is_waited_for in @absences.waited_for(build, finishes, are_critical) {
    if is_waited_for { @times_waited_for[person] += 1 }
  }
}

// A build that ends on the stroke of the deadline has made it.
pub fn Forecast.done_by(self, deadline: Minute) -> Share {
  require not @ends.is_empty()

  claim result.total == @ends.size
  claim result.total - result.count == @ends.count(end => end > deadline)

  Share { count: @ends.count(end => end <= deadline), total: @ends.size }
}

pub fn Forecast.critical_share(self, job: Size) -> Share {
  claim result.total == @runs.size
  claim result.count == @runs.count(run => run.is_critical(@build, job))

  Share { count: @times_critical[job], total: @ends.size }
}

pub fn Forecast.waiting_share(self, person: Size) -> Share {
  claim result.total == @runs.size
  claim result.count == @runs.count(run => run.waited_for(@build, person))

  Share { count: @times_waited_for[person], total: @ends.size }
}

// The earliest time by which this percentage of the builds had ended.
pub fn Forecast.percentile(self, percent: Int) -> Minute {
  require 1 <= percent <= 100, not @ends.is_empty()

  claim 100 * @ends.count(end => end <= result) >= percent * @ends.size
  claim 100 * @ends.count(end => end < result) < percent * @ends.size

  @ends.sorted()[(@ends.size * percent).ceil_div(100) - 1]
}
