// Finds the jobs that hold up a build: those on a chain of work that would, by itself, finish as
// late as the whole build does.
//
// Looking for jobs with no slack wouldn't do. Paint that's dry on Saturday has slack until the crew
// is back on Monday, so the path would break off at that weekend.
import ./schedule { Build }
import ./timeline { Minute, Minutes }

part proofs/critical

// Whether finishing job `at` at `finish` keeps some chain of work from being done before `end`.
// Either it's that late already, or it leaves a job that waits for it to start too late.
pub spec fn holds_up(
  build: Build,
  durations: [Minutes],
  end: Minute,
  at: Int,
  finish: Int,
) -> Bool {
  require durations.size == build.network.jobs.size, 0 <= at < durations.size
  decreases (durations.size - at, 0)

  finish >= end or any next in at + 1..durations.size {
    build.network.waits[next].has(at) and starts_too_late(build, durations, end, next, finish)
  }
}

// Whether job `at` holds up the build wherever its work is put, if it can't begin before `ready`.
pub spec fn starts_too_late(
  build: Build,
  durations: [Minutes],
  end: Minute,
  at: Int,
  ready: Int,
) -> Bool {
  require durations.size == build.network.jobs.size, 0 <= at < durations.size
  decreases (durations.size - at, 1)

  job = build.network.jobs[at]
  every finish in 0..end {
    if build.calendar_of(job).fits(job.kind, durations[at], ready, finish) {
      holds_up(build, durations, end, at, finish)
    }
  }
}

// Says of each job whether it's critical, given when `lay_out` had it finish.
pub fn critical_jobs(build: Build, durations: [Minutes], finishes: [Minute]) -> List<Bool> {
  require durations.size == build.network.jobs.size, finishes.size == durations.size

  claim result.size == finishes.size
  claim every at in 0..finishes.size {
    result[at] == holds_up(build, durations, build.end(finishes), at, finishes[at])
  }

  // No job that ties for last is left out.
  claim every at in 0..finishes.size {
    if finishes.all(finish => finish <= finishes[at]) { result[at] }
  }

  limits = holding_times(build, durations, build.end(finishes))
  List.filled_by(finishes.size, at => finishes[at] >= limits[at])
}

// Whether no job that's critical with `durations` takes less time with `changed`.
pub spec fn spares_critical_jobs(
  build: Build,
  durations: [Minutes],
  finishes: [Minute],
  changed: [Minutes],
) -> Bool {
  require durations.size == build.network.jobs.size,
    finishes.size == durations.size,
    changed.size == durations.size

  every at, finish in finishes {
    if holds_up(build, durations, build.end(finishes), at, finish) { changed[at] >= durations[at] }
  }
}

// The manager is never steered away from a job that matters: however much the jobs that aren't
// critical are shortened, all at once, the set is finished no sooner.
pub proof fn only_critical_jobs_gain_time(
  build: Build,
  durations: [Minutes],
  finishes: [Minute],
  changed: [Minutes],
  other: [Minute],
) {
  require build.is_earliest(durations, finishes), build.is_workable(changed, other)
  require spares_critical_jobs(build, durations, finishes, changed)
  claim build.end(finishes) <= build.end(other)

  if finishes.find(build.end(finishes)) is some(last) {
    critical_job_is_no_sooner(build, durations, finishes, changed, other, last)
  }
}

// For each job, the earliest finish with which it holds up a build that ends at `end`.
fn holding_times(build: Build, durations: [Minutes], end: Minute) -> List<Minute> {
  require durations.size == build.network.jobs.size

  claim result.size == durations.size
  claim every at in 0..result.size {
    every finish: Minute {
      holds_up(build, durations, end, at, finish) == (finish >= result[at])
    }
  }

  jobs = build.network.jobs
  var limits = List.filled(jobs.size, end)
  for at, job in reverse jobs {
    invariant every other in 0..jobs.size {
      every finish: Minute {
        (finish >= limits[other])
          == (finish >= end or any next in at..jobs.size {
            build.network.waits[next].has(other)
              and starts_too_late(build, durations, end, next, finish)
          })
      }
    }

    cutoff = build.calendar_of(job).cutoff(job.kind, durations[at], limits[at])

    // From its cutoff on, this job can't finish before its own limit.
    prove every ready: Minute {
      starts_too_late(build, durations, end, at, ready) == (ready >= cutoff)
    } by {
      // Before that, a minute short of the limit is a finish that holds nothing up.
      prove if ready < cutoff { not holds_up(build, durations, end, at, limits[at] - 1) }
    }

    spec before = limits
    for done, earlier in build.network.waits[at] {
      invariant every other in 0..jobs.size {
        limits[other]
          == if any i in 0..done { build.network.waits[at][i] == other } {
            min(before[other], cutoff)
          } else {
            before[other]
          }
      }

      limits[earlier] = min(limits[earlier], cutoff)
    }
  }

  limits
}
