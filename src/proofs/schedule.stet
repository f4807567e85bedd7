// Why waiting for just the last job of each person keeps all of that person's jobs apart.
part of schedule

pub proof fn nobody_is_double_booked(build: Build, durations: [Minutes], finishes: [Minute]) {
  require build.is_workable(durations, finishes)
  claim build.is_one_at_a_time(durations, finishes)

  jobs = build.network.jobs
  prove every at, job in jobs {
    every earlier in 0..at {
      every person in job.who() {
        if jobs[earlier].who().has(person) {
          build.calendar_of(job).fits(job.kind, durations[at], finishes[earlier], finishes[at])
        }
      }
    }
  } by {
    follows_earlier_job(build, durations, finishes, person, earlier, at)
  }
}

proof fn follows_earlier_job(
  build: Build,
  durations: [Minutes],
  finishes: [Minute],
  person: Size,
  earlier: Int,
  at: Int,
) {
  require build.is_workable(durations, finishes), 0 <= earlier < at < finishes.size

  spec jobs = build.network.jobs

  require jobs[earlier].who().has(person), jobs[at].who().has(person)

  claim build.calendar_of(jobs[at])
    .fits(jobs[at].kind, durations[at], finishes[earlier], finishes[at])

  decreases at

  if jobs[..at].find_last_where(job => job.who().has(person)) is some(last) {
    prove build.network.waits[at].has(last)
    if earlier < last {
      follows_earlier_job(build, durations, finishes, person, earlier, last)
    }
  }
}
