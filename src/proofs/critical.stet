// Why the critical jobs are the ones that matter: the end can't come sooner while they're left
// alone.
part of critical

// Finishing later never frees the build.
proof fn later_still_holds_up(
  build: Build,
  durations: [Minutes],
  end: Minute,
  at: Int,
  finish: Int,
  later: Int,
) {
  require durations.size == build.network.jobs.size, 0 <= at < durations.size
  require holds_up(build, durations, end, at, finish), finish <= later
  claim holds_up(build, durations, end, at, later)
}

// A minute sooner, a job would have no room after the start, or after something that it waits for.
proof fn no_room_sooner(build: Build, durations: [Minutes], finishes: [Minute], at: Int) {
  require build.is_earliest(durations, finishes), 0 <= at < finishes.size, finishes[at] > 0
  claim not build.has_room(at, durations[at], finishes, finishes[at] - 1)

  if build.has_room(at, durations[at], finishes, finishes[at] - 1) {
    sooner = finishes.with_item_at(at, finishes[at] - 1)
    prove build.is_workable(durations, sooner)
  }
}

// A critical job is held back by the start or by another critical job, and so on back to the start.
proof fn critical_job_is_no_sooner(
  build: Build,
  durations: [Minutes],
  finishes: [Minute],
  changed: [Minutes],
  other: [Minute],
  at: Int,
) {
  require build.is_earliest(durations, finishes), build.is_workable(changed, other)
  require spares_critical_jobs(build, durations, finishes, changed)
  require 0 <= at < finishes.size, holds_up(build, durations, build.end(finishes), at, finishes[at])
  claim finishes[at] <= other[at]
  decreases at

  if finishes[at] > 0 {
    no_room_sooner(build, durations, finishes, at)
    job = build.network.jobs[at]
    end = build.end(finishes)
    if build.network.waits[at].first_where(earlier => {
      not build.calendar_of(job).fits(job.kind, durations[at], finishes[earlier], finishes[at] - 1)
    }) is some(earlier) {
      prove every finish in finishes[at]..end { holds_up(build, durations, end, at, finish) } by {
        // It holds up the build at its earliest finish, and so at any later one.
        later_still_holds_up(build, durations, end, at, finishes[at], finish)
      }

      // So the job that held this one back is critical too.
      prove starts_too_late(build, durations, end, at, finishes[earlier])
      critical_job_is_no_sooner(build, durations, finishes, changed, other, earlier)
    }
  }
}
