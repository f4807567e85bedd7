// Why no cut makes a build later: the jobs could still finish just when they did as planned.
part of comparison

proof fn planned_finishes_still_work(
  build: Build,
  lighter: Build,
  cuts: [Cut],
  durations: [Minutes],
  shorter: [Minutes],
  finishes: [Minute],
) {
  require is_cut_build(build, cuts, lighter), is_cut(build.network.jobs, durations, cuts, shorter)
  require build.is_workable(durations, finishes)
  claim lighter.is_workable(shorter, finishes)

  // Jobs that now follow each other were kept apart already, with dropped ones between them.
  schedule.nobody_is_double_booked(build, durations, finishes)
  prove every at in 0..finishes.size {
    lighter.has_room(at, shorter[at], finishes, finishes[at])
  } by {
    job = build.network.jobs[at]
    prove shorter[at] <= durations[at]
    prove if cuts[at].drops(job) { shorter[at] == 0 }
    prove every earlier in lighter.network.waits[at] {
      build.calendar_of(job).fits(job.kind, durations[at], finishes[earlier], finishes[at])
    } by {
      prove job.after.has(earlier)
        or any person in job.who() { build.network.jobs[earlier].who().has(person) }
      prove if job.after.has(earlier) { build.network.waits[at].has(earlier) }
    }
  }
}
