// Settles the order in which each person does their jobs, by laying out one build with every job at
// its likeliest duration, and with no work calls, so that adding one can't change an order.
import ./network { Job, Network }
import ./plan { Plan }
import ./schedule { Build, PastYear9999 }
import ./timeline { Minute, Minutes, last_minute }
import ./walk { Walk }

// The build whose network has each person's jobs in their running order. Fails with
// network.Circles or with PastYear9999.
pub fn settle(plan: Plan) -> Build {
  claim if succeeds {
    result.calendar == plan.calendar
      and result.people == plan.people
      and result.start == plan.start
      and network.are_same_jobs(plan.jobs, result.network.jobs)
  }

  claim if succeeds and plan.is_staffed() { result.is_staffed() }

  // This names any circles.
  listed = plan.jobs
  var build = Build {
    calendar: plan.calendar,
    start: plan.start,
    network: Network(listed),
    people: plan.people,
  }

  if listed.any(job => job.team is not none) {
    ahead = jobs_ahead(build, listed)
    build.network = Network(listed, ahead) catch network.Circles(_) {
      panic("each job was laid out after all that are ahead of it")
    }
  }

  build
}

// A person's latest job, and when it lets them go.
data Turn { job: Size, finish: Minute }

// For each listed job, the job before it for each of its people.
fn jobs_ahead(build: Build, listed: [Job]) -> List<List<Size>> {
  var ahead = List.filled(listed.size, List<Size>()), turns = Map<Size, Turn>()
  var finishes = List.filled(listed.size, build.start)
  var ready = List.filled(listed.size, build.start)
  var walk = Walk(listed.map(job => job.after)), candidates = walk.first_jobs()
  while not candidates.is_empty() {
    // A job that needs nobody goes first, since it may let another begin in this very minute. One
    // that can't begin by the year 9999 goes last, so it isn't blamed for a job that's ahead of it.
    next = candidates.find_where(at => listed[at].team is none)
      else candidates.find_min_by(
        at => (finish(build, listed[at], 1, ready[at], turns) else last_minute + 1, at)
      )
      else panic("there's a candidate")

    at = candidates.swap_remove(next)
    job = listed[at]
    done = finish(build, job, max(job.estimate.likeliest, job.least_duration()), ready[at], turns)
      else fail PastYear9999(job, build.people)
    for person in job.who() {
      if turns.get(person) is some(turn) { ahead[at].push(turn.job) }
      turns[person] = Turn { job: at, finish: done }
    }

    finishes[at] = done
    walk.mark_done(at, freed => {
      ready[freed] = build.ready_time(listed[freed].after, finishes)
      candidates.push(freed)
    })
  }

  ahead
}

// When this much of a job would be done, if it's ready at `ready` and it's next for all its people.
// It's none if that's after the year 9999.
fn finish(build: Build, job: Job, work: Minutes, ready: Minute, turns: Map<Size, Turn>) -> Minute? {
  var free = ready
  for person in job.who() {
    if turns.get(person) is some(turn) { free = max(free, turn.finish) }
  }

  build.calendar_of(job).without_calls().finish(job.kind, work, free)
}
