// Settles the order in which each person does their jobs, by laying out one build with every job at
// its likeliest duration, and with no work calls, so that adding one can't change an order.
import ./network { Job, Network }
import ./order { Order }
import ./plan { Plan }
import ./schedule { Build, PastYear9999 }
import ./timeline { Minute, Minutes, last_minute }
import ./walk { Walk }

// The build whose network has each person's jobs in their running order. Fails with
// network.Circles or with PastYear9999.
pub fn settle(take plan: Plan) -> Build {
  claim if succeeds {
    result.calendar == plan.calendar
      and result.people == plan.people
      and result.start == plan.start
      and network.are_same_jobs(plan.jobs, result.network.jobs)
  }

  claim if succeeds and plan.is_staffed() { result.is_staffed() }

  network.refuse_circles(plan.jobs)

  // If no job needs anybody, there's nothing to settle, and no likeliest build to fit the calendar.
  turns = if plan.jobs.any(job => job.team is not none) {
    likeliest_turns(plan)
  } else {
    Order.unchanged(plan.jobs.size)
  }

  jobs_in_order = Network(plan.jobs, turns)
  Build { calendar: plan.calendar, start: plan.start, network: jobs_in_order, people: plan.people }
}

// The order in which the jobs get their people, when each takes its likeliest duration.
fn likeliest_turns(plan: Plan) -> Order {
  jobs = plan.jobs
  var turns = List<Size>(), walk = Walk(jobs.map(job => job.after)), candidates = walk.first_jobs()
  var ready = List.filled(jobs.size, plan.start), finishes = List.filled(jobs.size, plan.start)
  var free_from = List.filled(plan.people.size, plan.start)
  while not candidates.is_empty() {
    // A job that needs nobody goes first, since it may let another begin in this very minute. One
    // that can't begin by the year 9999 goes last, so it isn't blamed for a job that's ahead of it.
    next = candidates.find_where(at => jobs[at].team is none)
      else candidates.find_min_by(
        at => (finish(plan, jobs[at], 1, ready[at], free_from) else last_minute + 1, at)
      )
      else panic("there's a candidate")

    at = candidates.swap_remove(next)
    job = jobs[at]
    work = max(job.estimate.likeliest, job.least_duration())
    finishes[at] =
      finish(plan, job, work, ready[at], free_from) else fail PastYear9999(job, plan.people)
    turns.push(at)
    for person in job.who() { free_from[person] = finishes[at] }
    walk.mark_done(at, freed => {
      for earlier in jobs[freed].after { ready[freed] = max(ready[freed], finishes[earlier]) }
      candidates.push(freed)
    })
  }

  Order(turns)
}

// When this much of a job would be done, if it's ready at `ready` and it's next for all its people.
// `free_from` has a time for each person. It's none if that's after the year 9999.
fn finish(plan: Plan, job: Job, work: Minutes, ready: Minute, free_from: [Minute]) -> Minute? {
  var begins = ready
  for person in job.who() { begins = max(begins, free_from[person]) }
  job.calendar_in(plan.calendar).without_calls().finish(job.kind, work, begins)
}
