// The jobs and what each waits for, put in an order in which they could be done.
import graph { Graph }
import ./calendar { Calendar, Kind }
import ./order { Order }
import ./people { Person, Team, is_team_calendar }
import ./timeline { Minutes }
import ./walk { Walk }

part proofs/network

pub data Estimate { best: Minutes, likeliest: Minutes, worst: Minutes }
  where best <= likeliest <= worst

pub data Job {
  name: Text,
  kind: Kind,
  estimate: Estimate,
  after: List<Size>,  // Only what its `after` lines name, as positions in the list that it's in.
  team: Team?,        // It's none if the job needs nobody.
}

// The people that it needs, if any.
pub fn Job.who(self) -> [Size] {
  claim if @team is some(team) { result == team.who } else { result.is_empty() }

  if @team is some(team) { team.who } else { [] }
}

// Whether it's crew work with its people's own calendar, if it needs people.
pub spec fn Job.is_staffed(self, shop: Calendar, people: [Person]) -> Bool {
  match @team {
    some(team) => @kind is :crew and is_team_calendar(team.calendar, shop, people, team.who)
    none => true
  }
}

// The calendar by which it moves: that of its people, or else the shop's.
pub fn Job.calendar_in(self, shop: Calendar) -> read Calendar {
  if @team is some(team) { team.calendar.value } else { shop }
}

// However fast the crew works, they have to come in to do it. A job whose worst is nothing is only
// a marker, such as "Floor ready".
pub fn Job.least_duration(self) -> Minutes {
  claim result <= 1
  claim (result == 0) == (@kind is :drying or @estimate.worst == 0)

  if @kind is :crew and @estimate.worst > 0 { 1 } else { 0 }
}

// Each job comes after all that it waits for, so there's no circle. Each person does their jobs in
// the order of this list, so `waits` has all that each job waits for: what its `after` names, and
// the job before it for each of its people.
pub type Network {
  pub readonly jobs: List<Job>,
  pub readonly waits: List<List<Size>>,
  listed_at: List<Size>,  // For each job, how many are above it in the plan.
}
  where waits.size == jobs.size and every at, job in jobs {
    (every earlier in job.after { earlier < at }) and every earlier in waits[at] { earlier < at }
  }
  claim every at, _ in @jobs { are_waits_of(@jobs, at, @waits[at]) }

pub spec fn are_waits_of(jobs: [Job], at: Int, waits: [Size]) -> Bool {
  require 0 <= at < jobs.size

  every other: Size {
    waits.has(other)
      == (jobs[at].after.has(other)
        or any person in jobs[at].who() { is_last_job_before(jobs, at, person, other) })
  }
}

// Whether `other` is this person's last job before position `at`.
pub spec fn is_last_job_before(jobs: [Job], at: Int, person: Size, other: Int) -> Bool {
  0 <= other < at <= jobs.size
    and jobs[other].who().has(person)
    and every between in other + 1..at { not jobs[between].who().has(person) }
}

// Whether `placed` in `jobs` is the same job as `job` in `listed`, and waits for the same ones.
pub spec fn is_same_job(listed: [Job], job: Job, jobs: [Job], placed: Job) -> Bool {
  placed.name == job.name
    and placed.kind == job.kind
    and placed.estimate == job.estimate
    and placed.team == job.team
    and placed.after.size == job.after.size
    and every i, other in job.after {
      other < listed.size
        and placed.after[i] < jobs.size
        and jobs[placed.after[i]].name == listed[other].name
    }
}

// Whether no job is lost, added or changed, and nor is what its `after` names.
pub spec fn are_same_jobs(listed: [Job], jobs: [Job]) -> Bool {
  jobs.size == listed.size
    and (every job in listed {
      any placed in jobs { is_same_job(listed, job, jobs, placed) }
    })
    and every placed in jobs {
      any job in listed { is_same_job(listed, job, jobs, placed) }
    }
}

// Each person takes their jobs in the order of `turns`. That mustn't go against `after`, and
// `refuse_circles` has to have passed.
pub fn Network.new(listed: [Job], turns: Order) -> Network {
  require turns.jobs.size == listed.size
  require every job in listed {
    every other in job.after { other < listed.size }
  }

  claim are_same_jobs(listed, result.jobs)

  listed_waits = waits_of(listed, turns)
  sorted = sort_by_waits(listed_waits)
  jobs = List.filled_by(listed.size, place => {
    job = listed[sorted.jobs[place]]
    Job { ..job, after: sorted.places_of(job.after) }
  })

  waits = sorted.jobs.map(at => sorted.places_of(listed_waits[at]))
  prove every place, at in sorted.jobs { is_same_job(listed, listed[at], jobs, jobs[place]) }
  proof sorting_keeps_the_waits(listed, turns, listed_waits, sorted, jobs, waits)
  Network { jobs, waits, listed_at: sorted.jobs }
}

// Follows the plan's list, and puts before each job all that it waits for. Any such order gives the
// same figures, but this one decides which job is named if several run past the year 9999.
fn sort_by_waits(waits: [List<Size>]) -> Order {
  claim is_sorted_by(waits, result)

  graph = Graph.of(waits, (edit edges, earlier) => edges.add_all(earlier))
  found = graph.reverse_toposort() catch _ { panic("the jobs don't wait in a circle") }
  sorted = Order(found.map(at => Size(at)))
  for at, earlier in waits {
    if earlier.any(other => sorted.places[other] >= sorted.places[at]) {
      panic("each job is sorted after those that it waits for")
    }
  }

  sorted
}

// The same jobs in the same order, except that these ones need nobody.
pub fn Network.without_teams(self, is_freed: [Bool]) -> Network {
  require is_freed.size == @jobs.size

  claim result.jobs.size == @jobs.size and every at, job in @jobs {
    result.jobs[at] == if is_freed[at] { Job { ..job, team: none } } else { job }
  }

  jobs = List.filled_by(@jobs.size, at => {
    if is_freed[at] { Job { ..@jobs[at], team: none } } else { @jobs[at] }
  })

  Network { jobs, waits: waits_of(jobs, Order.unchanged(jobs.size)), listed_at: @listed_at }
}

// For each job, what its `after` names, and then the job before it in `turns` for each of its
// people.
fn waits_of(jobs: [Job], turns: Order) -> List<List<Size>> {
  require turns.jobs.size == jobs.size

  claim are_waits_in_turn(jobs, turns, result)

  var waits = List.filled(jobs.size, List<Size>()), last_job = Map<Size, Size>()
  for turn, at in turns.jobs {
    invariant waits.size == jobs.size and every done in 0..jobs.size {
      if turns.places[done] < turn { has_waits_in_turn(jobs, turns, done, waits[done]) }
    }

    invariant every person, other in last_job {
      is_last_turn_before(jobs, turns, turn, person, other)
    }

    invariant every done, job in jobs {
      if turns.places[done] < turn {
        every person in job.who() { last_job.has(person) }
      }
    }

    job = jobs[at]
    ahead = job.who().filter_map(person => last_job.get(person))
    prove every person in job.who() {
      every other: Size {
        is_last_turn_before(jobs, turns, turn, person, other) == (last_job.get(person) == other)
      }
    }

    prove every other in ahead {
      any person in job.who() { last_job.get(person) == other }
    }

    prove every person in job.who() {
      if last_job.get(person) is some(other) { ahead.has(other) }
    }

    prove has_waits_in_turn(jobs, turns, at, job.after + ahead)
    waits[at] = job.after + ahead

    spec before = last_job
    for done, person in job.who() {
      invariant every other: Size {
        last_job.get(other)
          == if job.who()[..done].has(other) { some(at) } else { before.get(other) }
      }

      last_job[person] = at
    }
  }

  waits
}

// Orders the jobs at these positions: next comes the first listed that waits for none of those that
// are left, even through other jobs.
pub fn Network.as_listed(self, chosen: [Int]) -> List<Int> {
  if chosen.size <= 1 { return chosen }
  var is_chosen = List.filled(@jobs.size, false)
  for at in chosen { is_chosen[at] = true }

  // The other jobs go as soon as they can, so they only pass on their waits.
  ranks = List.filled_by(@jobs.size, at => Rank {
    is_chosen: is_chosen[at],
    listed_at: @listed_at[at],
    at,
  })

  var walk = Walk(@waits), shown = List<Int>()
  var free = Heap.of(walk.first_jobs().map(at => ranks[at]), is_before)
  while free.pop(is_before) is some(next) {
    if next.is_chosen { shown.push(next.at) }
    walk.mark_done(next.at, at => free.push(ranks[at], is_before))
  }

  shown
}

data Rank { is_chosen: Bool, listed_at: Size, at: Size }

fn is_before(one: Rank, other: Rank) -> Bool {
  (one.is_chosen, one.listed_at) < (other.is_chosen, other.listed_at)
}

// In each circle a job waits for the next one, and the last waits for the first.
pub data Circles { names: List<List<Text>> }

// Fails with enough Circles to name every job that's on a circle of `after` lines.
pub fn refuse_circles(listed: [Job]) {
  found = circles(Graph.of(listed, (edit edges, job) => edges.add_all(job.after)))
  if not found.is_empty() {
    fail Circles { names: found.map(circle => circle.map(at => listed[at].name)) }
  }
}

// The shortest circle through each job that's on one, unless an earlier circle has that job.
fn circles(links: Graph) -> List<List<Int>> {
  var found = List<List<Int>>(), named = Set<Int>()
  for job, knot in links.cycles() {
    if knot is none or named.has(job) { continue }
    var circle = links.shortest_path(job, other => other == job) else panic("it's on a circle")
    circle.truncate(circle.size - 1)  // The path has the job at both ends.
    named.extend(circle)
    found.push(circle)
  }

  found
}
