// The jobs and what each waits for, put in an order in which they could be done.
import graph { Graph }
import ./calendar { Calendar, Kind }
import ./people { Person, Team, is_team_calendar }
import ./timeline { Minutes }
import ./walk { Walk }

pub data Estimate { best: Minutes, likeliest: Minutes, worst: Minutes }
  where best <= likeliest <= worst

pub data Job {
  name: Text,
  kind: Kind,
  estimate: Estimate,
  after: List<Size>,  // Only what its `after` lines name, as positions in the list that it's in.
  team: Team?,        // It's none if the job needs nobody.
}

// The people that it needs, if any.
pub fn Job.who(self) -> [Size] {
  if @team is some(team) { team.who } else { [] }
}

// Whether it's crew work with its people's own calendar, if it needs people.
pub spec fn Job.is_staffed(self, shop: Calendar, people: [Person]) -> Bool {
  match @team {
    some(team) => @kind is :crew and is_team_calendar(team.calendar, shop, people, team.who)
    none => true
  }
}

// However fast the crew works, they have to come in to do it. A job whose worst is nothing is only
// a marker, such as "Floor ready".
pub fn Job.least_duration(self) -> Minutes {
  claim result <= 1
  claim (result == 0) == (@kind is :drying or @estimate.worst == 0)

  if @kind is :crew and @estimate.worst > 0 { 1 } else { 0 }
}

// Each job comes after all that it waits for, so there's no circle. Each person does their jobs in
// the order of this list, so `waits` has all that each job waits for: what its `after` names, and
// the job before it for each of its people.
pub type Network {
  pub readonly jobs: List<Job>,
  pub readonly waits: List<List<Size>>,
  listed_at: List<Size>,  // For each job, how many are above it in the plan.
}
  where waits.size == jobs.size and every at, job in jobs {
    (every earlier in job.after { earlier < at }) and every earlier in waits[at] { earlier < at }
  }
  claim every at, _ in @jobs { are_waits_of(@jobs, at, @waits[at]) }

pub spec fn are_waits_of(jobs: [Job], at: Int, waits: [Size]) -> Bool {
  require 0 <= at < jobs.size

  every other: Size {
    waits.has(other)
      == (jobs[at].after.has(other)
        or any person in jobs[at].who() { is_last_job_before(jobs, at, person, other) })
  }
}

// Whether `other` is this person's last job before position `at`.
pub spec fn is_last_job_before(jobs: [Job], at: Int, person: Size, other: Int) -> Bool {
  0 <= other < at <= jobs.size
    and jobs[other].who().has(person)
    and every between in other + 1..at { not jobs[between].who().has(person) }
}

// In each circle a job waits for the next one, and the last waits for the first.
pub data Circles { names: List<List<Text>> }

// Whether `placed` in `jobs` is the same job as `job` in `listed`, and waits for the same ones.
pub spec fn is_same_job(listed: [Job], job: Job, jobs: [Job], placed: Job) -> Bool {
  placed.name == job.name
    and placed.kind == job.kind
    and placed.estimate == job.estimate
    and placed.team == job.team
    and placed.after.size == job.after.size
    and every i, other in job.after {
      other < listed.size
        and placed.after[i] < jobs.size
        and jobs[placed.after[i]].name == listed[other].name
    }
}

// Whether no job is lost, added or changed, and nor is what its `after` names.
pub spec fn are_same_jobs(listed: [Job], jobs: [Job]) -> Bool {
  jobs.size == listed.size
    and (every job in listed {
      any placed in jobs { is_same_job(listed, job, jobs, placed) }
    })
    and every placed in jobs {
      any job in listed { is_same_job(listed, job, jobs, placed) }
    }
}

// Fails with enough circles to name every job that's on one. If `ahead` has a list for a job, that
// job is also put after those jobs.
pub fn Network.new(listed: [Job], ahead: [List<Size>] = []) -> Network {
  require every job in listed {
    every other in job.after { other < listed.size }
  }

  claim if succeeds { are_same_jobs(listed, result.jobs) }

  waits = Graph.filled_by(listed.size, (edit edges, at) => {
    for other in listed[at].after { edges.add(other) }
    for other in ahead.get(at) else [] { edges.add(other) }
  })

  order = waits.reverse_toposort() catch _ {
    fail Circles { names: circles(waits).map(circle => circle.map(at => listed[at].name)) }
  }

  var new_position = List.filled(listed.size, Size(0))
  for position, at in order {
    invariant every done in 0..position {
      new_position[order[done]] < order.size and order[new_position[order[done]]] == order[done]
    }

    new_position[at] = position
  }

  prove every at in 0..listed.size {
    new_position[at] < order.size and Int(order[new_position[at]]) == at
  }

  jobs =
    order.map(at => Job { ..listed[at], after: listed[at].after.map(other => new_position[other]) })

  prove every position, at in order { is_same_job(listed, listed[at], jobs, jobs[position]) }
  Network.of_sorted(jobs, order.map(at => Size(at)))
}

// The same jobs in the same order, except that these ones need nobody.
pub fn Network.without_teams(self, is_freed: [Bool]) -> Network {
  require is_freed.size == @jobs.size

  claim result.jobs.size == @jobs.size and every at, job in @jobs {
    result.jobs[at] == if is_freed[at] { Job { ..job, team: none } } else { job }
  }

  jobs = List.filled_by(@jobs.size, at => {
    if is_freed[at] { Job { ..@jobs[at], team: none } } else { @jobs[at] }
  })

  Network.of_sorted(jobs, @listed_at)
}

// Keeps the jobs in the order that they have.
fn Network.of_sorted(take jobs: List<Job>, take listed_at: List<Size>) -> Network {
  require every at, job in jobs {
    every earlier in job.after { earlier < at }
  }

  claim result.jobs == jobs

  var waits = List<List<Size>>(), last_job = Map<Size, Size>()
  for at, job in jobs {
    invariant waits.size == at and every done in 0..at { are_waits_of(jobs, done, waits[done]) }
    invariant every person, other in last_job { is_last_job_before(jobs, at, person, other) }
    invariant every done in 0..at {
      every person in jobs[done].who() { last_job.has(person) }
    }

    ahead = job.who().filter_map(person => last_job.get(person))
    prove every person in job.who() {
      every other: Size {
        is_last_job_before(jobs, at, person, other) == (last_job.get(person) == other)
      }
    }

    prove every other in ahead {
      any person in job.who() { last_job.get(person) == other }
    }

    prove every person in job.who() {
      if last_job.get(person) is some(other) { ahead.has(other) }
    }

    prove are_waits_of(jobs, at, job.after + ahead)
    waits.push(job.after + ahead)

    spec before = last_job
    for done, person in job.who() {
      invariant every other: Size {
        last_job.get(other)
          == if job.who()[..done].has(other) { some(at) } else { before.get(other) }
      }

      last_job[person] = at
    }
  }

  Network { jobs, waits, listed_at }
}

// Orders the jobs at these positions: next comes the first listed that waits for none of those that
// are left, even through other jobs.
pub fn Network.as_listed(self, chosen: [Int]) -> List<Int> {
  if chosen.size <= 1 { return chosen }
  var is_chosen = List.filled(@jobs.size, false)
  for at in chosen { is_chosen[at] = true }

  // The other jobs go as soon as they can, so they only pass on their waits.
  ranks = List.filled_by(@jobs.size, at => Rank {
    is_chosen: is_chosen[at],
    listed_at: @listed_at[at],
    at,
  })

  var walk = Walk(@waits), order = List<Int>()
  var free = Heap.of(walk.first_jobs().map(at => ranks[at]), is_before)
  while free.pop(is_before) is some(next) {
    if next.is_chosen { order.push(next.at) }
    walk.mark_done(next.at, at => free.push(ranks[at], is_before))
  }

  order
}

data Rank { is_chosen: Bool, listed_at: Size, at: Size }

fn is_before(one: Rank, other: Rank) -> Bool {
  (one.is_chosen, one.listed_at) < (other.is_chosen, other.listed_at)
}

// The shortest circle through each job that's on one, unless an earlier circle has that job.
fn circles(waits: Graph) -> List<List<Int>> {
  var found = List<List<Int>>(), named = Set<Int>()
  for job, knot in waits.cycles() {
    if knot is none or named.has(job) { continue }
    var circle = waits.shortest_path(job, other => other == job) else panic("it's on a circle")
    circle.truncate(circle.size - 1)  // The path has the job at both ends.
    named.extend(circle)
    found.push(circle)
  }

  found
}
