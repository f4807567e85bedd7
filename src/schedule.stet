// Lays one simulated build onto the calendar. Each list has an item for each job of the network.
import ./calendar { Calendar }
import ./network { Job, Network }
import ./people { Person }
import ./timeline { Minute, Minutes }

part proofs/schedule

// The shop, its people, the jobs and the time at which the first of them can begin.
pub data Build { calendar: Calendar, start: Minute, network: Network, people: List<Person> }

// Names a job that ran past that year although all that it waits for didn't, and its people.
pub data PastYear9999 { job: Text, people: List<Text> }

pub fn PastYear9999.new(job: Job, people: [Person]) -> PastYear9999 {
  PastYear9999 { job: job.name, people: job.who().map(person => people[person].name) }
}

pub fn Build.calendar_of(self, job: Job) -> read Calendar { job.calendar_in(@calendar) }

pub spec fn Build.is_staffed(self) -> Bool {
  every job in @network.jobs { job.is_staffed(@calendar, @people) }
}

// Whether the jobs could finish at these times: each has room for all of its work after the start,
// and after each job that it waits for.
pub spec fn Build.is_workable(self, durations: [Minutes], finishes: [Minute]) -> Bool {
  durations.size == @network.jobs.size
    and finishes.size == durations.size
    and every at in 0..finishes.size { @has_room(at, durations[at], finishes, finishes[at]) }
}

pub spec fn Build.has_room(self, at: Int, work: Int, finishes: [Minute], finish: Int) -> Bool {
  require 0 <= at < @network.jobs.size, at <= finishes.size

  job = @network.jobs[at]
  calendar = @calendar_of(job)
  calendar.fits(job.kind, work, @start, finish) and every earlier in @network.waits[at] {
    calendar.fits(job.kind, work, finishes[earlier], finish)
  }
}

// Whether these finishes are workable, and no other way to do the work finishes any job sooner.
pub spec fn Build.is_earliest(self, durations: [Minutes], finishes: [Minute]) -> Bool {
  @is_workable(durations, finishes) and every other: List<Minute> {
    if @is_workable(durations, other) {
      every at in 0..other.size { finishes[at] <= other[at] }
    }
  }
}

// Whether nobody has two jobs going at once: of any two jobs that share a person, one has room for
// all of its work after the other is finished.
pub spec fn Build.is_one_at_a_time(self, durations: [Minutes], finishes: [Minute]) -> Bool {
  jobs = @network.jobs
  durations.size == jobs.size and finishes.size == jobs.size and every at, job in jobs {
    every earlier in 0..at {
      every person in job.who() {
        if jobs[earlier].who().has(person) {
          @calendar_of(job).fits(job.kind, durations[at], finishes[earlier], finishes[at])
        }
      }
    }
  }
}

// When each job finishes, if it takes this long and starts as soon as it can.
pub fn Build.lay_out(self, durations: [Minutes]) -> List<Minute> {
  require durations.size == @network.jobs.size

  claim if succeeds { @is_earliest(durations, result) }

  // It only fails if there's no way to do the work by the year 9999.
  claim every other: List<Minute> {
    if @is_workable(durations, other) { succeeds }
  }

  var finishes = List<Minute>()
  for at, job in @network.jobs {
    invariant finishes.size == at
    invariant every other: List<Minute> {
      if @is_workable(durations, other) {
        every done in 0..at { finishes[done] <= other[done] }
      }
    }

    ready = @ready_time(@network.waits[at], finishes)
    finish =
      @calendar_of(job).finish(job.kind, durations[at], ready) else fail PastYear9999(job, @people)
    finishes.push(finish)
  }

  finishes
}

// When a job with these waits can begin.
pub fn Build.ready_time(self, waits: [Size], finishes: [Minute]) -> Minute {
  require every earlier in waits { earlier < finishes.size }

  claim @start <= result and every earlier in waits { finishes[earlier] <= result }
  claim result == @start or any earlier in waits { finishes[earlier] == result }

  var ready = @start
  for earlier in waits { ready = max(ready, finishes[earlier]) }
  ready
}

// When the whole set is finished.
pub fn Build.end(self, finishes: [Minute]) -> Minute {
  claim every finish in finishes { finish <= result }
  claim if finishes.is_empty() { result == @start } else { finishes.has(result) }

  finishes.max() else @start
}
