// Simulates each build twice from the same draws: as planned, and with some jobs shortened.
import ./draws { batch_size }
import ./forecast { Forecast, Runs }
import ./network { Job }
import ./schedule { Build }
import ./timeline { Minute, Minutes }

part proofs/comparison

pub type Percent = Int where 0 <= it <= 100
pub type Cut = nothing | minutes(Minutes) | percent(Percent)

// Cutting all that a job could take drops it.
fn Cut.drops(self, job: Job) -> Bool {
  self == :percent(100) or self == :minutes(job.estimate.worst)
}

// What's left of a job's drawn duration. Any cut that doesn't drop it leaves its least duration.
pub fn Cut.applied_to(self, job: Job, duration: Minutes) -> Minutes {
  proved require job.least_duration() <= duration

  spec is_dropped = self == :percent(100) or self == :minutes(job.estimate.worst)
  claim result <= duration
  claim if is_dropped { result == 0 } else { result >= job.least_duration() }
  claim if self is :nothing { result == duration }
  claim if self is :minutes(minutes) and not is_dropped {
    duration - result == min(minutes, duration - job.least_duration())
  }

  // A percentage comes off to the nearest minute, unless that would leave too little.
  claim if self is :percent(percent) {
    excess = 100 * (duration - result) - percent * duration
    excess <= 50 and (excess >= -50 or result == job.least_duration())
  }

  if @drops(job) { return 0 }
  match self {
    :nothing => duration
    :minutes(minutes) => max(duration - minutes, job.least_duration())
    :percent(percent) => max((duration * (100 - percent) + 50) / 100, job.least_duration())
  }
}

pub type Comparison {
  pub readonly planned: Forecast,
  pub readonly shortened: Forecast,
  pub readonly cuts: ProofOnly<List<Cut>>,
}
  // Both sides are the same builds, from the same draws, and differ only by the cuts.
  claim is_cut_build(@planned.build, @cuts, @shortened.build)
  claim @shortened.runs.size == @planned.runs.size
  claim every at, run in @planned.runs {
    is_cut(@planned.build.network.jobs, run.durations, @cuts, @shortened.runs[at].durations)
  }
  // No build ends later for having had a job shortened.
  claim @shortened.ends.size == @planned.ends.size
  claim every run in 0..@planned.ends.size { @shortened.ends[run] <= @planned.ends[run] }

pub spec fn is_cut(jobs: [Job], durations: [Minutes], cuts: [Cut], shorter: [Minutes]) -> Bool {
  jobs.size == durations.size
    and cuts.size == durations.size
    and shorter.size == durations.size
    and every at, cut in cuts {
      jobs[at].least_duration() <= durations[at]
        and shorter[at] == cut.applied_to(jobs[at], durations[at])
    }
}

// Whether `lighter` has the same jobs in the same order, except that a dropped one needs nobody.
pub spec fn is_cut_build(build: Build, cuts: [Cut], lighter: Build) -> Bool {
  lighter.calendar == build.calendar
    and lighter.people == build.people
    and lighter.start == build.start
    and cuts.size == build.network.jobs.size
    and lighter.network.jobs.size == cuts.size
    and every at, job in build.network.jobs {
      lighter.network.jobs[at] == if cuts[at].drops(job) { Job { ..job, team: none } } else { job }
    }
}

// A dropped job leaves its people's orders, so the jobs on either side of it follow each other.
fn cut_build(build: Build, cuts: [Cut]) -> Build {
  require cuts.size == build.network.jobs.size

  claim is_cut_build(build, cuts, result)

  is_dropped = List.filled_by(cuts.size, at => cuts[at].drops(build.network.jobs[at]))
  Build { ..build, network: build.network.without_teams(is_dropped) }
}

// `cuts` has one for each job.
pub fn compare(build: Build, cuts: [Cut], runs: Runs, seed: Int) -> Comparison {
  require cuts.size == build.network.jobs.size

  claim if succeeds {
    result.planned.is_of(build, runs, seed) and result.cuts == cuts
  }

  lighter = cut_build(build, cuts)
  var comparison = Comparison {
    planned: Forecast(build),
    shortened: Forecast(lighter),
    cuts: proof_only(cuts),
  }

  for batch in 0..runs.ceil_div(batch_size) {
    invariant comparison.planned.is_of(build, min(batch * batch_size, runs), seed)

    for run, durations in forecast.draw_batch(build, runs, seed, batch) {
      invariant comparison.planned.is_of(build, batch * batch_size + run, seed)

      comparison.add(build, lighter, cuts, durations)
    }
  }

  comparison
}

fn Comparison.add(edit self, build: Build, lighter: Build, cuts: [Cut], durations: [Minutes]) {
  require cuts.size == build.network.jobs.size, durations.size == cuts.size
  proved require @planned.build == build and @shortened.build == lighter and @cuts == cuts
  proved require every at, job in build.network.jobs { job.least_duration() <= durations[at] }

  jobs = build.network.jobs
  shorter = List.filled_by(cuts.size, at => cuts[at].applied_to(jobs[at], durations[at]))
  planned = build.lay_out(durations)
  proof planned_finishes_still_work(build, lighter, cuts, durations, shorter, planned)
  shortened = lighter.lay_out(shorter)
  @planned.add(build, durations, planned)
  @shortened.add(lighter, shorter, shortened)
}

// How many builds make the deadline only with the cuts.
pub fn Comparison.rescued(self, deadline: Minute) -> Int {
  require not @planned.ends.is_empty()

  claim result >= 0
  claim result == range_list(0, @planned.ends.size)
    .count(run => @shortened.ends[run] <= deadline < @planned.ends[run])

  @shortened.done_by(deadline).count - @planned.done_by(deadline).count
}
