// Simulates many builds, and keeps when each ended and how often each job was critical.
import ./critical
import ./draws { batch_size }
import ./schedule { Build }
import ./share { Share }
import ./timeline { Minute, Minutes }

pub type Runs = Int where it >= 1, "has to be at least 1"

// One simulated build: how long each job took, and when it finished.
pub spec data Run { durations: List<Minutes>, finishes: List<Minute> }

pub spec fn Run.is_critical(self, build: Build, job: Int) -> Bool {
  0 <= job < build.network.jobs.size
    and @durations.size == build.network.jobs.size
    and @finishes.size == build.network.jobs.size
    and critical.holds_up(build, @durations, build.end(@finishes), job, @finishes[job])
}

// Only proofs keep `build` and `runs`, which say what the two real lists stand for.
pub type Forecast {
  pub readonly ends: List<Minute>,
  pub readonly times_critical: List<Size>,
  pub readonly build: ProofOnly<Build>,
  pub readonly runs: ProofOnly<List<Run>>,
}
  claim every count in @times_critical { count <= @ends.size }
  claim @ends.size == @runs.size and @times_critical.size == @build.network.jobs.size
  // Each end is that of a build whose jobs all finished as early as they could.
  claim every at, run in @runs {
    @build.is_earliest(run.durations, run.finishes) and @ends[at] == @build.end(run.finishes)
  }
  // A job is counted once for each build that it held up, and for no other.
  claim every job, count in @times_critical {
    count == @runs.count(run => run.is_critical(@build, job))
  }

pub fn simulate_builds(build: Build, runs: Runs, seed: Int) -> Forecast {
  claim if succeeds { result.build == build }

  var forecast = Forecast(build)
  for_each_build(build, runs, seed, durations => {
    forecast.add(build, durations, build.lay_out(durations))
  })

  forecast
}

// Passes each simulated build's durations, one for each job, to `visit`.
pub fn for_each_build<E>(build: Build, runs: Runs, seed: Int, visit: fn([Minutes]) fails E) {
  jobs = build.network.jobs
  for batch in 0..runs.ceil_div(batch_size) {
    count = min(runs - batch * batch_size, batch_size)
    drawn = jobs.map(job => draws.for_job(job, seed, batch, count))
    for run in 0..count {
      visit(List.filled_by(jobs.size, at => drawn[at][run].scaled_to(jobs[at].estimate)))
    }
  }
}

pub fn Forecast.new(build: Build) -> Forecast {
  Forecast {
    ends: [],
    times_critical: List.filled(build.network.jobs.size, Size(0)),
    build: proof_only(build),
    runs: proof_only([]),
  }
}

// Adds one simulated build, given what `lay_out` made of its durations.
pub fn Forecast.add(edit self, build: Build, durations: [Minutes], finishes: [Minute]) {
  require durations.size == build.network.jobs.size, @times_critical.size == durations.size
  proved require build == @build and build.is_earliest(durations, finishes)

  claim @ends == old @ends + [build.end(finishes)]
  claim @build == build and @runs == old @runs + [Run { durations, finishes }]

  @runs = proof_only(@runs + [Run { durations, finishes }])
  @ends.push(build.end(finishes))
  for at, is_critical in critical.critical_jobs(build, durations, finishes) {
    if is_critical { @times_critical[at] += 1 }
  }
}

// A build that ends on the stroke of the deadline has made it.
pub fn Forecast.done_by(self, deadline: Minute) -> Share {
  require not @ends.is_empty()

  claim result.total == @ends.size
  claim result.total - result.count == @ends.count(end => end > deadline)

  Share { count: @ends.count(end => end <= deadline), total: @ends.size }
}

pub fn Forecast.critical_share(self, job: Size) -> Share {
  Share { count: @times_critical[job], total: @ends.size }
}

// The earliest time by which this percentage of the builds had ended.
pub fn Forecast.percentile(self, percent: Int) -> Minute {
  require 1 <= percent <= 100, not @ends.is_empty()

  @ends.sorted()[(@ends.size * percent).ceil_div(100) - 1]
}
