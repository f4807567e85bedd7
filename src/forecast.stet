// Simulates many builds, and keeps when each ended and how often each job was critical.
import ./critical
import ./draws { batch_size }
import ./schedule { Build }
import ./share { Share }
import ./timeline { Minute, Minutes }

pub type Runs = Int where it >= 1, "has to be at least 1"

pub type Forecast { pub readonly ends: List<Minute>, pub readonly times_critical: List<Size> }
  claim every count in @times_critical { count <= @ends.size }

pub fn simulate_builds(build: Build, runs: Runs, seed: Int) -> Forecast {
  var forecast = Forecast(build)
  for_each_build(build, runs, seed, durations => {
    forecast.add(build, durations, build.lay_out(durations))
  })

  forecast
}

// Passes each simulated build's durations, one for each job, to `visit`.
pub fn for_each_build<E>(build: Build, runs: Runs, seed: Int, visit: fn([Minutes]) fails E) {
  jobs = build.network.jobs
  for batch in 0..runs.ceil_div(batch_size) {
    count = min(runs - batch * batch_size, batch_size)
    drawn = jobs.map(job => draws.for_job(job, seed, batch, count))
    for run in 0..count {
      visit(List.filled_by(jobs.size, at => drawn[at][run].scaled_to(jobs[at].estimate)))
    }
  }
}

pub fn Forecast.new(build: Build) -> Forecast {
  Forecast { ends: [], times_critical: List.filled(build.network.jobs.size, Size(0)) }
}

// Adds one simulated build, given what `lay_out` made of its durations.
pub fn Forecast.add(edit self, build: Build, durations: [Minutes], finishes: [Minute]) {
  require durations.size == build.network.jobs.size, @times_critical.size == durations.size
  proved require build.is_workable(durations, finishes)

  claim @ends == old @ends + [build.end(finishes)]

  @ends.push(build.end(finishes))
  for at, is_critical in critical.critical_jobs(build, durations, finishes) {
    if is_critical { @times_critical[at] += 1 }
  }
}

// A build that ends on the stroke of the deadline has made it.
pub fn Forecast.done_by(self, deadline: Minute) -> Share {
  require not @ends.is_empty()

  claim result.total == @ends.size
  claim result.total - result.count == @ends.count(end => end > deadline)

  Share { count: @ends.count(end => end <= deadline), total: @ends.size }
}

pub fn Forecast.critical_share(self, job: Size) -> Share {
  Share { count: @times_critical[job], total: @ends.size }
}

// The earliest time by which this percentage of the builds had ended.
pub fn Forecast.percentile(self, percent: Int) -> Minute {
  require 1 <= percent <= 100, not @ends.is_empty()

  @ends.sorted()[(@ends.size * percent).ceil_div(100) - 1]
}
