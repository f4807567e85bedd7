// Simulates each build twice from the same draws: as planned, and with some jobs shortened.
import ./draws { batch_size }
import ./forecast { Forecast, Runs }
import ./schedule { Build }
import ./timeline { Minute, Minutes }

pub type Percent = Int where 0 <= it <= 100
pub type Cut = nothing | minutes(Minutes) | percent(Percent)

// What's left of a drawn duration. A build in which the job took less than the cut is left with
// none.
pub fn Cut.applied_to(self, duration: Minutes) -> Minutes {
  claim result <= duration
  claim if self is :nothing { result == duration }

  match self {
    :nothing => duration
    :minutes(minutes) => max(duration - minutes, 0)
    :percent(percent) => (duration * (100 - percent) + 50) / 100
  }
}

pub type Comparison { pub readonly planned: Forecast, pub readonly shortened: Forecast }
  // No build ends later for having had a job shortened.
  claim @shortened.ends.size == @planned.ends.size
  claim every run in 0..@planned.ends.size { @shortened.ends[run] <= @planned.ends[run] }

// `cuts` has one for each job.
pub fn compare(build: Build, cuts: [Cut], runs: Runs, seed: Int) -> Comparison {
  require cuts.size == build.network.jobs.size

  claim if succeeds {
    result.planned.is_of(build, runs, seed) and result.shortened.build == build
  }

  var comparison = Comparison { planned: Forecast(build), shortened: Forecast(build) }
  for batch in 0..runs.ceil_div(batch_size) {
    invariant comparison.planned.is_of(build, min(batch * batch_size, runs), seed)
    invariant comparison.shortened.build == build

    for run, durations in forecast.draw_batch(build, runs, seed, batch) {
      invariant comparison.planned.is_of(build, batch * batch_size + run, seed)
      invariant comparison.shortened.build == build

      comparison.add(build, cuts, durations)
    }
  }

  comparison
}

fn Comparison.add(edit self, build: Build, cuts: [Cut], durations: [Minutes]) {
  require cuts.size == build.network.jobs.size, durations.size == cuts.size
  proved require @planned.build == build and @shortened.build == build

  shorter = List.filled_by(cuts.size, at => cuts[at].applied_to(durations[at]))
  planned = build.lay_out(durations)
  prove build.is_workable(shorter, planned)
  shortened = build.lay_out(shorter)
  @planned.add(build, durations, planned)
  @shortened.add(build, shorter, shortened)
}

// How many builds make the deadline only with the cuts.
pub fn Comparison.rescued(self, deadline: Minute) -> Int {
  require not @planned.ends.is_empty()

  claim result >= 0

  @shortened.done_by(deadline).count - @planned.done_by(deadline).count
}
