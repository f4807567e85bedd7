// Simulates each build twice from the same draws: as planned, and with some jobs shortened.
import ./draws { batch_size }
import ./forecast { Forecast, Runs }
import ./schedule { Build }
import ./timeline { Minute, Minutes }

pub type Percent = Int where 0 <= it <= 100
pub type Cut = nothing | minutes(Minutes) | percent(Percent)

// What's left of a drawn duration. A build in which the job took less than the cut is left with
// none.
pub fn Cut.applied_to(self, duration: Minutes) -> Minutes {
  claim result <= duration
  claim if self is :nothing { result == duration }
  claim if self is :minutes(minutes) { duration - result == min(minutes, duration) }
  claim if self is :percent(percent) {
    (100 * (duration - result) - percent * duration).abs() <= 50
  }

  match self {
    :nothing => duration
    :minutes(minutes) => max(duration - minutes, 0)
    :percent(percent) => (duration * (100 - percent) + 50) / 100
  }
}

pub type Comparison {
  pub readonly planned: Forecast,
  pub readonly shortened: Forecast,
  pub readonly cuts: ProofOnly<List<Cut>>,
}
  // Both sides are the same builds, from the same draws, and differ only by the cuts.
  claim @shortened.build == @planned.build and @shortened.runs.size == @planned.runs.size
  claim every at, run in @planned.runs {
    is_cut(run.durations, @cuts, @shortened.runs[at].durations)
  }
  // No build ends later for having had a job shortened.
  claim @shortened.ends.size == @planned.ends.size
  claim every run in 0..@planned.ends.size { @shortened.ends[run] <= @planned.ends[run] }

pub spec fn is_cut(durations: [Minutes], cuts: [Cut], shorter: [Minutes]) -> Bool {
  cuts.size == durations.size
    and shorter.size == durations.size
    and every at, cut in cuts { shorter[at] == cut.applied_to(durations[at]) }
}

// `cuts` has one for each job.
pub fn compare(build: Build, cuts: [Cut], runs: Runs, seed: Int) -> Comparison {
  require cuts.size == build.network.jobs.size

  claim if succeeds {
    result.planned.is_of(build, runs, seed) and result.cuts == cuts
  }

  var comparison = Comparison {
    planned: Forecast(build),
    shortened: Forecast(build),
    cuts: proof_only(cuts),
  }

  for batch in 0..runs.ceil_div(batch_size) {
    invariant comparison.planned.is_of(build, min(batch * batch_size, runs), seed)

    for run, durations in forecast.draw_batch(build, runs, seed, batch) {
      invariant comparison.planned.is_of(build, batch * batch_size + run, seed)

      comparison.add(build, cuts, durations)
    }
  }

  comparison
}

fn Comparison.add(edit self, build: Build, cuts: [Cut], durations: [Minutes]) {
  require cuts.size == build.network.jobs.size, durations.size == cuts.size
  proved require @planned.build == build and @cuts == cuts

  shorter = List.filled_by(cuts.size, at => cuts[at].applied_to(durations[at]))
  planned = build.lay_out(durations)
  prove build.is_workable(shorter, planned)
  shortened = build.lay_out(shorter)
  @planned.add(build, durations, planned)
  @shortened.add(build, shorter, shortened)
}

// How many builds make the deadline only with the cuts.
pub fn Comparison.rescued(self, deadline: Minute) -> Int {
  require not @planned.ends.is_empty()

  claim result >= 0
  claim result == range_list(0, @planned.ends.size)
    .count(run => @shortened.ends[run] <= deadline < @planned.ends[run])

  @shortened.done_by(deadline).count - @planned.done_by(deadline).count
}
