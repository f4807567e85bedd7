// Words a forecast for the production manager.
import unicode
import ./forecast { Forecast }
import ./plan { Plan }
import ./timeline { minute_text }

pub fn describe(plan: Plan, seed: Int, forecast: Forecast) -> Text {
  [chance(plan, seed, forecast), finish_times(forecast), critical_jobs(plan, forecast)].join("\n")
}

fn chance(plan: Plan, seed: Int, forecast: Forecast) -> Text {
  ready = forecast.done_by(plan.load_in)
  counts = "{ready.count.with_commas()} of {ready.total.with_noun("build", "builds")}"
  section("Chance of being ready for load-in on {minute_text(plan.load_in)} (seed {seed})", [
    [ready.percent(), counts],
  ])
}

fn finish_times(forecast: Forecast) -> Text {
  section("When the set is finished", [50, 80, 95].map(percent => {
    ["{percent}% of builds by", minute_text(forecast.percentile(percent))]
  }))
}

fn critical_jobs(plan: Plan, forecast: Forecast) -> Text {
  jobs = plan.build.network.jobs
  worst_first = List.filled_by(jobs.size, at => at).sorted_by(at => -forecast.times_critical[at])
  section("How often each job was critical", worst_first.map(at => {
    [jobs[at].name, forecast.critical_share(at).percent().pad_start(6)]
  }))
}

// A title above an indented table.
fn section(title: Str, rows: [List<Text>]) -> Text {
  lines = unicode.format_table(rows, []).lines().map(line => "  {line.trim_end()}\n")
  "{title}\n{lines.join("")}"
}
