// Words a forecast for the production manager.
import unicode
import ./chart
import ./forecast { Forecast }
import ./plan { Plan }
import ./timeline { Minute, day_text, minute_text, minutes_per_day }

pub fn describe(plan: Plan, seed: Int, forecast: Forecast) -> Text {
  [
    chance(plan, seed, forecast),
    finish_times(forecast),
    chance_by_day(plan, forecast),
    critical_jobs(plan, forecast),
  ].join("\n")
}

fn chance(plan: Plan, seed: Int, forecast: Forecast) -> Text {
  ready = forecast.done_by(plan.load_in)
  counts = "{ready.count.with_commas()} of {ready.total.with_noun("build", "builds")}"
  section("Chance of being ready for load-in on {minute_text(plan.load_in)} (seed {seed})", [
    [ready.percent(), counts],
  ])
}

fn finish_times(forecast: Forecast) -> Text {
  section("When the set is finished", [50, 80, 95].map(percent => {
    ["{percent}% of builds by", minute_text(forecast.percentile(percent))]
  }))
}

data Deadline { label: Text, minute: Minute }

// Load-in gets a row of its own, since it may fall in the middle of a day.
fn chance_by_day(plan: Plan, forecast: Forecast) -> Text {
  days = forecast.ends.map(end => end / minutes_per_day)
  (some(first), some(last)) = (days.min(), days.max()) else panic("a forecast has a build")
  var deadlines = chart.days_to_show(first, last).map(day => {
    Deadline { label: day_text(day), minute: (day + 1) * minutes_per_day - 1 }
  })

  deadlines.push(Deadline { label: "LOAD-IN ----->", minute: plan.load_in })
  deadlines.sort_by(deadline => deadline.minute)
  section("Chance of being finished by the end of the day", deadlines.map(deadline => {
    [deadline.label, chart.bar(forecast.done_by(deadline.minute))]
  }))
}

fn critical_jobs(plan: Plan, forecast: Forecast) -> Text {
  jobs = plan.build.network.jobs
  worst_first = List.filled_by(jobs.size, at => at).sorted_by(at => -forecast.times_critical[at])
  section("How often each job was critical", worst_first.map(at => {
    [jobs[at].name, chart.bar(forecast.critical_share(at))]
  }))
}

// A title above an indented table.
fn section(title: Str, rows: [List<Text>]) -> Text {
  lines = unicode.format_table(rows, []).lines().map(line => "  {line.trim_end()}\n")
  "{title}\n{lines.join("")}"
}
