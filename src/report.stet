// Words a forecast for the production manager. Each table has a column for each forecast.
import unicode
import ./chart
import ./comparison { Comparison }
import ./forecast { Forecast }
import ./network { Network }
import ./people { Person }
import ./schedule { Build }
import ./timeline { Minute, day_finished, day_text, end_of_day, minute_text }

data Column { heading: Str, forecast: read Forecast }

pub fn of_forecast(build: Build, load_in: Minute, seed: Int, forecast: Forecast) -> Text {
  sections(build, load_in, seed, [Column { heading: "As planned", forecast }])
}

// `changes` says what was shortened.
pub fn of_comparison(
  build: Build,
  load_in: Minute,
  seed: Int,
  changes: [Text],
  comparison: Comparison,
) -> Text {
  columns = [
    Column { heading: "As planned", forecast: comparison.planned },
    Column { heading: "Shortened", forecast: comparison.shortened },
  ]

  gain = comparison.rescued(load_in).with_noun("more build", "more builds")
  headline = "Shortening {changes.join(" and ")} gets {gain} in on time."
  "{headline}\n\n{sections(build, load_in, seed, columns)}"
}

fn sections(build: Build, load_in: Minute, seed: Int, columns: [Column]) -> Text {
  var parts: List<Text> = [
    chance(load_in, seed, columns),
    finish_times(columns),
    chance_by_day(load_in, columns),
    critical_jobs(build.network, columns),
  ]

  if waits_for_people(build.people, columns) is some(waits) { parts.push(waits) }
  if not build.people.is_empty() { parts.push(running_orders(build)) }
  parts.join("\n")
}

fn chance(load_in: Minute, seed: Int, columns: [Column]) -> Text {
  rows: List<List<Text>> = columns.map(column => {
    ready = column.forecast.done_by(load_in)
    counts = "{ready.count.with_commas()} of {ready.total.with_noun("build", "builds")}"
    [Text(column.heading), chart.bar(ready), counts]
  })

  section("Chance of being ready for load-in on {minute_text(load_in)} (seed {seed})", rows)
}

fn finish_times(columns: [Column]) -> Text {
  rows = [50, 80, 95].map(percent => {
    row("{percent}% of builds by", columns, forecast => minute_text(forecast.percentile(percent)))
  })

  section("When the set is finished", with_headings(columns, rows))
}

data Deadline { label: Text, minute: Minute }

// Load-in gets a row of its own, since it may fall in the middle of a day.
fn chance_by_day(load_in: Minute, columns: [Column]) -> Text {
  days = columns.flat_map(column => column.forecast.ends.map(end => day_finished(end)))
  (some(first), some(last)) = (days.min(), days.max()) else panic("a forecast has a build")
  var deadlines = chart.days_to_show(first, last)
    .map(day => Deadline { label: day_text(day), minute: end_of_day(day) })

  deadlines.push(Deadline { label: "LOAD-IN ----->", minute: load_in })
  deadlines.sort_by(deadline => deadline.minute)
  rows = deadlines.map(deadline => {
    row(deadline.label, columns, forecast => chart.bar(forecast.done_by(deadline.minute)))
  })

  section("Chance of being finished by the end of the day", with_headings(columns, rows))
}

fn critical_jobs(network: Network, columns: [Column]) -> Text {
  counts = columns[0].forecast.times_critical
  by_count = List.filled_by(counts.size, at => at).sorted_by(at => -counts[at])
  rows = by_count.chunks_by(at => counts[at]).flat_map(tied => network.as_listed(tied)).map(at => {
    row(network.jobs[at].name, columns, forecast => chart.bar(forecast.critical_share(at)))
  })

  section("How often each job was critical", with_headings(columns, rows))
}

// It's none if no build waited for anybody.
fn waits_for_people(people: [Person], columns: [Column]) -> Text? {
  var rows = List<List<Text>>()
  for at, person in people {
    if columns.any(column => column.forecast.times_waited_for[at] > 0) {
      rows.push(row(person.name, columns, forecast => chart.bar(forecast.waiting_share(at))))
    }
  }

  if rows.is_empty() { return none }
  section("How often a critical job waited for someone who was away", with_headings(columns, rows))
}

// These are as planned, so they have any job that a comparison drops.
fn running_orders(build: Build) -> Text {
  var orders = List.filled(build.people.size, List<Text>())
  for job in build.network.jobs {
    for person in job.who() { orders[person].push(job.name) }
  }

  rows: List<List<Text>> = List.filled_by(orders.size, at => {
    [build.people[at].name, if orders[at].is_empty() { "(no jobs)" } else { orders[at].join(", ") }]
  })

  section("Each person's jobs, in order", rows)
}

fn row(label: Str, columns: [Column], cell: fn(Forecast) -> Text) -> List<Text> {
  [Text(label)] + columns.map(column => cell(column.forecast))
}

// A single column needs no heading.
fn with_headings(columns: [Column], take rows: List<List<Text>>) -> List<List<Text>> {
  if columns.size > 1 {
    rows.insert(0, [Text("")] + columns.map(column => Text(column.heading)))
  }

  rows
}

// A title above an indented table.
fn section(title: Str, rows: [List<Text>]) -> Text {
  lines = unicode.format_table(rows, []).lines().map(line => "  {line}\n")
  "{title}\n{lines.join("")}"
}
