import ./phrases
import ./schedule { Build }
import ./fixtures { build_from, fixed_job, march }
import ./timeline { Minutes, minutes_per_day }

// Paint dries at any hour, so this build can be made to end in any minute of March.
fn drying_only() -> Build { build_from(march(1, 0), [fixed_job("dry", :drying, 0)]) }

fn ending_at(ends: [Minute]) -> Forecast {
  build = drying_only()
  var forecast = Forecast(build)
  for end in ends {
    durations = [Minutes(end - build.start)]
    forecast.add(build, durations, build.lay_out(durations))
  }

  forecast
}

fn column(forecast: Forecast) -> Column { Column { heading: "", forecast } }

test "each finish time is that of its own percentage" {
  // A hundred builds, which end a minute apart, and come latest first.
  forecast = ending_at(List.filled_by(100, run => march(1, 0, 100 - run)))
  expect finish_times([column(forecast)]) == """
    When the set is finished
      50% of builds by  Mon 2027-03-01 00:50
      80% of builds by  Mon 2027-03-01 01:20
      95% of builds by  Mon 2027-03-01 01:35

    """
}

test "a day runs until its 24:00, and load-in has its place among the days" {
  forecast = ending_at([march(4, 24), march(1, 24), march(2, 0, 1), march(2, 18), march(2, 18, 1)])
  plan = Plan { build: drying_only(), load_in: march(2, 18) }
  expect chance_by_day(plan, [column(forecast)]) == """
    Chance of being finished by the end of the day
      Mon 2027-03-01   20.0% ████················
      LOAD-IN ----->   60.0% ████████████········
      Tue 2027-03-02   80.0% ████████████████····
      Wed 2027-03-03   80.0% ████████████████····
      Thu 2027-03-04    100% ████████████████████

    """
}

// Within two minutes of one of the midnights of early March.
type NearMidnight { day: Int where 2 <= it <= 12, minute: Int where -2 <= it <= 2 }

test "each day's chance is that of a load-in at 24:00 on that day" (
  first: NearMidnight,
  others: List<NearMidnight>,
) {
  forecast = ending_at(([first] + others).map(end => march(end.day, 0, end.minute)))
  plan = Plan { build: drying_only(), load_in: march(19, 9) }
  chart_text = chance_by_day(plan, [column(forecast)])
  for day in 1..=12 {
    label = day_text(march(day, 0) / minutes_per_day)
    load_in = phrases.moment("{label[4..]} 24:00", plan.build.calendar.shift) else panic("a date")
    ready = forecast.done_by(load_in)

    // A day is charted if some build is done by then, unless all were by the day before.
    if ready.count > 0 and forecast.done_by(load_in - minutes_per_day).count < ready.total {
      expect chart_text.contains("{label}  {chart.bar(ready)}")
    } else {
      expect not chart_text.contains(label)
    }
  }
}

test "the days of a comparison cover both forecasts" {
  (planned, shortened) = (ending_at([march(3, 12)]), ending_at([march(2, 12)]))
  plan = Plan { build: drying_only(), load_in: march(19, 9) }
  rows = chance_by_day(plan, [column(planned), column(shortened)]).lines()
  expect rows[2..] == [
    "  Tue 2027-03-02      0% ····················    100% ████████████████████",
    "  Wed 2027-03-03    100% ████████████████████    100% ████████████████████",
    "  LOAD-IN ----->    100% ████████████████████    100% ████████████████████",
  ]
}
