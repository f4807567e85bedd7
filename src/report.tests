import ./beta { Beta, OneOddBuild }
import ./fixtures { build_from, fixed_job, march, nine_to_five }
import ./main { labels_under, report_of, saved_report, weekend, weekend_plan }
import ./phrases
import ./timeline { Minutes, minutes_per_day }

// Paint dries at any hour, so this build can be made to end in any minute of March.
fn drying_only() -> Build { build_from(march(1, 0), [fixed_job("dry", :drying, 0)]) }

fn ending_at(ends: [Minute]) -> Forecast {
  build = drying_only()
  var forecast = Forecast(build)
  for end in ends {
    durations = [Minutes(end - build.start)]
    forecast.add(build, durations, build.lay_out(durations))
  }

  forecast
}

fn column(forecast: Forecast) -> Column { Column { heading: "", forecast } }

test "each finish time is that of its own percentage" {
  // A hundred builds, which end a minute apart, and come latest first.
  forecast = ending_at(List.filled_by(100, run => march(1, 0, 100 - run)))
  expect finish_times([column(forecast)]) == """
    When the set is finished
      50% of builds by  Mon 2027-03-01 00:50
      80% of builds by  Mon 2027-03-01 01:20
      95% of builds by  Mon 2027-03-01 01:35

    """
}

test "a day runs until its 24:00, and load-in has its place among the days" {
  forecast = ending_at([march(4, 24), march(1, 24), march(2, 0, 1), march(2, 18), march(2, 18, 1)])
  expect chance_by_day(march(2, 18), [column(forecast)]) == """
    Chance of being finished by the end of the day
      Mon 2027-03-01   20.0% ████················
      LOAD-IN ----->   60.0% ████████████········
      Tue 2027-03-02   80.0% ████████████████····
      Wed 2027-03-03   80.0% ████████████████····
      Thu 2027-03-04    100% ████████████████████

    """
}

// Within two minutes of one of the midnights of early March.
type NearMidnight { day: Int where 2 <= it <= 12, minute: Int where -2 <= it <= 2 }

test "each day's chance is that of a load-in at 24:00 on that day" (
  first: NearMidnight,
  others: List<NearMidnight>,
) {
  forecast = ending_at(([first] + others).map(end => march(end.day, 0, end.minute)))
  chart_text = chance_by_day(march(19, 9), [column(forecast)])
  for day in 1..=12 {
    label = day_text(march(day, 0) / minutes_per_day)
    load_in = phrases.moment("{label[4..]} 24:00", nine_to_five().shift) else panic("a date")
    ready = forecast.done_by(load_in)

    // A day is charted if some build is done by then, unless all were by the day before.
    if ready.count > 0 and forecast.done_by(load_in - minutes_per_day).count < ready.total {
      expect chart_text.contains("{label}  {chart.bar(ready)}")
    } else {
      expect not chart_text.contains(label)
    }
  }
}

test "the days of a comparison cover both forecasts" {
  (planned, shortened) = (ending_at([march(3, 12)]), ending_at([march(2, 12)]))
  rows = chance_by_day(march(19, 9), [column(planned), column(shortened)]).lines()
  expect rows[2..] == [
    "  Tue 2027-03-02      0% ····················    100% ████████████████████",
    "  Wed 2027-03-03    100% ████████████████████    100% ████████████████████",
    "  LOAD-IN ----->    100% ████████████████████    100% ████████████████████",
  ]
}

// Four builds, in which the welding takes 4, 8, 9 and 12 hours.
fn set_four_draws() {
  for fractions in [[0.5; 4], [0.5; 4], [0.0, 0.5, 0.625, 1.0], [0.5; 4]] {
    Beta.draw.answer_next(:ok(fractions))
  }
}

test "a forecast that was worked out by hand" {
  set_four_draws()
  report = report_of(weekend_plan, ["--runs", "4"])
  expect report == """
    Chance of being ready for load-in on Mon 2027-03-08 12:00 (seed 1)
      As planned   75.0% ███████████████·····  3 of 4 builds

    When the set is finished
      50% of builds by  Mon 2027-03-08 11:00
      80% of builds by  Mon 2027-03-08 15:00
      95% of builds by  Mon 2027-03-08 15:00

    Chance of being finished by the end of the day
      LOAD-IN ----->   75.0% ███████████████·····
      Mon 2027-03-08    100% ████████████████████

    How often each job was critical
      Load truck        100% ████████████████████
      Weld staircase   75.0% ███████████████·····
      Paint floor      50.0% ██████████··········
      Floor dries      50.0% ██████████··········

    """
}

test "a comparison that was worked out by hand, from one set of draws" {
  set_four_draws()
  report = report_of(weekend_plan, ["--runs", "4", "--shorten", "weld staircase=3h"])
  expect Beta.draw.calls.size == 4
  expect report == """
    Shortening Weld staircase by 3h gets 1 more build in on time.

    Chance of being ready for load-in on Mon 2027-03-08 12:00 (seed 1)
      As planned   75.0% ███████████████·····  3 of 4 builds
      Shortened     100% ████████████████████  4 of 4 builds

    When the set is finished
                        As planned            Shortened
      50% of builds by  Mon 2027-03-08 11:00  Mon 2027-03-08 11:00
      80% of builds by  Mon 2027-03-08 15:00  Mon 2027-03-08 12:00
      95% of builds by  Mon 2027-03-08 15:00  Mon 2027-03-08 12:00

    Chance of being finished by the end of the day
                      As planned                   Shortened
      LOAD-IN ----->   75.0% ███████████████·····    100% ████████████████████
      Mon 2027-03-08    100% ████████████████████    100% ████████████████████

    How often each job was critical
                      As planned                   Shortened
      Load truck        100% ████████████████████    100% ████████████████████
      Weld staircase   75.0% ███████████████·····   25.0% █████···············
      Paint floor      50.0% ██████████··········   75.0% ███████████████·····
      Floor dries      50.0% ██████████··········   75.0% ███████████████·····

    """
}

test "work that ends as an evening shift closes at 24:00 is finished on that day" {
  shop = "start: 2027-03-05\nload-in: 2027-03-08\nhours: 18:00 to 24:00\n"
  report = report_of(shop + "job: Hang drops\ntakes: 1d 1d 1d", ["--runs", "1"])
  expect report.contains("  Fri 2027-03-05    100% ")
}

test "a load-in or a finish at 24:00 is written as 00:00 on the next day" {
  text = """
    start: 2027-03-05
    load-in: 2027-03-08 24:00
    workdays: Fri to Mon
    hours: 18:00 to 24:00
    job: Hang drops
      takes: 2d 2d 2d
    job: Focus lights
      after: Hang drops
      takes: 1d 1d 1d
    job: Paint portal
      takes: 1d 2.5d 5d
    """

  report = report_of(text, ["--runs", "1500", "--seed", "7"])
  expect report.contains("load-in on Tue 2027-03-09 00:00")
  expect report.contains("50% of builds by  Mon 2027-03-08 00:00\n")
  expect report == saved_report("evening_shifts")
}

test "a long build is charted every few days, back from the day on which the last one ends" {
  text = """
    start: 2027-03-01
    load-in: 2027-04-30
    person: Sam
    job: Paint floor
      who: Sam
      after: Paint flats
      takes: 3d 6d 20d
    job: Paint flats
      who: Sam
      takes: 5d 10d 40d
    """

  report = report_of(text)
  expect report.contains("  Sun 2027-05-02  >99.9% ")
  expect report.contains("  Thu 2027-05-06    100% ")
  expect report == saved_report("long_build")
}

test "one build in 10,000 that's a minute late, or just in time, shows in every table" {
  // The flats are dry at load-in, and the floor a minute before it or a minute after.
  text = """
    start: 2027-03-05 9:00
    load-in: 2027-03-05 24:00
    job: Flats
      dries: 900min 900min 900min
    job: Floor
      dries: 899min 900min 901min
    """

  (usual, on_time, late, gain) =
    each((0.0, ">99.9%", "<0.1%", "1 more build"), (1.0, "<0.1%", ">99.9%", "9,999 more builds"))
  report = with Beta = OneOddBuild { usual } { report_of(text, ["--shorten", "Floor=1min"]) }

  lines = report.lines().map(line => line.words().list().join(" "))
  expect lines[0] == "Shortening Floor by 1min gets {gain} in on time."
  for label in ["As planned", "Fri 2027-03-05", "LOAD-IN ----->", "Flats"] {
    expect lines.any(line => line.starts_with("{label} {on_time} "))
  }

  expect lines.any(line => line.starts_with("Floor {late} "))
}

fn critical_order(report: Str) -> List<Text> {
  labels_under("How often each job was critical", report)
}

test "jobs that are critical equally often are shown as listed, whatever order `after` has" {
  text = """
    start: 2027-03-01
    load-in: 2027-03-12
    job: Load truck
      after: Weld, Frame
      takes: 1h 1h 1h
    job: Frame
      takes: 1d 1d 1d
    job: Weld
      takes: 1d 1d 1d
    """

  report = report_of(text, ["--runs", "1000"])
  expect critical_order(report) == ["Frame", "Weld", "Load"]
  expect report == saved_report("tied_jobs")
}

test "a tied job isn't held back by a wait for one that's less often critical" {
  text = """
    start: 2027-03-01
    load-in: 2027-03-12
    job: Hang doors
      after: Buy hinges, Frame
      takes: 1d 1d 1d
    job: Weld
      takes: 3d 3d 3d
    job: Frame
      takes: 2d 2d 2d
    job: Buy hinges
      takes: 1h 1h 1h
    job: Sweep
      takes: 1h 1h 1h
    """

  report = report_of(text, ["--runs", "1000"])
  expect critical_order(report) == ["Weld", "Frame", "Hang", "Buy", "Sweep"]
  expect report == saved_report("tied_jobs_with_other_waits")
}

test "a tied job comes after one that it waits for through other jobs and a running order" {
  // Paint only waits for Weld through Sweep, which is the one job that isn't critical.
  text = """
    person: Sam
    job: Frame
      takes: 1d 1d 1d
    job: Paint
      after: Sweep, Frame
      takes: 1d 1d 1d
    job: Weld
      who: Sam
      takes: 1h 1h 1h
    job: Sweep
      who: Sam
      takes: 1h 1h 1h
    job: Grind
      after: Weld
      takes: 15h 15h 15h
    """

  report = report_of(weekend + text, ["--runs", "1"])
  expect critical_order(report) == ["Frame", "Weld", "Paint", "Grind", "Sweep"]
}
