// What a work call does to a forecast, and that it does nothing to the running order.
import ./beta { Beta }
import ./fixtures { settled }
import ./forecast
import ./main { report_of, run_command, saved_report }
import ./model { BusyShop, Production }
import ./timeline { Minute }

test "a call on Saturday makes Monday's load-in" {
  text = """
    start: 2027-03-04
    load-in: 2027-03-08 13:00
    work calls: 2027-03-06
    job: Frame flats
      takes: 3d 3d 3d
    job: Load truck
      after: Frame flats
      takes: 3h 3h 3h
    """

  report = report_of(text)
  expect report.contains("95% of builds by  Mon 2027-03-08 12:00\n")
  expect report == saved_report("call_on_saturday")
}

test "a call on Friday brings in a painter who works Mon to Thu" {
  text = """
    start: 2027-03-04
    load-in: 2027-03-09 12:00
    work calls: 2027-03-05
    person: Sam
      works: Mon to Thu
    job: Paint floor
      who: Sam
      takes: 1.5d 2d 3d
    job: Floor dries
      after: Paint floor
      dries: 1d 2d 3d
    """

  report = report_of(text)
  expect report.contains("  Sat 2027-03-06    1.8% ")
  expect report == saved_report("call_on_friday")
}

test "calls open days off, count once, and do nothing before the start" {
  text = """
    start: 2027-03-05
    load-in: 2027-03-15 14:00
    hours: 10:00 to 16:00
    days off: 2027-03-08 to 2027-03-12
    work calls: 2027-02-27, 2027-03-05, 2027-03-10 to 2027-03-11
    work calls: 2027-03-11, 2027-03-14
    job: Weld staircase
      takes: 4.5d 4.5d 4.5d
    """

  report = report_of(text)
  expect report.contains("95% of builds by  Mon 2027-03-15 13:00\n")
  expect report == saved_report("calls_on_days_off")
}

test "a job waits out a call while its welder is away, and the others move" {
  text = """
    start: 2027-03-05
    load-in: 2027-03-08
    work calls: 2027-03-06
    person: Dana
      away: 2027-03-06
    person: Sam
    job: Paint flats
      who: Sam
      takes: 2d 2d 2d
    job: Weld staircase
      who: Dana
      takes: 2d 2d 2d
    """

  report = report_of(text, ["--runs", "1"])
  expect report.contains("  95% of builds by  Mon 2027-03-08 17:00\n")
  expect report.contains("  Weld staircase    100% ")
  expect report.contains("  Paint flats         0% ")
}

test "calls count on both sides of a comparison" {
  text = """
    start: 2027-03-01
    load-in: 2027-03-10 17:00
    work calls: 2027-03-06 to 2027-03-07
    person: Dana
      away: 2027-03-03
    person: Sam
      works: Mon to Thu
    job: Weld staircase
      who: Dana
      takes: 4d 6d 10d
    job: Paint flats
      who: Sam
      takes: 4d 6d 9d
    job: Trial fit
      after: Weld staircase, Paint flats
      who: Dana, Sam
      takes: 1d 2d 3d
    """

  report = report_of(text, ["--runs", "2000", "--shorten", "Weld staircase=1d"])
  expect report.contains("gets 293 more builds in on time")
  expect report == saved_report("calls_on_both_sides")
}

test "a call that would let the props begin first doesn't put them ahead of the flats" {
  text = """
    start: 2027-03-05
    load-in: 2027-03-14
    work calls: 2027-03-05
    person: Sam
      works: Mon to Thu
    job: Frame
      takes: 1d 1d 1d
    job: Paint flats
      who: Sam
      after: Frame
      takes: 1d 1d 1d
    job: Flats dry
      after: Paint flats
      dries: 5d 5d 5d
    job: Paint props
      who: Sam
      takes: 2d 2d 2d
    """

  report = report_of(text, ["--runs", "1000"])
  expect report.contains("  Sam  Paint flats, Paint props\n")
  expect report == saved_report("call_keeps_order")
}

test "the running order is kept even where another would use a call better" {
  text = """
    start: 2027-03-05
    load-in: 2027-03-09 17:00
    work calls: 2027-03-06
    person: Dana
    job: Paint flats
      takes: 1d 1d 1d
    job: Flats dry
      after: Paint flats
      dries: 2d 2d 2d
    job: Hang doors
      after: Flats dry
      who: Dana
      takes: 4h 4h 4h
    job: Fit treads
      after: Paint flats
      who: Dana
      takes: 6h 6h 6h
    """

  report = report_of(text)
  expect report.contains("  Dana  Hang doors, Fit treads\n")
  expect report == saved_report("call_with_better_order")
}

// Each person's jobs, and when each build ends.
fn orders_and_ends(production: Production) -> (List<List<Text>>, List<Minute>) {
  build = settled(production.plan())
  orders = List.filled_by(production.hands.size, person => {
    build.network.jobs.filter(job => job.who().has(person)).map(job => job.name)
  })

  with Beta = production.luck {
    (orders, forecast.simulate_builds(build, model.builds, 1).ends)
  }
}

test "adding a work call never changes a running order, or makes any build later" (busy: BusyShop) {
  production = busy.production()
  (orders, ends) = orders_and_ends(production)
  for day in 1..=14 {
    var called = copy production
    called.shop.calls.push(day)
    (called_orders, called_ends) = orders_and_ends(called)
    expect called_orders == orders
    for run, end in ends { expect called_ends[run] <= end }
  }
}

test "there's no forecast for a bad call, or for someone who could only come to calls" {
  (rest, message) = each(
    ("2027-03-07 to 2027-03-06\n\njob: Frame flats\n  takes: 2d 3d 5d\n", "3: expected"),
    (
      "2027-03-06\n\nperson: Lee\n  works: Sat\n\njob: Fit treads\n  who: Lee\n  takes: 2h 3h 5h\n",
      "9: these people share no weekday",
    ),
  )
  text = "start: 2027-03-01\nload-in: 2027-03-12\nwork calls: {rest}"
  expect run_command(text).refusal(1).starts_with("plan:{message}")
  expect Beta.draw.calls.is_empty()
}
