import ./fixtures { build_from, estimated_job, fixed_job, march, settled }
import ./main { report_of, saved_report, weekend_plan }

test "a cut takes off minutes or a percentage, and never goes below nothing" {
  dry = estimated_job("dry", :drying, [0, 120, 240])
  expect Cut.minutes(60).applied_to(dry, 200) == 140
  expect Cut.minutes(60).applied_to(dry, 45) == 0
  expect Cut.percent(25).applied_to(dry, 201) == 151
  expect Cut.percent(100).applied_to(dry, 200) == 0
}

test "a cut leaves the crew a minute's work, unless it drops the job" {
  load = estimated_job("load", :crew, [0, 120, 240])
  expect Cut.minutes(60).applied_to(load, 200) == 140
  expect Cut.percent(25).applied_to(load, 201) == 151
  expect each(Cut.minutes(45), :minutes(239), :percent(99)).applied_to(load, 45) == 1
  expect each(Cut.minutes(240), :percent(100)).applied_to(load, 45) == 0
}

// The welding takes from two to six hours, and the sewing just three.
fn weld_and_sew() -> Build {
  weld = estimated_job("weld", :crew, [120, 240, 360])
  build_from(march(1, 9), [weld, fixed_job("sew", :crew, 3)])
}

// A Forecast has no `==`, since it has fields that only proofs keep. These are all its figures.
fn expect_same(one: Forecast, other: Forecast) {
  expect one.ends == other.ends and one.times_critical == other.times_critical
  expect one.times_waited_for == other.times_waited_for
}

test "both sides use the draws of the plain forecast" {
  comparison = compare(weld_and_sew(), [:minutes(60), :nothing], 1500, 3)
  expect_same(comparison.planned, forecast.simulate_builds(weld_and_sew(), 1500, 3))
  expect comparison.shortened.ends
    == comparison.planned.ends.map(end => max(end - 60, march(1, 12)))
  expect comparison.rescued(march(1, 13))
    == comparison.planned.ends.count(end => march(1, 13) < end <= march(1, 14))
}

test "shortening a job passes the critical path to the next chain" {
  comparison = compare(weld_and_sew(), [:percent(60), :nothing], 200, 3)
  expect comparison.planned.times_critical[0] > 150
  expect comparison.shortened.times_critical == [0, 200]
}

test "cutting nothing changes nothing" {
  comparison = compare(weld_and_sew(), [:percent(0), :minutes(0)], 200, 3)
  expect_same(comparison.shortened, comparison.planned)
}

// Sam's order is a, b, c, d, but b and c also need Dana, who isn't in until Wednesday.
const sams_week = """
  start: 2027-03-01
  load-in: 2027-03-05
  person: Sam
  person: Dana
    works: Wed to Fri
  job: a
    who: Sam
    takes: 2d 2d 2d
  job: b
    who: Sam, Dana
    takes: 1h 1h 1h
  job: c
    who: Sam, Dana
    takes: 1h 1h 1h
  job: d
    who: Sam
    takes: 1h 1h 1h

  """

test "the jobs on either side of dropped ones follow each other, and a shortened one stays" {
  (b, c, end) = each(
    (Cut.nothing, Cut.nothing, march(3, 12)),
    (Cut.percent(100), Cut.nothing, march(3, 11)),
    (Cut.percent(100), Cut.minutes(59), march(3, 10, 1)),
    (Cut.percent(100), Cut.minutes(60), march(2, 10)),
  )
  comparison = compare(settled(sams_week), [:percent(50), b, c, :nothing], 1, 1)
  expect comparison.planned.ends == [march(3, 12)]
  expect comparison.shortened.ends == [end]
}

test "a dropped job keeps its `after` links, but doesn't pass on its people's waits" {
  cuts: List<Cut> = [:nothing, :percent(100), :nothing, :nothing, :nothing]
  (line, end) = each(("", march(6, 9)), ("  after: a\n", march(7, 17)))
  text = sams_week.replace("job: b\n", "job: b\n{line}") + "job: e\nafter: b\ndries: 5d 5d 5d"
  expect compare(settled(text), cuts, 1, 1).shortened.ends == [end]
}

test "the planned side of a comparison is the plain forecast for the same seed and runs" {
  seed = each("0", "1", "7")
  options: List<Text> = ["--runs", "1500", "--seed", seed]
  plain = report_of(weekend_plan, options)
  compared = report_of(weekend_plan, options + ["--shorten", "Weld staircase=1h"])
  rows = plain.lines().filter(line => line.contains("%"))
  expect compared.contains("(seed {seed})") and rows[0].ends_with(" of 1,500 builds")
  for row in rows { expect compared.lines().any(wider => wider.starts_with(row)) }
}

test "shortening a job keeps the orders" {
  text = """
    start: 2027-03-01
    load-in: 2027-03-05 12:00
    person: Sam
    job: Frame flats
      takes: 4h 10h 14h
    job: Order glaze
      takes: 6h 8h 12h
    job: Paint floor
      after: Order glaze
      who: Sam
      takes: 2h 4h 6h
    job: Floor dries
      after: Paint floor
      dries: 2d 2.5d 3d
    job: Paint flats
      after: Frame flats
      who: Sam
      takes: 1d 2d 3d
    """

  report = report_of(text, ["--runs", "1000", "--shorten", "Frame flats=50%"])
  expect report.contains("gets 0 more builds in on time")
  expect report.contains("  Sam  Paint floor, Paint flats\n")
  expect report == saved_report("cut_keeps_orders")
}

test "a dropped job leaves the orders, but the report shows them as planned" {
  text = """
    start: 2027-03-01
    load-in: 2027-03-04 17:00
    person: Sam
    job: Paint floor
      who: Sam
      takes: 1d 2d 3d
    job: Fetch gold leaf
      takes: 1d 2d 6d
    job: Gild frame
      after: Fetch gold leaf
      who: Sam
      takes: 4h 1d 2d
    job: Paint flats
      who: Sam
      takes: 1d 1.5d 2d
    """

  report = report_of(text, ["--runs", "1000", "--shorten", "Gild frame=100%"])
  expect report.contains("gets 761 more builds in on time")
  expect report.contains("  Sam  Paint floor, Gild frame, Paint flats\n")
  expect report == saved_report("dropped_leaves_orders")
}
