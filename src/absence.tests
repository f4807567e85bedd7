import ./main { labels_under, report_of, saved_report }

const title = "How often a critical job waited for someone who was away"

test "when the wait is for someone who's away, the report says who" {
  text = """
    start: 2027-03-01
    load-in: 2027-03-24
    person: Dana
      away: 2027-03-01 to 2027-03-19
    job: Buy bolts
      takes: 1h 2h 3h
    job: Cut steel
      takes: 3d 5d 8d
    job: Weld
      who: Dana
      after: Buy bolts, Cut steel
      takes: 1d 2d 4d
    """

  report = report_of(text)
  expect report.contains("who was away\n  Dana    100% ")
  expect report == saved_report("waiting_for_dana")
}

test "only a critical job's lost working time counts as a wait, on each side" {
  text = """
    start: 2027-03-01
    load-in: 2027-03-10
    person: Lee
      away: 2027-03-01
    person: Sam
      works: Mon to Thu
      away: 2027-03-05 to 2027-03-07
    person: Dana
      away: 2027-03-08
    job: Frame flats
      who: Sam
      takes: 3d 4d 7d
    job: Weld staircase
      who: Dana
      takes: 3d 5d 8d
    job: Buy casters
      who: Lee
      takes: 1h 2h 3h
    """

  report = report_of(text, ["--runs", "2000", "--shorten", "Frame flats=2d"])
  expect labels_under(title, report) == ["Dana"]
  expect report == saved_report("waits_on_each_side")
}

test "two people who are away in the same minute both count, but a dropped job needs nobody" {
  text = """
    start: 2027-03-01
    load-in: 2027-03-05
    person: Lee
      away: 2027-03-02
    person: Dana
      away: 2027-03-02 to 2027-03-03
    job: Trial fit
      who: Dana, Lee
      takes: 4h 1d 2d
    job: Paint floor
      takes: 1d 2d 3d
    """

  report = report_of(text, ["--runs", "2000", "--shorten", "Trial fit=100%"])
  expect labels_under(title, report) == ["Lee", "Dana"]
  expect report == saved_report("two_people_away")
}

test "one lost minute is a wait, and a day away that costs the job nothing isn't" {
  // Dana's job is ready as the primer is done. She's never in on Wednesdays.
  (shop, primer, weld, away, is_wait) = each(
    ("", "479min", "1h", "2027-03-01", true),
    ("", "480min", "1h", "2027-03-01", false),
    ("", "1h", "420min", "2027-03-02", false),
    ("", "1h", "421min", "2027-03-02", true),
    ("", "1h", "9d", "2027-03-03, 2027-03-06 to 2027-03-07", false),
    ("work calls: 2027-03-03", "1h", "9d", "2027-03-03", true),
    ("work calls: 2027-03-07", "1h", "9d", "2027-03-06 to 2027-03-07", true),
    ("days off: 2027-03-02", "1h", "9d", "2027-03-02", false),
    ("", "4d", "1h", "2027-03-02, 2027-02-01 to 2027-03-05, 2027-03-01", true),
  )
  text = """
    start: 2027-03-01
    load-in: 2027-03-12
    {shop}
    person: Dana
      works: Thu to Tue
      away: {away}
    job: Prime
      takes: {primer} {primer} {primer}
    job: Weld
      after: Prime
      who: Dana
      takes: {weld} {weld} {weld}
    """

  report = report_of(text, ["--runs", "1"])
  expect report.contains("who was away\n  Dana    100% ") == is_wait
}

test "a call that someone is away for counts as a wait for them" {
  text = """
    start: 2027-03-05
    load-in: 2027-03-08 13:00
    work calls: 2027-03-06
    person: Dana
      away: 2027-03-06
    person: Sam
      works: Mon to Thu
    job: Weld staircase
      who: Dana
      takes: 4h 1d 2d
    job: Paint flats
      who: Sam
      takes: 4h 1d 2d
    """

  report = report_of(text, ["--runs", "2000"])
  expect report.contains("who was away\n  Dana   41.6% ")
  expect report == saved_report("away_for_a_call")
}
