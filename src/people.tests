import ./fixtures { DayOfMarch, days_of_march, march, nine_to_five }
import ./main { report_of, saved_report }

fn days(first: Int, last: Int) -> DayRange {
  DayRange { first: march(first, 0) / 1440, last: march(last, 0) / 1440 }
}

// The shop is shut on Monday the 8th.
fn teams(calls: [DayOfMarch] = []) -> Teams {
  Teams(nine_to_five([days(8, 8).first], days_of_march(calls)), [
    Person {
      name: "Dana",
      works: [true, true, true, true, false, true, false],
      away: [days(2, 2)],
    },
    Person { name: "Sam", works: [true; 7], away: [days(4, 4), days(1, 2)] },
    Person { name: "Lee", works: [false, false, false, false, true, true, false], away: [] },
  ])
}

// The first days of March on which a job for these people would move.
fn first_days_in(edit teams: Teams, who: [Size]) -> List<Int> {
  calendar = teams.team_of(who).calendar
  [1, 2, 3].map(shifts => {
    done = calendar.finish(:crew, shifts * 480, march(1, 0)) else panic("it's done in March")
    (done - march(1, 0)) / 1440 + 1
  })
}

test "people are in together only when the shop is open and each of them is in" {
  var teams = teams()
  for _ in 0..2 {
    expect first_days_in(edit teams, [0]) == [1, 3, 4]
    expect first_days_in(edit teams, [1]) == [3, 5, 9]
    expect first_days_in(edit teams, [0, 1]) == [3, 9, 10]
    expect first_days_in(edit teams, [1, 2]) == [5, 12, 19]
  }
}

test "people who only share a day on which the shop is shut have no calendar" {
  var teams = teams()
  expect teams.team_of([0, 2]) fails NoSharedWeekday {}
}

test "a call brings people in on any weekday, even one of the shop's days off" {
  var teams = teams([3, 7, 8])
  expect first_days_in(edit teams, [2]) == [3, 5, 7]
  expect first_days_in(edit teams, [0, 1]) == [3, 7, 8]
}

test "a call doesn't bring in someone who's away" {
  var teams = teams([2, 4])
  expect first_days_in(edit teams, [2]) == [2, 4, 5]
  expect first_days_in(edit teams, [0]) == [1, 3, 4]
  expect first_days_in(edit teams, [1, 2]) == [5, 12, 19]
}

test "calls don't make up for having no weekday in common" {
  var teams = teams([5, 6])
  expect teams.team_of([0, 2]) fails NoSharedWeekday {}
}

test "a job pauses while its welder is away, and another goes on" {
  text = """
    start: 2027-03-01
    load-in: 2027-03-05
    person: Dana
      away: 2027-03-02 to 2027-03-03
    job: Sew legs
      takes: 3d 3d 3d
    job: Weld staircase
      who: Dana
      takes: 2d 2d 2d
    """

  report = report_of(text, ["--runs", "1"])
  expect report.contains("  95% of builds by  Thu 2027-03-04 17:00\n")
  expect report.contains("  Weld staircase    100% ")
  expect report.contains("  Sew legs            0% ")
}

test "a job holds all its people while it pauses for one, and someone may have no jobs" {
  text = """
    start: 2027-03-01
    load-in: 2027-03-09 13:00
    person: Dana
      works: Mon to Thu, Sat
      away: 2027-03-02
      away: 2027-03-04
    person: Sam
    person: Lee
      away: 2027-03-01 to 2027-03-31
    job: Hang cyc
      who: sam, DANA
      takes: 2.5d 2.5d 2.5d
    job: Paint border
      who: Sam
      takes: 1d 1d 1d
    job: Sew legs
      takes: 6d 6d 6d
    """

  report = report_of(text, ["--runs", "10"])
  expect report.contains("95% of builds by  Tue 2027-03-09 13:00\n")
  expect report.contains("  Lee   (no jobs)\n")
  expect report == saved_report("job_holds_its_people")
}

const crew_plan: Str = embed "../examples/crew.plan"

test "three people build The Tempest" {
  expect report_of(crew_plan, ["--runs", "2000"]) == saved_report("crew")
}
