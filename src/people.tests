import ./fixtures { DayOfMarch, days_of_march, march, nine_to_five }

fn days(first: Int, last: Int) -> DayRange {
  DayRange { first: march(first, 0) / 1440, last: march(last, 0) / 1440 }
}

// The shop is shut on Monday the 8th.
fn teams(calls: [DayOfMarch] = []) -> Teams {
  Teams(nine_to_five([days(8, 8).first], days_of_march(calls)), [
    Person {
      name: "Dana",
      works: [true, true, true, true, false, true, false],
      away: [days(2, 2)],
    },
    Person { name: "Sam", works: [true; 7], away: [days(4, 4), days(1, 2)] },
    Person { name: "Lee", works: [false, false, false, false, true, true, false], away: [] },
  ])
}

// The first days of March on which a job for these people would move.
fn first_days_in(edit teams: Teams, who: [Size]) -> List<Int>? {
  calendar = try teams.calendar_for(who)
  [1, 2, 3].map(shifts => {
    done = calendar.finish(:crew, shifts * 480, march(1, 0)) else panic("it's done in March")
    (done - march(1, 0)) / 1440 + 1
  })
}

test "people are in together only when the shop is open and each of them is in" {
  var teams = teams()
  for _ in 0..2 {
    expect first_days_in(edit teams, [0]) == [1, 3, 4]
    expect first_days_in(edit teams, [1]) == [3, 5, 9]
    expect first_days_in(edit teams, [0, 1]) == [3, 9, 10]
    expect first_days_in(edit teams, [1, 2]) == [5, 12, 19]
  }
}

test "people who only share a day on which the shop is shut have no calendar" {
  var teams = teams()
  expect teams.calendar_for([0, 2]) is none
}

test "a call brings people in on any weekday, even one of the shop's days off" {
  var teams = teams([3, 7, 8])
  expect first_days_in(edit teams, [2]) == [3, 5, 7]
  expect first_days_in(edit teams, [0, 1]) == [3, 7, 8]
}

test "a call doesn't bring in someone who's away" {
  var teams = teams([2, 4])
  expect first_days_in(edit teams, [2]) == [2, 4, 5]
  expect first_days_in(edit teams, [0]) == [1, 3, 4]
  expect first_days_in(edit teams, [1, 2]) == [5, 12, 19]
}

test "calls don't make up for having no weekday in common" {
  var teams = teams([5, 6])
  expect teams.calendar_for([0, 2]) is none
}
