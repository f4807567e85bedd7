// A plan that can run past the last date gets no forecast, and the refusal names a job.
import ./beta { Beta }
import ./main { report_of, run_command, saved_report, weekend }
import ./model { BusyShop, Luck }

test "a build that would outlast the calendar is refused" {
  expect run_command(weekend + "job: Carve\ntakes: 3000000d 3000000d 3000000d").refusal(1)
    == `plan: "Carve" can run past the year 9999`
}

test "when Sam leaves for good, the refusal names the job and Sam" {
  text = """
    start: 2027-03-01
    load-in: 2027-03-12
    person: Sam
      away: 2027-03-15 to 9999-12-31
    job: Paint
      who: Sam
      takes: 2d 5d 14d
    """

  expect run_command(text, each([], ["--shorten", "Paint=100%"])).refusal(1)
    == `plan: "Paint", which needs Sam, can run past the year 9999`
}

test "a refusal names a job that ran past 9999 though its waits didn't, and all its people" (
  busy: BusyShop,
  is_endless: [Bool; 7],
  is_likely: Bool,
) {
  // If the likeliest duration is endless too, the refusal comes while the order is being settled.
  production = busy.production()
  var lines = production.plan().lines().map(line => Text(line))
  for job in 0..7 {
    if not is_endless[job] { continue }
    at = lines.find("job: {job}") else panic("every job is listed")
    [word, best, likeliest, _] = lines[at + 1].words().list() else panic("its durations come next")
    lines[at + 1] = "{word} {best} {if is_likely { "3000000d" } else { likeliest }} 3000000d"
  }

  ending = with Beta = Luck { quarters: [[4; 7]; model.builds] } {
    run_command(lines.join("\n"), ["--runs", "{model.builds}"])
  }

  if is_endless.has(true) {
    expect production.refusals(is_endless).map(right => "plan: {right}").has(ending.refusal(1))
  } else {
    expect ending.exit_code == 0
  }
}

test "a job that can't begin isn't named while one that's ahead of it runs past 9999" {
  text = """
    person: Sam
    person: Dana
      away: 2027-03-01 to 9999-12-31
    job: Raise wall
      who: Dana, Sam
      takes: 1h 1h 1h
    job: Carve
      who: Sam
      takes: LENGTH LENGTH LENGTH
    """

  (length, named) =
    each(("1d", `"Raise wall", which needs Sam and Dana`), ("3000000d", `"Carve", which needs Sam`))
  expect run_command(weekend + text.replace("LENGTH", length)).refusal(1)
    == "plan: {named}, can run past the year 9999"
}

test "a plan with no `who` may need its calls to finish" {
  text = """
    start: 2027-03-01
    load-in: 2027-03-12
    days off: 2027-03-02 to 9999-12-31
    work calls: 2027-03-06 to 2027-03-07
    person: Sam
    job: Trial fit
      takes: 2d 2d 2d
    """

  report = report_of(text, ["--runs", "100"])
  expect report.contains("95% of builds by  Sat 2027-03-06 17:00\n")
  expect report == saved_report("calls_beat_9999")
}

test "a plan with a `who` has to finish without its calls, and its people are named as listed" {
  text = """
    start: 2027-03-01
    load-in: 2027-03-12
    days off: 2027-03-02 to 9999-12-31
    work calls: 2027-03-06 to 2027-03-07
    person: Dana
    person: Lee
    person: Sam
    job: Trial fit
      who: Sam, Dana, Lee
      takes: 2d 2d 2d
    """

  expect run_command(text).refusal(1)
    == `plan: "Trial fit", which needs Dana, Lee and Sam, can run past the year 9999`
}

test "of two jobs that run past 9999 in a drawn build, the first listed is named, whichever began" {
  text = """
    person: Dana
    person: Sam
      works: Mon
    job: Paint
      who: Sam
      takes: 1h 1h 3000000d
    job: Carve
      who: Dana
      takes: 1h 1h 3000000d
    """

  for _ in 0..2 { Beta.draw.answer_next(:ok([1.0])) }
  expect run_command(weekend + text, ["--runs", "1"]).refusal(1)
    == `plan: "Paint", which needs Sam, can run past the year 9999`
}
