// Crew work takes at least a minute of the shop's hours, unless it's a marker or it's dropped.
import ./beta { Beta }
import ./main { report_of, saved_report }

// The floor is dry at 03:00 on Saturday, and the shop is shut until Monday.
const wet_floor = """
  start: 2027-03-05
  job: Paint floor
    takes: 6h 6h 6h
  job: Floor dries
    after: Paint floor
    dries: 12h 12h 12h

  """

// Load-in is that same Saturday evening.
fn saturday_truck(takes: Str) -> Text {
  "load-in: 2027-03-06 18:00\n{wet_floor}job: Load truck\nafter: Floor dries\ntakes: {takes}\n"
}

test "a truck isn't loaded with the shop shut when a cut takes off all that was drawn" {
  report = report_of(saturday_truck("1h 2h 4h"), ["--shorten", "Load truck=2h"])
  expect report.contains("gets 0 more builds in on time")
  expect report == saved_report("cut_takes_all_drawn")
}

test "a crew job that's drawn as 0 minutes still waits for the crew" {
  touch_up = "job: Touch up\nafter: Floor dries\ntakes: 0min 0min 10min"
  report = report_of("load-in: 2027-03-08\n{wet_floor}{touch_up}", ["--runs", "1000"])
  expect report.contains("50% of builds by  Mon 2027-03-08 09:01\n")
  expect report == saved_report("drawn_as_nothing")
}

test "a percentage that rounds a crew job down to nothing leaves it a minute" {
  options: List<Text> = ["--runs", "100", "--shorten", "Load truck=99%"]
  report = report_of(saturday_truck("30min 30min 30min"), options)
  expect report.contains("95% of builds by  Mon 2027-03-08 09:30  Mon 2027-03-08 09:01\n")
  expect report == saved_report("cut_rounds_to_nothing")
}

test "a job that's cut by its worst or by 100% is dropped, and doesn't wait for the crew" {
  text = saturday_truck("1h 2h 4h") + "job: Strap load\nafter: Load truck\ntakes: 10min 20min 1h"
  cuts: List<Text> = ["--shorten", "Load truck=4h", "--shorten", "Strap load=100%"]
  report = report_of(text, cuts + ["--runs", "100"])
  expect report.contains("95% of builds by  Mon 2027-03-08 12:23  Sat 2027-03-06 03:00\n")
  expect report == saved_report("dropped_with_shop_shut")
}

test "drying can shrink to nothing, and a marker doesn't wait for the crew" {
  text = """
    start: 2027-03-05
    job: Paint floor
      takes: 1d 1d 1d
    job: Floor dries
      after: Paint floor
      dries: 1h 2h 4h
    job: Floor ready
      after: Floor dries
      takes: 0min 0min 0min
    load-in: 2027-03-05 17:00
    """

  report = report_of(text, ["--runs", "1000", "--shorten", "Floor dries=2h"])
  expect report.contains("gets 442 more builds in on time")
  expect report == saved_report("drying_and_marker")
}

test "whatever is drawn or cut, only drying, a marker or a dropped job ends with the shop shut" {
  word = each("takes", "dries")
  (best, worst) = each((0, 0), (0, 1), (1, 1), (0, 3), (2, 3))
  cut = each("0%", "50%", "99%", "100%", "0min", "{worst / 2}min", "{worst}min")
  Beta.draw.answer_next(:ok([0.0, 0.1, 0.5, 1.0]))
  saturday = "start: 2027-03-06\nload-in: 2027-03-08 9:00\n"
  text = "{saturday}job: a\n{word}: {best}min {best}min {worst}min"
  report = report_of(text, ["--runs", "4", "--shorten", "a={cut}"])

  needs_crew = word == "takes" and worst > 0
  is_dropped = cut == "100%" or cut == "{worst}min"
  [planned, shortened] =
    report.lines().filter(line => line.ends_with(" builds")) else panic("each side has a headline")
  expect planned.ends_with(if needs_crew { " 0 of 4 builds" } else { " 4 of 4 builds" })
  expect shortened.ends_with(
    if needs_crew and not is_dropped { " 0 of 4 builds" } else { " 4 of 4 builds" }
  )
}
