import ./fixtures { build_from, fixed_job, march }
import ./main { run_command, weekend_plan }

fn shorten(requests: [Text]) -> Shortening {
  jobs = [fixed_job("Weld", :crew, 16), fixed_job("Dry", :drying, 48), fixed_job("E=mc²", :crew, 1)]
  parse(build_from(march(1, 9), jobs), requests)
}

test "each amount is read in the days of its own job" {
  shortening = shorten(["dry = 1d", "Weld=1d"])
  expect shortening.cuts == [:minutes(480), :minutes(1440), :nothing]
  expect shortening.summary == ["Dry by 1d", "Weld by 1d"]
  expect shorten(["E=mc²=25%"]).cuts == [:nothing, :nothing, :percent(25)]
}

test "a day that is cut from a job is one of this shop's shifts" {
  evenings = calendar.Calendar([true; 7], Shift { opens: 18 * 60, closes: 22 * 60 }, [])
  build = build_from(march(1, 18), [fixed_job("Weld", :crew, 16)], evenings)
  expect parse(build, ["Weld=1d"]).cuts == [:minutes(240)]
}

fn refusal(requests: [Text]) -> Text {
  _ = shorten(requests) catch Refused(refused) { return refused.reason }
  "none"
}

test "a request that makes no sense is refused" {
  expect refusal(["Weld"]) == "expected JOB=AMOUNT"
  expect refusal(["Sew=1h"]) == "the plan has no such job"
  expect refusal(["Weld=1h", "weld=2h"]) == "that job is already shortened"
  expect refusal([each("Weld=2", "Weld=-1h", "Weld=101%", "Weld=")])
    == "expected an amount such as 90min, 6h, 1.5d or 25%"
  expect refusal(["Weld=17h"]) == "that's more than the job takes at its worst"
  expect refusal(["Weld=16h"]) == "none"
}

test "shortening a job that isn't in the plan is refused" {
  expect run_command(weekend_plan, ["--shorten", "Sew=1h"]).refusal(2)
    == `--shorten "Sew=1h": the plan has no such job`
}

test "a cut is compared with the job's worst in this shop's shifts" {
  text = """
    start: 2027-03-01
    load-in: 2027-03-12
    hours: 18:00 to 22:00
    job: Weld staircase
      takes: 1d 2d 3d
    """

  expect run_command(text, ["--shorten", "Weld staircase=13h"]).refusal(2)
    == `--shorten "Weld staircase=13h": that's more than the job takes at its worst`
}
