import ./fixtures { build_from, estimated_job, fixed_job, march }

const monday = march(1, 9)

// Each is as likely as not to be done in a day.
const frame = estimated_job("frame", :crew, [0, 480, 960])
const weld = estimated_job("weld", :crew, [0, 480, 960])

test "ends and critical jobs are counted, and ending right at the deadline is on time" {
  build = build_from(monday, [frame, weld])
  var forecast = Forecast(build)
  for (framing, welding) in [(240, 60), (60, 120), (60, 60), (180, 0)] {
    forecast.add(build, [framing, welding], build.lay_out([framing, welding]))
  }

  expect forecast.times_critical == [3, 2]
  expect forecast.done_by(march(1, 11)) == Share { count: 2, total: 4 }
  expect forecast.done_by(march(1, 10, 59)) == Share { count: 1, total: 4 }
  expect [1, 50, 51, 100].map(percent => forecast.percentile(percent))
    == [march(1, 10), march(1, 11), march(1, 12), march(1, 13)]
}

test "as many builds are simulated as were asked for, and jobs that always tie always count" {
  runs = each(1, 999, 1000, 1001, 2500)
  build = build_from(monday, [fixed_job("frame", :crew, 3), fixed_job("weld", :crew, 3)])
  forecast = simulate_builds(build, runs, 1)
  expect forecast.ends == List.filled(runs, march(1, 12))
  expect forecast.times_critical == [runs, runs]
}

test "two independent jobs with even odds are both done a quarter of the time" {
  forecast = simulate_builds(build_from(monday, [frame, weld]), 10_000, 1)
  expect 2350 <= forecast.done_by(march(1, 17)).count <= 2650
  expect forecast.times_critical.all(count => 4850 <= count <= 5150)
  expect forecast.ends[..batch_size] != forecast.ends[batch_size..2 * batch_size]
}

test "a job's draws don't depend on the other jobs, or on the number of builds" {
  alone = simulate_builds(build_from(monday, [weld]), 1200, 7)
  beside = simulate_builds(build_from(monday, [fixed_job("sweep", :crew, 0), weld]), 1500, 7)
  expect beside.ends[..1200] == alone.ends
}
