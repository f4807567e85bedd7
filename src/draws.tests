// These tests call the real Python, unless they set its answer or use a stand-in from beta.tests.
import sim
import ./beta { Fault, FaultyPython, SlowPython }
import ./fixtures { estimated_job }
import ./main { run_command, weekend_plan }

const weld = estimated_job("weld", :crew, [60, 120, 660])

fn five_draws(name: Str, seed: Int, batch: Int) -> List<Draw> {
  for_job(Job { ..weld, name }, seed, batch, 5)
}

test "the draws depend on the seed, the batch and the job, and on nothing else" {
  first = five_draws("weld", 1, 0)
  expect five_draws("weld", 2, 0) != first
  expect five_draws("weld", 1, 1) != first
  expect five_draws("paint", 1, 0) != first
  expect five_draws("weld", 1, 0) == first
}

test "no two seeds, batches or jobs share a stream, however alike they look" {
  long = "Frame and skin the stage-left flat, ".repeat(10)
  for seed in [Int.min_value(), -1, 0, 1, 11, 1 + (1 << 32), Int.max_value()] {
    for batch in [0, 1, 10, 11, 101, 1001, 65_537] {
      for name in ["1", "11", "1/1", "a1", "a 1", "{long}1", "{long}2"] {
        _ = for_job(Job { ..weld, name }, seed, batch, 0)
      }
    }
  }

  expect Set.of(Beta.draw.calls.map(call => Text(call.args.stream))).size == 7 * 7 * 7
}

test "durations have PERT's mean" {
  var total = 0
  for batch in 0..20 {
    total += for_job(weld, 1, batch, 1000).sum(draw => draw.scaled_to(weld.estimate))
  }

  expect 197 <= total / 20_000 <= 203  // (60 + 4 * 120 + 660) / 6 is 200.
}

// The chance that a job takes at most each number of minutes, up to its worst. It adds up the
// textbook's PERT density a minute at a time, and shares nothing with `shape` or with Python.
fn pert_chances(estimate: Estimate) -> List<F64> {
  (best, likeliest, worst) = (F64(estimate.best), F64(estimate.likeliest), F64(estimate.worst))
  var so_far = List.filled(estimate.best + 1, 0.0), total = 0.0
  for minute in estimate.best..estimate.worst {
    middle = F64(minute) + 0.5
    rise = (middle - best).pow(4.0 * (likeliest - best) / (worst - best))
    fall = (worst - middle).pow(4.0 * (worst - likeliest) / (worst - best))
    total += rise * fall
    so_far.push(total)
  }

  so_far.map(area => area / total)
}

// Of 20,000 fair draws, the share that's done by some minute is 2 points off for fewer than one
// seed in a million (the Dvoretzky-Kiefer-Wolfowitz bound).
test "durations have PERT's whole distribution, and so its spread" {
  likeliest = each(60, 460, 3060, 4260, 6060)
  estimate = Estimate { best: 60, likeliest, worst: 6060 }
  var times_drawn = List.filled(estimate.worst + 1, 0)
  for batch in 0..20 {
    for draw in for_job(Job { ..weld, estimate }, 1, batch, 1000) {
      times_drawn[draw.scaled_to(estimate)] += 1
    }
  }

  var done = 0, widest_gap = 0.0
  for minutes, chance in pert_chances(estimate) {
    done += times_drawn[minutes]
    widest_gap = max(widest_gap, (F64(done) / 20_000.0 - chance).abs())
  }

  expect widest_gap < 0.02
}

test "the distribution leans toward the likeliest duration" {
  expect shape(Estimate { best: 0, likeliest: 0, worst: 8 }) == (1.0, 5.0)
  expect shape(Estimate { best: 2, likeliest: 3, worst: 6 }) == (2.0, 4.0)
  expect shape(Estimate { best: 0, likeliest: 8, worst: 8 }) == (5.0, 1.0)
  expect shape(Estimate { best: 4, likeliest: 4, worst: 4 }) == (3.0, 3.0)
}

test "a draw is scaled to the nearest minute, from the best to the worst" {
  expect [0.0, 0.0008, 0.0009, 0.5, 1.0].map(
    fraction => Draw.checked(fraction).scaled_to(weld.estimate)
  ) == [60, 60, 61, 360, 660]
}

test "a draw that isn't finite is refused" {
  Beta.draw.answer_next(:ok([0.5, each(F64.nan(), F64.infinity(), -F64.infinity())]))
  expect for_job(weld, 1, 0, 2) fails :not_finite(_)
}

test "a draw that's out of bounds is refused" {
  Beta.draw.answer_next(:ok([0.5, each(-1e-300, 1.0 + F64.epsilon())]))
  expect for_job(weld, 1, 0, 2) fails :out_of_bounds(_)
}

test "too few draws, or too many, are refused" {
  Beta.draw.answer_next(:ok([0.5, 0.5]))
  expect for_job(weld, 1, 0, each(1, 3)) fails :wrong_count(2)
}

test "a late answer is refused" {
  Beta.draw.answer_next(:timed_out)
  expect for_job(weld, 1, 0, 2) fails :no_answer
}

test "an exception in Python comes back as a failure" {
  expect Beta.draw("weld", -1.0, 1.0, 1) is :failed(_)
}

test "however and whenever Python lets a forecast down, the command says how and exits with 3" {
  sim.allow_panics(1)
  options: List<Text> = ["--runs", "1001"] + each([], ["--shorten", "Weld staircase=1h"])
  (fault, batch) = (each(Fault.all), each(0, 1))
  job = each("Paint floor", "Floor dries", "Weld staircase", "Load truck")
  with Beta = FaultyPython { fault, batch, job } {
    refusal = run_command(weekend_plan, options).refusal(3)
    match fault {
      :killed | :late | :broken => expect refusal == "Python gave no answer"
      :raises => expect refusal.starts_with("Python failed: ")
      :not_finite => expect refusal == "Python drew NaN, which isn't a finite number"
      :out_of_bounds => expect refusal == "Python drew 1.5, which isn't between 0 and 1"
      :too_few => expect refusal == "Python gave the wrong number of draws ({[999, 0][batch]})"
    }
  }
}

fn report_with(python: SlowPython, options: [Text]) -> Text {
  with Beta = python {
    ending = run_command(weekend_plan, options, can_pause: true)
    expect ending.exit_code == 0
    ending.output
  }
}

test "a run that's suspended for 65 seconds gives the same report" {
  python = SlowPython { batch: 0, job: "Weld staircase" }
  expect report_with(SlowPython { ..python, pauses: [65s] }, []) == report_with(python, [])
}

test "wherever, however long and however often a run is suspended, its report is the same" {
  options: List<Text> = ["--runs", "1001"] + each([], ["--shorten", "Weld staircase=1h"])
  python = SlowPython { batch: each(0, 1), job: each("Paint floor", "Load truck"), busy: 30s }
  pauses = List.filled(each(1, 2, 10), each(31s, 65s, 72h))
  expect report_with(SlowPython { ..python, pauses }, options) == report_with(python, options)
}

test "a Python that never answers still gets only a minute, apart from any pauses" {
  pauses = List.filled(each(0, 1, 3), 1h)
  began = Clock.monotonic()
  with Beta = SlowPython { batch: 0, job: "Floor dries", pauses, busy: 9999h } {
    expect run_command(weekend_plan, can_pause: true).refusal(3) == "Python gave no answer"
  }

  expect 55s <= Clock.monotonic() - began - 1h * pauses.size <= 61s
}
