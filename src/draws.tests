// These tests call the real Python, unless they set its answer.

const skewed = Estimate { best: 60, likeliest: 120, worst: 660 }

fn job(name: Str) -> Job { Job { name, kind: :crew, estimate: skewed, waits_for: [] } }

fn five_draws(name: Str, seed: Int, batch: Int) -> List<Draw> { for_job(job(name), seed, batch, 5) }

test "the draws depend on the seed, the batch and the job, and on nothing else" {
  first = five_draws("weld", 1, 0)
  expect five_draws("weld", 2, 0) != first
  expect five_draws("weld", 1, 1) != first
  expect five_draws("paint", 1, 0) != first
  expect five_draws("weld", 1, 0) == first
}

test "durations have PERT's mean" {
  var total = 0
  for batch in 0..20 {
    total += for_job(job("weld"), 1, batch, 1000).sum(draw => draw.scaled_to(skewed))
  }

  expect 197 <= total / 20_000 <= 203  // (60 + 4 * 120 + 660) / 6 is 200.
}

test "the distribution leans toward the likeliest duration" {
  expect shape(Estimate { best: 0, likeliest: 0, worst: 8 }) == (1.0, 5.0)
  expect shape(Estimate { best: 2, likeliest: 3, worst: 6 }) == (2.0, 4.0)
  expect shape(Estimate { best: 0, likeliest: 8, worst: 8 }) == (5.0, 1.0)
  expect shape(Estimate { best: 4, likeliest: 4, worst: 4 }) == (3.0, 3.0)
}

test "a draw is scaled to the nearest minute, from the best to the worst" {
  expect [0.0, 0.0008, 0.0009, 0.5, 1.0].map(fraction => Draw.checked(fraction).scaled_to(skewed))
    == [60, 60, 61, 360, 660]
}

test "a draw that isn't finite is refused" {
  Beta.draw.answer_next(:ok([0.5, each(F64.nan(), F64.infinity(), -F64.infinity())]))
  expect for_job(job("weld"), 1, 0, 2) fails :not_finite(_)
}

test "a draw that's out of bounds is refused" {
  Beta.draw.answer_next(:ok([0.5, each(-1e-300, 1.0 + F64.epsilon())]))
  expect for_job(job("weld"), 1, 0, 2) fails :out_of_bounds(_)
}

test "too few draws, or too many, are refused" {
  Beta.draw.answer_next(:ok([0.5, 0.5]))
  expect for_job(job("weld"), 1, 0, each(1, 3)) fails :wrong_count(2)
}

test "a late answer is refused" {
  Beta.draw.answer_next(:timed_out)
  expect for_job(job("weld"), 1, 0, 2) fails :no_answer
}

test "an exception in Python comes back as a failure" {
  expect Beta.draw("weld", -1.0, 1.0, 1) is :failed(_)
}
