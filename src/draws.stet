// Gets seeded draws from Python, checks them, and scales them to a job's estimate.
import tasks
import ./beta { Beta }
import ./network { Estimate, Job }
import ./timeline { Minutes }

const billion = 1_000_000_000

type Billionths = Int where 0 <= it <= billion

// How far a job's duration is from its best toward its worst. Only `checked` makes one.
pub type Draw { billionths: Billionths }

pub type Problem =
  | not_finite(F64)
  | out_of_bounds(F64)
  | wrong_count(Int)
  | failed(Text)
  | no_answer

pub fn Draw.checked(fraction: F64) -> Draw {
  claim succeeds == (fraction.is_finite() and 0.0 <= fraction <= 1.0)
  claim never panics

  // A draw keeps its value, to a billionth.
  claim if succeeds {
    F64(result.billionths) <= fraction * 1e9 < F64(result.billionths + 1)
  }

  if not fraction.is_finite() { fail Problem.not_finite(fraction) }
  if fraction < 0.0 or fraction > 1.0 { fail Problem.out_of_bounds(fraction) }
  Draw { billionths: (fraction * F64(billion)).to_int(0, billion) else panic("it's in bounds") }
}

// The duration that this draw stands for, to the nearest minute.
pub fn Draw.scaled_to(self, estimate: Estimate) -> Minutes {
  claim estimate.best <= result <= estimate.worst
  claim 2
      * ((result - estimate.best) * billion - (estimate.worst - estimate.best) * @billionths).abs()
    <= billion
  claim never panics

  spread = estimate.worst - estimate.best
  estimate.best + (spread * @billionths + billion / 2) / billion
}

// How long the job takes in a build that has this draw.
pub fn Draw.duration_of(self, job: Job) -> Minutes {
  spec drawn = @scaled_to(job.estimate)
  claim result == if drawn == 0 { job.least_duration() } else { drawn }
  claim job.estimate.best <= result <= job.estimate.worst

  max(@scaled_to(job.estimate), job.least_duration())
}

// The alpha and beta of the PERT distribution, which peaks at the likeliest duration, and whose
// mean is (best + 4 * likeliest + worst) / 6.
fn shape(estimate: Estimate) -> (F64, F64) {
  spread = estimate.worst - estimate.best

  // With no spread, every draw gives the same duration, so any shape will do.
  peak = if spread == 0 { 0.5 } else { F64(estimate.likeliest - estimate.best) / F64(spread) }
  (1.0 + 4.0 * peak, 5.0 - 4.0 * peak)
}

// Draws are fetched this many at a time, so that no call outlasts its time limit. Changing it
// changes every seed's draws.
pub const batch_size = 1000

pub type BatchCount = Int where 0 <= it <= batch_size

// One batch of a job's draws. Each job has its own stream, which goes by its name, so adding,
// moving or changing other jobs leaves its luck alone. However Python lets it down, this fails with
// a Problem.
pub fn for_job(job: Job, seed: Int, batch: Int, count: BatchCount) -> List<Draw> {
  claim never uses Beta except [ask_python]
  claim ask_python.calls.size <= 1
  claim if succeeds {
    result.size == count and any ask_python(asked, asked_seed, asked_batch, _) returned drawn {
      asked == job and asked_seed == seed and asked_batch == batch and result == drawn
    }
  }

  // If Python's process dies, the call that's waiting for it panics.
  tasks.isolated(() => ask_python(job, seed, batch, count)) catch tasks.StopReport(_) {
    fail Problem.no_answer
  }
}

fn ask_python(job: Job, seed: Int, batch: Int, count: BatchCount) -> List<Draw> {
  claim if succeeds { result.size == count }

  // Python is asked once. Its answer is used whole and in order, or else refused, so no bad draw is
  // skipped or replaced.
  claim Beta.draw.calls.size == 1
  claim succeeds
    == any Beta.draw(_, _, _, _) returned :ok(fractions) {
      fractions.size == count and every fraction in fractions { 0.0 <= fraction <= 1.0 }
    }

  claim if succeeds {
    any Beta.draw(_, _, _, _) returned :ok(fractions) {
      fractions.size == count
        and every at, fraction in fractions { result[at] == Draw.checked(fraction) }
    }
  }

  (alpha, beta) = shape(job.estimate)
  stream = "{seed}/{batch}/{job.name}"
  answer = tasks.cancel_when(() => Beta.draw(stream, alpha, beta, count), () => wait_a_minute())
  fractions = match answer {
    :ok(fractions) => fractions
    :failed(error) => fail Problem.failed("{error.message}")
    // When the minute is up, the call is canceled. Every call that waits may also give
    // `:timed_out`, even with no limit of its own, since a deadline further out would apply to it.
    :canceled | :timed_out | :malformed => fail Problem.no_answer
  }

  if fractions.size != count { fail Problem.wrong_count(fractions.size) }
  fractions.map(fraction => Draw.checked(fraction))
}

// Python's time limit. It's counted a second at a time, so that suspending the program uses up at
// most a second of it, however long the pause is.
fn wait_a_minute() {
  for _ in 0..60 {
    if tasks.sleep(1s) is not :woke { return }
  }
}
