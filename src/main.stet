// set-ready PLAN [--runs N] [--seed N] [--shorten JOB=AMOUNT]...
//
// Simulates a theater's set build many times, and prints the chance of making load-in.
import cli
import io
import system
import ./beta
import ./comparison
import ./draws
import ./forecast { Runs }
import ./network
import ./plan
import ./report
import ./running_order
import ./schedule
import ./shortening

// Nothing is drawn for a forecast until the whole plan has been read, and its order settled.
claim before draws.for_job(_, _, _, _) { plan.parse returned _ and running_order.settle returned _ }

// There's no way to Python's draws but the one that checks them.
claim never uses beta.Beta except [draws.for_job]

// With or without --shorten, every draw is for the seed that was asked for.
claim before draws.for_job(_, seed, _, _) {
  any cli.read<Options>(_, _, _, _, _) returned options { seed == options.seed }
}

// In no forecast that's shown is a crew job finished without the crew, unless it's a marker or the
// manager dropped it.
claim before report.of_forecast(_, _, _, planned) {
  every at, _ in planned.build.network.jobs { planned.waits_for_crew(at) }
}

claim before report.of_comparison(_, _, _, _, compared) {
  every at, job in compared.planned.build.network.jobs {
    is_dropped = compared.cuts.get(at) == :percent(100)
      or compared.cuts.get(at) == :minutes(job.estimate.worst)
    compared.planned.waits_for_crew(at) and (is_dropped or compared.shortened.waits_for_crew(at))
  }
}

// In no forecast that's shown does anybody have two jobs going at once, or work while they're out.
claim before report.of_forecast(shown, _, _, planned) { planned.respects(shown.people) }

claim before report.of_comparison(shown, _, _, _, compared) {
  compared.planned.respects(shown.people) and compared.shortened.respects(shown.people)
}

// Whatever calls there are, no forecast that's shown counts on somebody who's away.
claim before report.of_forecast(shown, _, _, planned) { planned.spares_the_away(shown.people) }

claim before report.of_comparison(shown, _, _, _, compared) {
  compared.planned.spares_the_away(shown.people)
    and compared.shortened.spares_the_away(shown.people)
}

// Shows the chance that a set is built by load-in, and which jobs most often hold it up.
data Options {
  plan: cli.File,       // the shop's calendar and its jobs
  runs: Runs = 10_000,  // how many builds to simulate
  seed: Int = 1,        // the same seed gives the same draws
  shorten: List<Text>,  // compare the odds with a job cut by 6h, 1.5d or 25%, on the same draws
}

Options is cli.Cli { plan as "PLAN", shorten as "--shorten JOB=AMOUNT" }

fn make_report(options: Options) -> Text {
  // The build is settled from the plan that was read.
  claim before running_order.settle(settled) {
    last plan.parse returned parsed and settled == parsed
  }

  // What's reported is a forecast of that build and the cuts that were read, with the plan's
  // load-in, and the runs and the seed that were asked for.
  claim before report.of_forecast(shown, load_in, seed, planned) {
    last plan.parse returned parsed
      and load_in == parsed.load_in
      and last running_order.settle returned build
      and shown == build
      and seed == options.seed
      and planned.is_of(shown, options.runs, seed)
  }

  claim before report.of_comparison(shown, load_in, seed, _, compared) {
    last plan.parse returned parsed
      and load_in == parsed.load_in
      and last running_order.settle returned build
      and shown == build
      and seed == options.seed
      and compared.planned.is_of(shown, options.runs, seed)
      and last shortening.parse returned changes
      and compared.cuts == changes.cuts
      and compared.planned.build.is_staffed()
      and compared.shortened.build.is_staffed()
  }

  parsed = plan.parse(io.read_text(options.plan.path()))
  deadline = parsed.load_in

  // This takes the plan, so a large calendar isn't held twice.
  build = running_order.settle(parsed)
  if options.shorten.is_empty() {
    planned = forecast.simulate_builds(build, options.runs, options.seed)
    return report.of_forecast(build, deadline, options.seed, planned)
  }

  changes = shortening.parse(build, options.shorten)
  compared = comparison.compare(build, changes.cuts, options.runs, options.seed)
  report.of_comparison(build, deadline, options.seed, changes.summary, compared)
}

fn circle_text(names: [Text]) -> Text {
  [first, ..] = names else panic("a circle has a job")
  waited_for = (names[1..] + [first]).map(name => "\"{name}\"").join(", which waits for ")
  "jobs wait in a circle: \"{first}\" waits for {waited_for}"
}

fn past_year_9999_text(late: schedule.PastYear9999) -> Text {
  names = late.people
  clause = match names {
    [] => ""
    [only] => ", which needs {only},"
    [.., last] => ", which needs {names[..names.size - 1].join(", ")} and {last},"
  }

  "\"{late.job}\"{clause} can run past the year 9999"
}

fn draw_problem_text(problem: draws.Problem) -> Text {
  match problem {
    :not_finite(draw) => "Python drew {draw}, which isn't a finite number"
    :out_of_bounds(draw) => "Python drew {draw}, which isn't between 0 and 1"
    :wrong_count(count) => "Python gave the wrong number of draws ({count})"
    :failed(message) => "Python failed: {message}"
    :no_answer => "Python gave no answer"
  }
}

// Prints each message on standard error, and returns the exit code.
fn refuse(exit_code: u8, messages: [Text]) -> u8 {
  for message in messages { Log.line("set-ready: {system.unquoted_line(message)}") }
  exit_code
}

fn main() -> u8 {
  options = cli.read<Options>("set-ready") catch e { return cli.report(e) }
  file = options.plan.text()
  io.write_stdout(make_report(options)) catch failure {
    return match failure {
      plan.Mistake(mistake) => {
        place = if mistake.line is some(line) { "{file}:{line}" } else { "{file}" }
        refuse(1, ["{place}: {mistake.message}"])
      }
      network.Circles(circles) =>
        refuse(1, circles.names.map(names => "{file}: {circle_text(names)}"))
      schedule.PastYear9999(late) => refuse(1, ["{file}: {past_year_9999_text(late)}"])
      shortening.Refused(refused) =>
        refuse(2, ["--shorten \"{refused.request}\": {refused.reason}"])
      io.Error(error) => refuse(2, ["{error.unquoted()}"])
      draws.Problem(problem) => refuse(3, [draw_problem_text(problem)])
    }
  }

  0
}
