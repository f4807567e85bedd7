// set-ready PLAN [--runs N] [--seed N]
//
// Simulates a theater's set build many times, and prints the chance of making load-in.
import cli
import io
import system
import ./draws
import ./forecast { Runs }
import ./network
import ./plan
import ./report
import ./schedule

// Nothing is drawn for a forecast until the whole plan has been accepted.
claim before draws.for_job(_, _, _, _) { plan.parse returned _ }

// Shows the chance that a set is built by load-in, and which jobs most often hold it up.
data Options {
  plan: cli.File,       // the shop's calendar and its jobs
  runs: Runs = 10_000,  // how many builds to simulate
  seed: Int = 1,        // the same seed gives the same draws
}

Options is cli.Cli { plan as "PLAN" }

fn run(options: Options) {
  parsed = plan.parse(io.read_text(options.plan.path()))
  outlook = forecast.simulate_builds(parsed.build, options.runs, options.seed)
  io.write_stdout(report.describe(parsed, options.seed, outlook))
}

fn circle_text(names: [Text]) -> Text {
  [first, ..] = names else panic("a circle has a job")
  waited_for = (names[1..] + [first]).map(name => "\"{name}\"").join(", which waits for ")
  "jobs wait in a circle: \"{first}\" waits for {waited_for}"
}

fn draw_problem_text(problem: draws.Problem) -> Text {
  match problem {
    :not_finite(draw) => "Python drew {draw}, which isn't a finite number"
    :out_of_bounds(draw) => "Python drew {draw}, which isn't between 0 and 1"
    :wrong_count(count) => "Python gave the wrong number of draws ({count})"
    :failed(message) => "Python failed: {message}"
    :no_answer => "Python gave no answer"
  }
}

// Prints each message on standard error, and returns the exit code.
fn refuse(exit_code: u8, messages: [Text]) -> u8 {
  for message in messages { Log.line("set-ready: {system.unquoted_line(message)}") }
  exit_code
}

fn main() -> u8 {
  options = cli.read<Options>("set-ready") catch e { return cli.report(e) }
  file = options.plan.text()
  run(options) catch failure {
    return match failure {
      plan.Mistake(mistake) => {
        place = if mistake.line is some(line) { "{file}:{line}" } else { "{file}" }
        refuse(1, ["{place}: {mistake.message}"])
      }
      network.Circles(circles) =>
        refuse(1, circles.names.map(names => "{file}: {circle_text(names)}"))
      schedule.PastYear9999(_) => refuse(1, ["{file}: the build can run past the year 9999"])
      io.Error(error) => refuse(2, ["{error.unquoted()}"])
      draws.Problem(problem) => refuse(3, [draw_problem_text(problem)])
    }
  }

  0
}
