// Runs the whole command for the other test files, and tests its command line. It uses the real
// Python, unless the test provides another. A subject's tests are in the file that's named for it.
import sim
import system { FakeDisk, FakeEnv, FakeLog, FakeStdout }

// From a Friday morning to noon on Monday.
pub const weekend = "start: 2027-03-05\nload-in: 2027-03-08 12:00\n"

pub const weekend_plan = weekend + """
  job: Paint floor
    takes: 2h 4h 8h
  job: Floor dries
    after: Paint floor
    dries: 1d 1d 1d
  job: Weld staircase
    takes: 4h 8h 12h
  job: Load truck
    after: Floor dries, Weld staircase
    takes: 2h 2h 2h
  """

// `errors` has the lines of standard error.
pub data Ending { exit_code: u8, output: Text, errors: List<Text> }

// Runs the real main on a fake disk, with `text` in a file named "plan". Only a simulated process
// can be suspended, so `can_pause` makes it one.
pub fn run_command(text: Str, options: [Text] = [], can_pause: Bool = false) -> Ending {
  with Env = FakeEnv.new(),
      Fs, Disk = FakeDisk.new(),
      Log = FakeLog.new(),
      Stdout, Console = FakeStdout.new() {
    Fs.files["plan"] = copy text.bytes
    Env.arguments = ["plan"]
    Env.arguments.extend(options)
    exit_code = if can_pause { sim.process(() => main()) else panic("it crashed") } else { main() }
    Ending { exit_code, output: Stdout.out.utf8_lossy(), errors: Log.lines }
  }
}

pub fn report_of(text: Str, options: [Text] = []) -> Text {
  ending = run_command(text, options)
  expect ending.exit_code == 0
  ending.output
}

// The one line with which the command refused, after its own name. It mustn't print a report.
pub fn Ending.refusal(self, exit_code: u8) -> Text {
  expect @exit_code == exit_code and @output == "" and @errors.size == 1
  @errors[0].strip_prefix("set-ready: ") else panic("a refusal begins with the command's name")
}

// The first word of each row of figures in one of a report's tables.
pub fn labels_under(title: Str, report: Str) -> List<Text> {
  (_, some(rest)) = report.cut_text("\n{title}\n") else return []
  rest.cut_text("\n\n").0
    .lines()
    .filter(line => line.contains("%"))
    .map(line => Text(line.trim().cut(' ').0))
}

const saved_reports = embed "reports/"

// A whole report, as it's kept in src/reports.
pub fn saved_report(name: Str) -> Text {
  (_, contents) = saved_reports.first_where(((file, _)) => file == "{name}.txt")
    else panic("no such report is saved")
  contents.utf8_lossy()
}

test "a missing plan is reported"
    with Env = FakeEnv.new(), Fs, Disk = FakeDisk.new(), Log = FakeLog.new() {
  Env.arguments = ["nowhere"]
  expect main() == 2 and Log.lines == ["set-ready: nowhere: no such file or folder"]
}

test "at least one build has to be simulated" {
  ending = run_command(weekend_plan, ["--runs", "0"])
  expect ending.exit_code == 2 and ending.output == ""
}
