// These tests run the real main, with the real Python unless they say otherwise, on a fake disk.
import sim
import system { FakeDisk, FakeEnv, FakeLog, FakeStdout }
import ./beta { Beta }
import ./model { BusyShop, Luck, Production }

with Env = FakeEnv.new(),
  Fs, Disk = FakeDisk.new(),
  Log = FakeLog.new(),
  Stdout, Console = FakeStdout.new()

// From a Friday morning to noon on Monday.
pub const weekend = "start: 2027-03-05\nload-in: 2027-03-08 12:00\n"

pub const weekend_plan = weekend + """
  job: Paint floor
    takes: 2h 4h 8h
  job: Floor dries
    after: Paint floor
    dries: 1d 1d 1d
  job: Weld staircase
    takes: 4h 8h 12h
  job: Load truck
    after: Floor dries, Weld staircase
    takes: 2h 2h 2h
  """

// `errors` has the lines of standard error.
pub data Ending { exit_code: u8, output: Text, errors: List<Text> }

// Runs the real main on a fake disk, with `text` in a file named "plan". Only a simulated process
// can be suspended, so `can_pause` makes it one.
pub fn run_command(text: Str, options: [Text] = [], can_pause: Bool = false) -> Ending {
  with Env = FakeEnv.new(),
      Fs, Disk = FakeDisk.new(),
      Log = FakeLog.new(),
      Stdout, Console = FakeStdout.new() {
    Fs.files["plan"] = copy text.bytes
    Env.arguments = ["plan"]
    Env.arguments.extend(options)
    exit_code = if can_pause { sim.process(() => main()) else panic("it crashed") } else { main() }
    Ending { exit_code, output: Stdout.out.utf8_lossy(), errors: Log.lines }
  }
}

pub fn report_of(text: Str, options: [Text] = []) -> Text {
  ending = run_command(text, options)
  expect ending.exit_code == 0
  ending.output
}

// The one line with which the command refused, after its own name. It mustn't print a report.
pub fn Ending.refusal(self, exit_code: u8) -> Text {
  expect @exit_code == exit_code and @output == "" and @errors.size == 1
  @errors[0].strip_prefix("set-ready: ") else panic("a refusal begins with the command's name")
}

// The first word of each row of figures in one of a report's tables.
pub fn labels_under(title: Str, report: Str) -> List<Text> {
  (_, some(rest)) = report.cut_text("\n{title}\n") else return []
  rest.cut_text("\n\n").0
    .lines()
    .filter(line => line.contains("%"))
    .map(line => Text(line.trim().cut(' ').0))
}

const saved_reports = embed "reports/"

// A whole report, as it's kept in src/reports.
pub fn saved_report(name: Str) -> Text {
  (_, contents) = saved_reports.first_where(((file, _)) => file == "{name}.txt")
    else panic("no such report is saved")
  contents.utf8_lossy()
}

fn run_with(text: Str, options: [Text] = []) -> u8 {
  Fs.files["plan"] = copy text.bytes
  Env.arguments = ["plan"]
  Env.arguments.extend(options)
  main()
}

test "circles are named, and nothing is drawn or forecast" {
  circles = "job: Sew\ntakes: 1h 1h 1h\nafter: Sew"
  expect run_with("{weekend_plan.replace("8h\n", "8h\nafter: Load truck\n")}\n{circles}") == 1
  expect Log.lines == [
    `set-ready: plan: jobs wait in a circle: "Paint floor" waits for "Load truck", which waits for `
      + `"Floor dries", which waits for "Paint floor"`,
    `set-ready: plan: jobs wait in a circle: "Sew" waits for "Sew"`,
  ]
  expect Stdout.out == "" and Beta.draw.calls.is_empty()
}

test "a mistake is reported with its line" {
  expect run_with(weekend + "job: Sew\ntakes: 1h 1h 1h\nafter: Dye") == 1
  expect Log.lines == [`set-ready: plan:5: no job is named "Dye"`] and Stdout.out == ""
}

test "a line for the whole shop is refused below a job, and nothing is forecast" {
  march = "start: 2027-03-01\nload-in: 2027-03-12\n"
  weld = "job: Weld staircase\n"
  away = "  days off: 2027-03-03 to 2027-03-04\n"
  (text, line, word) = each(
    (
      "{march}\n{weld}{away}  takes: 3d 4d 7d\n\njob: Paint floor\n  takes: 6d 7d 9d\n",
      5,
      "days off",
    ),
    ("{march}\n{weld}takes: 3d 4d 7d\nworkdays: Mon to Sat\n", 6, "workdays"),
    ("{weld}  takes: 3d 4d 7d\n\n{march}hours: 9:00 to 21:00\n", 6, "hours"),
  )
  expect run_with(text) == 1 and Stdout.out == ""
  expect Log.lines == [
    "set-ready: plan:{line}: \"{word}\" is for the whole shop, "
      + `so it has to come above the first "job:" line`,
  ]
}

test "a mistake about people is reported with its line, and nothing is drawn or forecast" {
  weld = "job: Weld staircase\n  who: Dana, Lee\n  takes: 4d 6d 12d\n"
  fit = "job: Trial fit\n  who: Dana, Sam\n  takes: 4h 1d 2d\n"
  (rest, message) = each(
    (weld, `5: no person is named "Lee"`),
    ("  days off: 2027-03-10\n{weld.replace(", Lee", "")}", `4: "days off" is for the whole shop`),
    (
      "  works: Mon, Tue, Sat\nperson: Sam\n  works: Thu to Sat\n{fit}",
      "8: these people share no weekday",
    ),
  )
  expect run_with("start: 2027-03-01\nload-in: 2027-03-19\nperson: Dana\n{rest}") == 1
  expect Log.lines.size == 1 and Log.lines[0].starts_with("set-ready: plan:{message}")
  expect Stdout.out == "" and Beta.draw.calls.is_empty()
}

test "a build that would outlast the calendar is refused" {
  expect run_with(weekend + "job: Carve\ntakes: 3000000d 3000000d 3000000d") == 1
  expect Log.lines == [`set-ready: plan: "Carve" can run past the year 9999`]
}

test "when Sam leaves for good, the refusal names the job and Sam" {
  text = """
    start: 2027-03-01
    load-in: 2027-03-12
    person: Sam
      away: 2027-03-15 to 9999-12-31
    job: Paint
      who: Sam
      takes: 2d 5d 14d
    """

  expect run_with(text, each([], ["--shorten", "Paint=100%"])) == 1 and Stdout.out == ""
  expect Log.lines == [`set-ready: plan: "Paint", which needs Sam, can run past the year 9999`]
}

test "a refusal names a job that ran past 9999 though its waits didn't, and all its people" (
  busy: BusyShop,
  is_endless: [Bool; 7],
  is_likely: Bool,
) {
  // If the likeliest duration is endless too, the refusal comes while the order is being settled.
  production = busy.production()
  var lines = production.plan().lines().map(line => Text(line))
  for job in 0..7 {
    if not is_endless[job] { continue }
    at = lines.find("job: {job}") else panic("every job is listed")
    [word, best, likeliest, _] = lines[at + 1].words().list() else panic("its durations come next")
    lines[at + 1] = "{word} {best} {if is_likely { "3000000d" } else { likeliest }} 3000000d"
  }

  with Beta = Luck { quarters: [[4; 7]; model.builds] } {
    expect run_with(lines.join("\n"), ["--runs", "{model.builds}"])
      == if is_endless.has(true) { 1 } else { 0 }
  }

  if is_endless.has(true) {
    expect production.refusals(is_endless).any(right => Log.lines == ["set-ready: plan: {right}"])
  }
}

test "a job that can't begin isn't named while one that's ahead of it runs past 9999" {
  text = """
    person: Sam
    person: Dana
      away: 2027-03-01 to 9999-12-31
    job: Raise wall
      who: Dana, Sam
      takes: 1h 1h 1h
    job: Carve
      who: Sam
      takes: LENGTH LENGTH LENGTH
    """

  (length, named) =
    each(("1d", `"Raise wall", which needs Sam and Dana`), ("3000000d", `"Carve", which needs Sam`))
  expect run_with(weekend + text.replace("LENGTH", length)) == 1
  expect Log.lines == ["set-ready: plan: {named}, can run past the year 9999"]
}

test "a mistake in the whole plan has no line" {
  expect run_with(weekend) == 1 and Log.lines == ["set-ready: plan: it has no jobs"]
}

test "a missing plan is reported" {
  Env.arguments = ["nowhere"]
  expect main() == 2 and Log.lines == ["set-ready: nowhere: no such file or folder"]
}

test "at least one build has to be simulated" {
  expect run_with(weekend_plan, ["--runs", "0"]) == 2 and Stdout.out == ""
}
