// These tests run the real main, with the real Python unless they say otherwise, on a fake disk.
import sim
import system { FakeDisk, FakeEnv, FakeLog, FakeStdout }
import ./beta { Beta }
import ./model { BusyShop, Luck, Production }
import ./timeline { Minute }

with Env = FakeEnv.new(),
  Fs, Disk = FakeDisk.new(),
  Log = FakeLog.new(),
  Stdout, Console = FakeStdout.new()

// From a Friday morning to noon on Monday.
pub const weekend = "start: 2027-03-05\nload-in: 2027-03-08 12:00\n"

pub const weekend_plan = weekend + """
  job: Paint floor
    takes: 2h 4h 8h
  job: Floor dries
    after: Paint floor
    dries: 1d 1d 1d
  job: Weld staircase
    takes: 4h 8h 12h
  job: Load truck
    after: Floor dries, Weld staircase
    takes: 2h 2h 2h
  """

// `errors` has the lines of standard error.
pub data Ending { exit_code: u8, output: Text, errors: List<Text> }

// Runs the real main on a fake disk, with `text` in a file named "plan". Only a simulated process
// can be suspended, so `can_pause` makes it one.
pub fn run_command(text: Str, options: [Text] = [], can_pause: Bool = false) -> Ending {
  with Env = FakeEnv.new(),
      Fs, Disk = FakeDisk.new(),
      Log = FakeLog.new(),
      Stdout, Console = FakeStdout.new() {
    Fs.files["plan"] = copy text.bytes
    Env.arguments = ["plan"]
    Env.arguments.extend(options)
    exit_code = if can_pause { sim.process(() => main()) else panic("it crashed") } else { main() }
    Ending { exit_code, output: Stdout.out.utf8_lossy(), errors: Log.lines }
  }
}

pub fn report_of(text: Str, options: [Text] = []) -> Text {
  ending = run_command(text, options)
  expect ending.exit_code == 0
  ending.output
}

// The one line with which the command refused, after its own name. It mustn't print a report.
pub fn Ending.refusal(self, exit_code: u8) -> Text {
  expect @exit_code == exit_code and @output == "" and @errors.size == 1
  @errors[0].strip_prefix("set-ready: ") else panic("a refusal begins with the command's name")
}

// The first word of each row of figures in one of a report's tables.
pub fn labels_under(title: Str, report: Str) -> List<Text> {
  (_, some(rest)) = report.cut_text("\n{title}\n") else return []
  rest.cut_text("\n\n").0
    .lines()
    .filter(line => line.contains("%"))
    .map(line => Text(line.trim().cut(' ').0))
}

const saved_reports = embed "reports/"

// A whole report, as it's kept in src/reports.
pub fn saved_report(name: Str) -> Text {
  (_, contents) = saved_reports.first_where(((file, _)) => file == "{name}.txt")
    else panic("no such report is saved")
  contents.utf8_lossy()
}

fn run_with(text: Str, options: [Text] = []) -> u8 {
  Fs.files["plan"] = copy text.bytes
  Env.arguments = ["plan"]
  Env.arguments.extend(options)
  main()
}

// Each person's jobs, and when each build ends.
fn orders_and_ends(production: Production) -> (List<List<Text>>, List<Minute>) {
  build = plan.parse(production.plan()).build
  orders = List.filled_by(production.hands.size, person => {
    build.network.jobs.filter(job => job.who.has(person)).map(job => job.name)
  })

  with Beta = production.luck {
    (orders, forecast.simulate_builds(build, model.builds, 1).ends)
  }
}

test "adding a work call never changes a running order, or makes any build later" (busy: BusyShop) {
  production = busy.production()
  (orders, ends) = orders_and_ends(production)
  for day in 1..=14 {
    var called = copy production
    called.shop.calls.push(day)
    (called_orders, called_ends) = orders_and_ends(called)
    expect called_orders == orders
    for run, end in ends { expect called_ends[run] <= end }
  }
}

test "circles are named, and nothing is drawn or forecast" {
  circles = "job: Sew\ntakes: 1h 1h 1h\nafter: Sew"
  expect run_with("{weekend_plan.replace("8h\n", "8h\nafter: Load truck\n")}\n{circles}") == 1
  expect Log.lines == [
    `set-ready: plan: jobs wait in a circle: "Paint floor" waits for "Load truck", which waits for `
      + `"Floor dries", which waits for "Paint floor"`,
    `set-ready: plan: jobs wait in a circle: "Sew" waits for "Sew"`,
  ]
  expect Stdout.out == "" and Beta.draw.calls.is_empty()
}

test "a mistake is reported with its line" {
  expect run_with(weekend + "job: Sew\ntakes: 1h 1h 1h\nafter: Dye") == 1
  expect Log.lines == [`set-ready: plan:5: no job is named "Dye"`] and Stdout.out == ""
}

test "a line for the whole shop is refused below a job, and nothing is forecast" {
  march = "start: 2027-03-01\nload-in: 2027-03-12\n"
  weld = "job: Weld staircase\n"
  away = "  days off: 2027-03-03 to 2027-03-04\n"
  (text, line, word) = each(
    (
      "{march}\n{weld}{away}  takes: 3d 4d 7d\n\njob: Paint floor\n  takes: 6d 7d 9d\n",
      5,
      "days off",
    ),
    ("{march}\n{weld}takes: 3d 4d 7d\nworkdays: Mon to Sat\n", 6, "workdays"),
    ("{weld}  takes: 3d 4d 7d\n\n{march}hours: 9:00 to 21:00\n", 6, "hours"),
  )
  expect run_with(text) == 1 and Stdout.out == ""
  expect Log.lines == [
    "set-ready: plan:{line}: \"{word}\" is for the whole shop, "
      + `so it has to come above the first "job:" line`,
  ]
}

test "a mistake about people is reported with its line, and nothing is drawn or forecast" {
  weld = "job: Weld staircase\n  who: Dana, Lee\n  takes: 4d 6d 12d\n"
  fit = "job: Trial fit\n  who: Dana, Sam\n  takes: 4h 1d 2d\n"
  (rest, message) = each(
    (weld, `5: no person is named "Lee"`),
    ("  days off: 2027-03-10\n{weld.replace(", Lee", "")}", `4: "days off" is for the whole shop`),
    (
      "  works: Mon, Tue, Sat\nperson: Sam\n  works: Thu to Sat\n{fit}",
      "8: these people share no weekday",
    ),
  )
  expect run_with("start: 2027-03-01\nload-in: 2027-03-19\nperson: Dana\n{rest}") == 1
  expect Log.lines.size == 1 and Log.lines[0].starts_with("set-ready: plan:{message}")
  expect Stdout.out == "" and Beta.draw.calls.is_empty()
}

test "a call on Saturday makes Monday's load-in" {
  text = """
    start: 2027-03-04
    load-in: 2027-03-08 13:00
    work calls: 2027-03-06
    job: Frame flats
      takes: 3d 3d 3d
    job: Load truck
      after: Frame flats
      takes: 3h 3h 3h
    """

  expect run_with(text) == 0
  expect Stdout.out == """
    Chance of being ready for load-in on Mon 2027-03-08 13:00 (seed 1)
      As planned    100% ████████████████████  10,000 of 10,000 builds

    When the set is finished
      50% of builds by  Mon 2027-03-08 12:00
      80% of builds by  Mon 2027-03-08 12:00
      95% of builds by  Mon 2027-03-08 12:00

    Chance of being finished by the end of the day
      LOAD-IN ----->    100% ████████████████████
      Mon 2027-03-08    100% ████████████████████

    How often each job was critical
      Frame flats    100% ████████████████████
      Load truck     100% ████████████████████

    """
}

test "a call on Friday brings in a painter who works Mon to Thu" {
  text = """
    start: 2027-03-04
    load-in: 2027-03-09 12:00
    work calls: 2027-03-05
    person: Sam
      works: Mon to Thu
    job: Paint floor
      who: Sam
      takes: 1.5d 2d 3d
    job: Floor dries
      after: Paint floor
      dries: 1d 2d 3d
    """

  expect run_with(text) == 0
  expect Stdout.out == """
    Chance of being ready for load-in on Tue 2027-03-09 12:00 (seed 1)
      As planned   42.3% ████████▌···········  4,231 of 10,000 builds

    When the set is finished
      50% of builds by  Wed 2027-03-10 00:23
      80% of builds by  Wed 2027-03-10 15:01
      95% of builds by  Thu 2027-03-11 00:06

    Chance of being finished by the end of the day
      Sat 2027-03-06    1.8% ▍···················
      Sun 2027-03-07   34.0% ██████▊·············
      Mon 2027-03-08   42.3% ████████▌···········
      LOAD-IN ----->   42.3% ████████▌···········
      Tue 2027-03-09   49.4% █████████▉··········
      Wed 2027-03-10   94.9% ███████████████████·
      Thu 2027-03-11    100% ████████████████████

    How often each job was critical
      Paint floor    100% ████████████████████
      Floor dries    100% ████████████████████

    Each person's jobs, in order
      Sam  Paint floor

    """
}

test "calls open days off, count once, and do nothing before the start" {
  text = """
    start: 2027-03-05
    load-in: 2027-03-15 14:00
    hours: 10:00 to 16:00
    days off: 2027-03-08 to 2027-03-12
    work calls: 2027-02-27, 2027-03-05, 2027-03-10 to 2027-03-11
    work calls: 2027-03-11, 2027-03-14
    job: Weld staircase
      takes: 4.5d 4.5d 4.5d
    """

  expect run_with(text) == 0
  expect Stdout.out == """
    Chance of being ready for load-in on Mon 2027-03-15 14:00 (seed 1)
      As planned    100% ████████████████████  10,000 of 10,000 builds

    When the set is finished
      50% of builds by  Mon 2027-03-15 13:00
      80% of builds by  Mon 2027-03-15 13:00
      95% of builds by  Mon 2027-03-15 13:00

    Chance of being finished by the end of the day
      LOAD-IN ----->    100% ████████████████████
      Mon 2027-03-15    100% ████████████████████

    How often each job was critical
      Weld staircase    100% ████████████████████

    """
}

test "a call that would let the props begin first doesn't put them ahead of the flats" {
  text = """
    start: 2027-03-05
    load-in: 2027-03-14
    work calls: 2027-03-05
    person: Sam
      works: Mon to Thu
    job: Frame
      takes: 1d 1d 1d
    job: Paint flats
      who: Sam
      after: Frame
      takes: 1d 1d 1d
    job: Flats dry
      after: Paint flats
      dries: 5d 5d 5d
    job: Paint props
      who: Sam
      takes: 2d 2d 2d
    """

  expect run_with(text, ["--runs", "1000"]) == 0
  expect Stdout.out == """
    Chance of being ready for load-in on Sun 2027-03-14 09:00 (seed 1)
      As planned    100% ████████████████████  1,000 of 1,000 builds

    When the set is finished
      50% of builds by  Sat 2027-03-13 17:00
      80% of builds by  Sat 2027-03-13 17:00
      95% of builds by  Sat 2027-03-13 17:00

    Chance of being finished by the end of the day
      Sat 2027-03-13    100% ████████████████████
      LOAD-IN ----->    100% ████████████████████

    How often each job was critical
      Frame          100% ████████████████████
      Paint flats    100% ████████████████████
      Flats dry      100% ████████████████████
      Paint props      0% ····················

    Each person's jobs, in order
      Sam  Paint flats, Paint props

    """
}

test "the running order is kept even where another would use a call better" {
  text = """
    start: 2027-03-05
    load-in: 2027-03-09 17:00
    work calls: 2027-03-06
    person: Dana
    job: Paint flats
      takes: 1d 1d 1d
    job: Flats dry
      after: Paint flats
      dries: 2d 2d 2d
    job: Hang doors
      after: Flats dry
      who: Dana
      takes: 4h 4h 4h
    job: Fit treads
      after: Paint flats
      who: Dana
      takes: 6h 6h 6h
    """

  expect run_with(text) == 0
  expect Stdout.out == """
    Chance of being ready for load-in on Tue 2027-03-09 17:00 (seed 1)
      As planned    100% ████████████████████  10,000 of 10,000 builds

    When the set is finished
      50% of builds by  Tue 2027-03-09 11:00
      80% of builds by  Tue 2027-03-09 11:00
      95% of builds by  Tue 2027-03-09 11:00

    Chance of being finished by the end of the day
      LOAD-IN ----->    100% ████████████████████
      Tue 2027-03-09    100% ████████████████████

    How often each job was critical
      Paint flats    100% ████████████████████
      Flats dry      100% ████████████████████
      Hang doors     100% ████████████████████
      Fit treads     100% ████████████████████

    Each person's jobs, in order
      Dana  Hang doors, Fit treads

    """
}

test "calls count on both sides of a comparison" {
  text = """
    start: 2027-03-01
    load-in: 2027-03-10 17:00
    work calls: 2027-03-06 to 2027-03-07
    person: Dana
      away: 2027-03-03
    person: Sam
      works: Mon to Thu
    job: Weld staircase
      who: Dana
      takes: 4d 6d 10d
    job: Paint flats
      who: Sam
      takes: 4d 6d 9d
    job: Trial fit
      after: Weld staircase, Paint flats
      who: Dana, Sam
      takes: 1d 2d 3d
    """

  expect run_with(text, ["--runs", "2000", "--shorten", "Weld staircase=1d"]) == 0
  expect Stdout.out == """
    Shortening Weld staircase by 1d gets 293 more builds in on time.

    Chance of being ready for load-in on Wed 2027-03-10 17:00 (seed 1)
      As planned   57.6% ███████████▌········  1,152 of 2,000 builds
      Shortened    72.3% ██████████████▌·····  1,445 of 2,000 builds

    When the set is finished
                        As planned            Shortened
      50% of builds by  Wed 2027-03-10 15:42  Wed 2027-03-10 12:25
      80% of builds by  Thu 2027-03-11 14:15  Thu 2027-03-11 11:08
      95% of builds by  Mon 2027-03-15 13:03  Thu 2027-03-11 16:42

    Chance of being finished by the end of the day
                      As planned                   Shortened
      Sun 2027-03-07    0.1% ····················    0.2% ····················
      Mon 2027-03-08    3.2% ▋···················    6.9% █▍··················
      Tue 2027-03-09   19.9% ████················   33.1% ██████▋·············
      LOAD-IN ----->   57.6% ███████████▌········   72.3% ██████████████▌·····
      Wed 2027-03-10   57.6% ███████████▌········   72.3% ██████████████▌·····
      Thu 2027-03-11   87.6% █████████████████▌··   95.4% ███████████████████▏
      Fri 2027-03-12   87.6% █████████████████▌··   95.4% ███████████████████▏
      Sat 2027-03-13   87.6% █████████████████▌··   95.4% ███████████████████▏
      Sun 2027-03-14   87.6% █████████████████▌··   95.4% ███████████████████▏
      Mon 2027-03-15   98.8% ███████████████████▊  >99.9% ████████████████████
      Tue 2027-03-16    100% ████████████████████    100% ████████████████████

    How often each job was critical
                      As planned                   Shortened
      Trial fit         100% ████████████████████    100% ████████████████████
      Weld staircase   53.5% ██████████▊·········   28.8% █████▊··············
      Paint flats      46.6% █████████▎··········   71.3% ██████████████▎·····

    How often a critical job waited for someone who was away
            As planned                   Shortened
      Dana   53.5% ██████████▊·········   28.8% █████▊··············

    Each person's jobs, in order
      Dana  Weld staircase, Trial fit
      Sam   Paint flats, Trial fit

    """
}

test "a job waits out a call while its welder is away, and the others move" {
  text = """
    start: 2027-03-05
    load-in: 2027-03-08
    work calls: 2027-03-06
    person: Dana
      away: 2027-03-06
    person: Sam
    job: Paint flats
      who: Sam
      takes: 2d 2d 2d
    job: Weld staircase
      who: Dana
      takes: 2d 2d 2d
    """

  expect run_with(text, ["--runs", "1"]) == 0
  expect Stdout.out.contains("  95% of builds by  Mon 2027-03-08 17:00\n")
  expect Stdout.out.contains("  Weld staircase    100% ")
  expect Stdout.out.contains("  Paint flats         0% ")
}

test "there's no forecast for a bad call, or for someone who could only come to calls" {
  (rest, message) = each(
    ("2027-03-07 to 2027-03-06\n\njob: Frame flats\n  takes: 2d 3d 5d\n", "3: expected"),
    (
      "2027-03-06\n\nperson: Lee\n  works: Sat\n\njob: Fit treads\n  who: Lee\n  takes: 2h 3h 5h\n",
      "9: these people share no weekday",
    ),
  )
  expect run_with("start: 2027-03-01\nload-in: 2027-03-12\nwork calls: {rest}") == 1
  expect Log.lines.size == 1 and Log.lines[0].starts_with("set-ready: plan:{message}")
  expect Stdout.out == "" and Beta.draw.calls.is_empty()
}

test "a build that would outlast the calendar is refused" {
  expect run_with(weekend + "job: Carve\ntakes: 3000000d 3000000d 3000000d") == 1
  expect Log.lines == [`set-ready: plan: "Carve" can run past the year 9999`]
}

test "when Sam leaves for good, the refusal names the job and Sam" {
  text = """
    start: 2027-03-01
    load-in: 2027-03-12
    person: Sam
      away: 2027-03-15 to 9999-12-31
    job: Paint
      who: Sam
      takes: 2d 5d 14d
    """

  expect run_with(text, each([], ["--shorten", "Paint=100%"])) == 1 and Stdout.out == ""
  expect Log.lines == [`set-ready: plan: "Paint", which needs Sam, can run past the year 9999`]
}

test "a refusal names a job that ran past 9999 though its waits didn't, and all its people" (
  busy: BusyShop,
  is_endless: [Bool; 7],
  is_likely: Bool,
) {
  // If the likeliest duration is endless too, the refusal comes while the order is being settled.
  production = busy.production()
  var lines = production.plan().lines().map(line => Text(line))
  for job in 0..7 {
    if not is_endless[job] { continue }
    at = lines.find("job: {job}") else panic("every job is listed")
    [word, best, likeliest, _] = lines[at + 1].words().list() else panic("its durations come next")
    lines[at + 1] = "{word} {best} {if is_likely { "3000000d" } else { likeliest }} 3000000d"
  }

  with Beta = Luck { quarters: [[4; 7]; model.builds] } {
    expect run_with(lines.join("\n"), ["--runs", "{model.builds}"])
      == if is_endless.has(true) { 1 } else { 0 }
  }

  if is_endless.has(true) {
    expect production.refusals(is_endless).any(right => Log.lines == ["set-ready: plan: {right}"])
  }
}

test "a job that can't begin isn't named while one that's ahead of it runs past 9999" {
  text = """
    person: Sam
    person: Dana
      away: 2027-03-01 to 9999-12-31
    job: Raise wall
      who: Dana, Sam
      takes: 1h 1h 1h
    job: Carve
      who: Sam
      takes: LENGTH LENGTH LENGTH
    """

  (length, named) =
    each(("1d", `"Raise wall", which needs Sam and Dana`), ("3000000d", `"Carve", which needs Sam`))
  expect run_with(weekend + text.replace("LENGTH", length)) == 1
  expect Log.lines == ["set-ready: plan: {named}, can run past the year 9999"]
}

test "a mistake in the whole plan has no line" {
  expect run_with(weekend) == 1 and Log.lines == ["set-ready: plan: it has no jobs"]
}

test "a missing plan is reported" {
  Env.arguments = ["nowhere"]
  expect main() == 2 and Log.lines == ["set-ready: nowhere: no such file or folder"]
}

test "at least one build has to be simulated" {
  expect run_with(weekend_plan, ["--runs", "0"]) == 2 and Stdout.out == ""
}
