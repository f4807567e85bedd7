import tasks
import ./beta { Beta }
import ./fixtures { days_of_march, march, nine_to_five, settled }
import ./main { run_command }
import ./timeline { Day }

const example: Str = embed "../examples/tempest.plan"
const example_with_people: Str = embed "../examples/crew.plan"
const dates = "start: 2027-03-01\nload-in: 2027-03-19\n"

test "the example's dates, calendar and jobs are read" {
  plan = parse(example)
  expect plan.start == march(1, 9) and plan.load_in == march(18, 13)
  expect plan.calendar.finish(:crew, 9 * 60, march(5, 9)) == march(9, 10)

  jobs = plan.jobs
  fit = jobs.first_where(job => job.name == "Trial fit") else panic("it's in the example")
  expect jobs.size == 10
  expect fit.kind == :crew and fit.estimate == Estimate { best: 240, likeliest: 480, worst: 960 }
  expect fit.after.map(at => jobs[at].name) == ["Flats dry", "Fit treads", "Floor dries"]
  expect fit.after.map(at => jobs[at].kind) == [:drying, :crew, :drying]
}

test "the shop is open from nine to five on weekdays unless the plan says otherwise" {
  expect parse(dates + "job: a\ntakes: 1d 1d 1d").calendar == nine_to_five()

  plan = parse(dates + "hours: 18:00 to 22:00\nworkdays: Sun\njob: a\ntakes: 1d 1d 1d")
  expect plan.jobs[0].estimate.best == 240
  expect plan.calendar.finish(:crew, 60, plan.start) == march(7, 19)
}

test "case, line endings and a byte-order mark don't matter" {
  text =
    "\u{feff}{dates}JOB: Flat #2\r\nAfter: décor\r\ntakes: 1h 1h 1h\njob: DÉCOR\ndries: 1h 1h 1h"
  expect settled(text).network.jobs.map(job => job.name) == ["DÉCOR", "Flat #2"]
}

test "a name is the same however its accents were typed" {
  text = "{dates}job: décor\ntakes: 1h 1h 1h\njob: b\ntakes: 1h 1h 1h\nafter: de\u{301}cor"
  expect parse(text).jobs[1].after == [0]
}

test "a job may take no time, and load-in may be at the start" {
  plan = parse("start: 2027-03-01\nload-in: 2027-03-01\njob: Sign-off\ntakes: 0h 0h 0h")
  expect plan.load_in == plan.start and plan.jobs[0].estimate.worst == 0
}

// A century's days take well under a megabyte.
fn calendar_in_8_megabytes(lines: Str) -> Calendar {
  text = "{dates}{lines}job: a\ntakes: 1h 1h 1h"
  tasks.isolated(limits: tasks.Limits { memory: 8 << 20 }, () => settled(text).calendar)
}

test "days off take no more memory for being listed again" {
  line = "days off: 2028-01-01 to 2128-01-01\n"
  expect calendar_in_8_megabytes(line.repeat(100)) == calendar_in_8_megabytes(line)
}

test "work calls are read from every line, in any order, and each date is held once" {
  lines = "Work Calls: 2027-03-20 to 2027-03-21, 2027-03-06\nwork calls:\nwork calls: 2027-03-20\n"
  expect calendar_in_8_megabytes(lines) == nine_to_five(calls: days_of_march([6, 20, 21]))

  line = "work calls: 2028-01-01 to 2128-01-01\n"
  expect calendar_in_8_megabytes(line.repeat(100)) == calendar_in_8_megabytes(line)
}

// Counted from the plan's start. Few days make ranges that touch, nest and tie.
type DaysIn = Int where 0 <= it <= 30
data Closure { one_end: DaysIn, other_end: DaysIn, lasts_a_century: Bool, has_own_line: Bool }
type Closures = List<Closure> where it.size <= 6

test "however days off overlap, just those days are lost, and each is only held once" (
  closures: Closures,
) {
  start = march(1, 0) / 1440
  var lines = "days off: ", closed = Set<Day>()
  for closure in closures {
    first = start + min(closure.one_end, closure.other_end)
    last = start
      + max(closure.one_end, closure.other_end)
      + if closure.lasts_a_century { 36_500 } else { 0 }
    lines.add(if closure.has_own_line { "\ndays off: " } else { ", " })
    lines.add("{timeline.day_text(first)[4..]} to {timeline.day_text(last)[4..]}")
    for day in first..=last { closed.add(day) }
  }

  expect calendar_in_8_megabytes("{lines}\n".repeat(50)) == nine_to_five(closed.keys())
}

fn mistake_in(text: Str) -> Text {
  _ = settled(text) catch Mistake(mistake) { return "{mistake.line else 0}: {mistake.message}" }
  "none"
}

test "a mistake in the shop's lines is explained" {
  expect mistake_in("") == `0: it needs a line like "start: 2027-03-01"`
  expect mistake_in("start: 2027-03-01") == `0: it needs a line like "load-in: 2027-03-19 08:00"`
  expect mistake_in("start: soon") == `1: expected something like "start: 2027-03-01"`
  expect mistake_in("start: 2027-03-02\nload-in: 2027-03-01") == "0: load-in is before the start"
  expect mistake_in(dates + "start: 2027-03-02") == `3: "start" is given twice`
  expect mistake_in(dates + "hours: 9") == `3: expected something like "hours: 9:00 to 17:00"`
  expect mistake_in(dates + "workdays:") == `3: expected something like "workdays: Mon, Wed to Sat"`
  expect mistake_in(dates + "days off: Easter").starts_with(`3: expected something like "days off:`)
  expect mistake_in(dates + each("crew: 4", "job")).starts_with("3: a line has to begin with one")
  expect mistake_in(dates) == "0: it has no jobs"
}

test "a work call that can't be read is refused" {
  value = each("Sat", "2027-02-30", "2027-03-07 to 2027-03-06", "2027-03-06, 2027-03-07 9:00")
  expect mistake_in("{dates}work calls: 2027-03-13\nwork calls: {value}")
    == `4: expected something like "work calls: 2027-03-13, 2027-03-20 to 2027-03-21"`
}

test "none of the shop's settings is silently replaced by a second one" {
  (word, value) = each(("load-in", "2027-03-19"), ("workdays", "Mon"), ("hours", "9:00 to 12:00"))
  expect mistake_in("{word}: {value}\n{word}: {value}\n{dates}") == "2: \"{word}\" is given twice"
}

const job_lines = ["job: a", "takes: 1d 1d 1d", "job: b", "after: a", "dries: 1h 1h 1h"]

const other_lines = [
  ("workdays", "Tue to Sat"),
  ("start", "2027-03-01"),
  ("days off", "2027-03-03"),
  ("hours", "18:00 to 22:00"),
  ("load-in", "2027-03-19"),
  ("days off", "2027-03-04"),
  ("work calls", "2027-03-07"),
]

// How one of the other lines is written, and how many of the jobs' lines are above it.
type LinesAbove = Int where 0 <= it <= 5
data Placing { lines_above: LinesAbove, is_indented: Bool, is_upper_case: Bool }

test "wherever its lines are put, a plan is the same, or the first shop line below a job is refused" (
  placings: [Placing; 7],
) {
  var lines = List<Text>(), refusals = List<Text>()
  for lines_above in 0..=job_lines.size {
    for at, (word, value) in other_lines {
      placing = placings[at]
      if placing.lines_above != lines_above { continue }
      indent = if placing.is_indented { "  " } else { "" }
      lines.push("{indent}{if placing.is_upper_case { word.upper_ascii() } else { word }}: {value}")
      if lines_above > 0 and word != "start" and word != "load-in" {
        refusals.push("{lines.size}: {is_for_whole_shop(word)}")
      }
    }

    if job_lines.get(lines_above) is some(line) { lines.push(line) }
  }

  if refusals.first() is some(first) {
    expect mistake_in(lines.join("\n")) == first
  } else {
    top = other_lines.map(((word, value)) => "{word}: {value}\n").join("")
    expect parse(lines.join("\n")) == parse(top + job_lines.join("\n"))
  }
}

fn is_for_whole_shop(word: Str) -> Text {
  "\"{word}\" is for the whole shop, so it has to come above the first \"job:\" line"
}

test "a shop line below a job is refused for its place, even if it's a second one or unreadable" {
  hours = each("10:00 to 12:00", "mornings")
  expect mistake_in("{dates}hours: 9:00 to 17:00\njob: a\nhours: {hours}\ntakes: 1h 1h 1h")
    == "5: {is_for_whole_shop("hours")}"
}

test "a line that can't be read is reported before the earlier ones that it makes look wrong" {
  expect mistake_in(dates + "job: a\ntakes: 1h 1h 1h\nafter: b\njbo: b")
    .starts_with("6: a line has to begin with one")
}

test "a mistake in a job is explained" {
  job = dates + "job: a\n"
  expect mistake_in(dates + "after: a") == `3: this has to come below a "job:" line`
  expect mistake_in(dates + "job:") == `3: expected something like "job: Frame flats"`
  expect mistake_in(dates + each("job: cut, glue", "job: a\x1b[2J"))
    == "3: a job's name can't have a comma or a control character"
  expect mistake_in(job + "job: A") == `4: there's already a job named "A"`
  expect mistake_in(job + each("", "takes: 1h 1h 1h\ndries: 1h 1h 1h"))
    == `3: this job needs exactly one "takes:" or "dries:" line`
  expect mistake_in(job + each("takes: 1h 2h", "takes: 1 2 3", "takes: 1h 2h 3h 4h"))
    == `4: expected something like "takes: 90min 6h 1.5d"`
  expect mistake_in(job + each("takes: 2h 1h 3h", "takes: 1h 9h 1d"))
    == "4: the durations have to be in order: best, likeliest, worst"
  expect mistake_in(job + "takes: 1h 2h 3h\nafter: b") == `5: no job is named "b"`
}

const one_job = "job: a\ntakes: 1h 1h 1h\n"

test "people are read as listed, each with the lines below them" {
  dana = "person: Dana\naway: 2027-03-10 to 2027-03-11\n{dates}Works: Sat to Mon\naway: 2027-03-02"
  first = march(1, 0) / 1440
  expect parse("{dana}\nperson: A\n{one_job}").people == [
    Person {
      name: "Dana",
      works: [true, false, false, false, false, true, true],
      away: [
        DayRange { first: first + 9, last: first + 10 },
        DayRange { first: first + 1, last: first + 1 },
      ],
    },
    Person { name: "A", works: [true; 7], away: [] },
  ]
}

test "a person's lines neither open nor close the shop" {
  line = each("works: Sat", "away: 2027-03-02")
  plan = parse("{dates}person: Dana\n{line}\n{one_job}")
  expect Plan { ..plan, people: [] } == parse(dates + one_job)
}

test "a mistake in a person is explained" {
  dana = dates + "person: Dana\n"
  expect mistake_in(dates + each("works: Mon", "away: 2027-03-02") + "\nperson: Dana")
    == `3: this has to come below a "person:" line`
  expect mistake_in(dates + "person:") == `3: expected something like "person: Dana"`
  expect mistake_in(dates + each("person: Dana, Sam", "person: a\x1b[2J"))
    == "3: a person's name can't have a comma or a control character"
  expect mistake_in(dana + "person: DANA") == `4: there's already a person named "DANA"`
  expect mistake_in(dana + "works: Mon\nworks: Tue") == `5: "works" is given twice`
  expect mistake_in(dana + "works:") == `4: expected something like "works: Mon, Wed to Sat"`
  expect mistake_in(dana + "away: Easter").starts_with(`4: expected something like "away:`)
  expect mistake_in(dana + "after: a") == `4: this has to come below a "job:" line`
  expect mistake_in(dana) == "0: it has no jobs"
}

test "a person's line is refused below a job" {
  (word, value) = each(("person", "Sam"), ("works", "Mon"), ("away", "2027-03-02"))
  above = each("person: Dana", "# Nobody")
  expect mistake_in("{dates}{above}\n{one_job}{word}: {value}\nhours: 9:00 to 12:00")
    == "6: \"{word}\" is for a person, so it has to come above the first \"job:\" line"
}

test "a shop line below a person is sent above the people, even from below a job" {
  (word, value) = each(
    ("workdays", "Mon"),
    ("hours", "9:00 to 12:00"),
    ("days off", "2027-03-02"),
    ("work calls", "2027-03-06"),
  )
  (between, line) = each(("", 4), (one_job, 6))
  expect mistake_in("{dates}person: Dana\n{between}{word}: {value}")
    == "{line}: \"{word}\" is for the whole shop, so it has to come above the first \"person:\" line"
}

// The next line is line 9.
const staffed =
  "{dates}person: Dana\nworks: Mon, Tue, Sat\nperson: Sam\nworks: Thu to Sat\nperson: Zoé\njob: a\n"

test "a job's people are found whatever their case, accents or order" {
  jobs = parse(staffed + "who: zoe\u{301}, DANA,\ntakes: 1h 1h 1h\njob: b\ntakes: 1h 1h 1h").jobs
  expect jobs.map(job => copy job.who()) == [[0, 2], []]
}

test "a mistake in a job's people is explained" {
  crew = "\ntakes: 1h 1h 1h"
  expect mistake_in(dates + "person: Dana\nwho: Dana") == `4: this has to come below a "job:" line`
  expect mistake_in(staffed + each("who:", "who: ,") + crew)
    == `9: expected something like "who: Dana, Sam"`
  expect mistake_in(staffed + "who: Dana, Zoé, dana" + crew) == `9: "dana" is named twice`
  expect mistake_in(staffed + "who: Dana, a" + crew) == `9: no person is named "a"`
  expect mistake_in(staffed + "who: Dana\nwho: Zoé" + crew) == `10: "who" is given twice`
}

test "drying and markers can't have people" {
  expect mistake_in(staffed + "who: Dana\ndries: 1h 1h 1h")
    == `9: a job that dries needs nobody, so remove this "who:" line`
  expect mistake_in(staffed + "who: Dana\ntakes: 0h 0h " + each("0h", "0.4min"))
    == `9: a job that takes no time needs nobody, so remove this "who:" line`
  expect mistake_in(staffed + "who: Dana\ntakes: 0h 0h 1min") == "none"
}

test "a job's people have to share a weekday with the shop" {
  (workdays, who) = each(("Mon to Fri", "Dana, Sam"), ("Wed, Thu", "Dana"))
  expect mistake_in("workdays: {workdays}\n{staffed}who: {who}\ntakes: 1h 1h 1h")
    == `10: these people share no weekday on which the shop works, so change "who:" or "works:"`
  expect mistake_in("workdays: Wed, Sat\n{staffed}who: {who}\ntakes: 1h 1h 1h") == "none"
  expect mistake_in("workdays: {workdays}\n{staffed}who: Zoé\ntakes: 1h 1h 1h") == "none"
}

test "a comment doesn't swallow the line after a lone carriage return" {
  expect mistake_in(dates + "job: a\ntakes: 1h 1h 1h\n# Easter\rdays off: 2027-03-02")
    == "5: a comment has to end with an ordinary line break (LF or CR LF)"
}

test "whichever of Unicode's line breaks ends a line, the plan is read in full or refused" {
  line_break = each("\r\n", "\r", "\u{b}", "\u{c}", "\u{85}", "\u{2028}", "\u{2029}")
  lines = example.lines().flat_map(line => [Text("# A note"), Text(line)])
  for at in 1..lines.size {
    text = lines[..at].join("\n") + line_break + lines[at..].join("\n")
    plan = parse(text) catch Mistake(_) {
      expect line_break != "\r\n"
      continue
    }

    expect plan == parse(example)
  }
}

test "a damaged plan is read or refused, and never panics" (position: u16, new_byte: u8?) {
  var damaged = copy each(example, example_with_people).bytes
  at = Int(position) % damaged.size
  if new_byte is some(byte) { damaged[at] = byte } else { damaged.truncate(at) }
  _ = settled(damaged.utf8_lossy()) catch _ {}
}

test "a mistake is reported with its line" {
  expect run_command(dates + "job: Sew\ntakes: 1h 1h 1h\nafter: Dye").refusal(1)
    == `plan:5: no job is named "Dye"`
}

test "a mistake in the whole plan has no line" {
  expect run_command(dates).refusal(1) == "plan: it has no jobs"
}

test "a line for the whole shop is refused below a job, and nothing is forecast" {
  top = "start: 2027-03-01\nload-in: 2027-03-12\n"
  weld = "job: Weld staircase\n"
  away = "  days off: 2027-03-03 to 2027-03-04\n"
  (text, line, word) = each(
    (
      "{top}\n{weld}{away}  takes: 3d 4d 7d\n\njob: Paint floor\n  takes: 6d 7d 9d\n",
      5,
      "days off",
    ),
    ("{top}\n{weld}takes: 3d 4d 7d\nworkdays: Mon to Sat\n", 6, "workdays"),
    ("{weld}  takes: 3d 4d 7d\n\n{top}hours: 9:00 to 21:00\n", 6, "hours"),
  )
  expect run_command(text).refusal(1) == "plan:{line}: {is_for_whole_shop(word)}"
}

test "a mistake about people is reported with its line, and nothing is drawn or forecast" {
  weld = "job: Weld staircase\n  who: Dana, Lee\n  takes: 4d 6d 12d\n"
  fit = "job: Trial fit\n  who: Dana, Sam\n  takes: 4h 1d 2d\n"
  (rest, message) = each(
    (weld, `5: no person is named "Lee"`),
    ("  days off: 2027-03-10\n{weld.replace(", Lee", "")}", `4: "days off" is for the whole shop`),
    (
      "  works: Mon, Tue, Sat\nperson: Sam\n  works: Thu to Sat\n{fit}",
      "8: these people share no weekday",
    ),
  )
  expect run_command("{dates}person: Dana\n{rest}").refusal(1).starts_with("plan:{message}")
  expect Beta.draw.calls.is_empty()
}
