import ./fixtures { settled }
import ./main { report_of, saved_report, weekend }
import ./network { Circles }

// From Monday morning, and Dana doesn't work on Mondays.
const crew =
  "start: 2027-03-01\nload-in: 2027-03-19\nperson: Sam\nperson: Dana\nworks: Tue to Fri\n"

// A job whose likeliest duration is `length`, with its other lines.
fn job(name: Str, length: Str, lines: Str = "") -> Text {
  "job: {name}\ntakes: 0h {length} 9d\n{lines}\n"
}

fn sams_order(jobs: [Text]) -> List<Text> {
  settled(crew + jobs.join("")).network.jobs.filter(job => job.who().has(0)).map(job => job.name)
}

test "the job that can begin first goes first, and a tie goes to the one that's listed first" {
  (delay, order) = each(("59min", "b a c"), ("60min", "b a c"), ("61min", "b c a"))
  expect sams_order([
    job("a", "1h", "who: Sam\nafter: delivery\nafter: delivery"),
    job("b", "1h", "who: Sam"),
    job("c", "1h", "who: Sam"),
    job("delivery", delay),
  ]).join(" ") == order
}

test "a tie goes by the list, and not by what an earlier job waits for" {
  expect sams_order([
    job("load", "1h", "after: b"),
    job("a", "1h", "who: Sam"),
    job("b", "1h", "who: Sam"),
  ]) == ["a", "b"]
}

test "a job that waits for someone who's out doesn't hold the others" {
  (length, order) = each(("479min", "b c a"), ("480min", "b a c"))
  expect sams_order([
    job("a", "1h", "who: Sam, Dana"),
    job("b", length, "who: Sam"),
    job("c", "1h", "who: Sam"),
  ]).join(" ") == order
}

test "jobs that get ready at different times of the night tie in the morning" {
  expect sams_order([
    job("a", "1h", "who: Sam\nafter: slow"),
    job("b", "1h", "who: Sam\nafter: quick"),
    "job: slow\ndries: 20h 20h 20h\njob: quick\ndries: 10h 10h 10h\n",
  ]) == ["a", "b"]
}

test "a marker or drying that takes no time holds nothing back, but crew work keeps its minute" {
  (line, order) =
    each(("takes: 0h 0h 0h", "a b"), ("dries: 0h 0h 1h", "a b"), ("takes: 0h 0h 1h", "b a"))
  expect sams_order([
    job("a", "1h", "who: Sam\nafter: first"),
    job("b", "1h", "who: Sam"),
    "job: first\n{line}",
  ]).join(" ") == order
}

test "`after` overrules the order, without making a circle" {
  expect sams_order([job("a", "1h", "who: Sam\nafter: b"), job("b", "1h", "who: Sam")])
    == ["b", "a"]
}

test "a circle of `after` lines is named without the people's waits" {
  expect sams_order([
    job("a", "1h", "who: Sam\nafter: c"),
    job("b", "1h", "who: Sam"),
    job("c", "1h", "who: Sam\nafter: a"),
  ]) fails Circles { names: [["a", "c"]] }
}

test "the likeliest build only has to fit the calendar if there's an order to settle" {
  carve = "job: carve\ntakes: 0h 3000000d 3000000d\n"
  expect sams_order([carve]) == []
  expect sams_order([carve + "who: Sam"]) fails PastYear9999 { job: "carve", people: ["Sam"] }
  expect sams_order([
    "away: 2027-03-01 to 9999-12-31\n",
    job("a", "1h", "who: Dana"),
  ]) fails PastYear9999 { job: "a", people: ["Dana"] }
}

test "calls don't help the likeliest build to fit the calendar" {
  calls_only = "days off: 2027-03-01 to 9999-12-31\nwork calls: 2027-03-01 to 2027-03-31\n{crew}"
  expect settled(calls_only + job("a", "1h")).network.jobs.size == 1
  expect settled(calls_only + job("a", "1h", "who: Sam")) fails PastYear9999 { .. }
}

test "one painter's jobs follow each other, and are critical, just as if `after` said so" {
  floor = "job: Paint floor\ntakes: 2h 4h 8h\n"
  flats = "job: Weld staircase\ntakes: 4h 8h 12h\njob: Paint flats\ntakes: 2h 4h 8h\n"
  with_after = report_of("{weekend}{floor}{flats}after: Paint floor", ["--runs", "100"])
  expect report_of("{weekend}person: Sam\n{floor}who: Sam\n{flats}who: Sam", ["--runs", "100"])
    == "{with_after}\nEach person's jobs, in order\n  Sam  Paint floor, Paint flats\n"
}

test "every build keeps the order of the likeliest one" {
  text = """
    start: 2027-03-01
    load-in: 2027-03-03 15:00
    person: Dana
      works: Tue to Fri
    person: Sam
    job: Frame wall
      takes: 2h 3h 3d
    job: Raise wall
      after: Frame wall
      who: Dana, Sam
      takes: 4h 1d 2d
    job: Paint door
      who: Sam
      takes: 2h 4h 1d
    job: Door dries
      after: Paint door
      dries: 1d 2d 3d
    job: Paint trim
      who: Sam
      takes: 2h 6h 1d
    """

  report = report_of(text, ["--runs", "1000"])
  expect report.contains("  Sam   Paint door, Paint trim, Raise wall\n")
  expect report == saved_report("likeliest_order")
}
