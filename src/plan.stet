// Reads a plan: lines of "key: value" that describe the shop, its people and its jobs. README.md
// has the format.
import unicode
import ./calendar { Calendar, Kind, Shift, Workdays }
import ./network { Estimate, Job }
import ./people { NoSharedWeekday, Person, Teams }
import ./phrases
import ./timeline { DayRange, Minute }

// Its people and its jobs are in the order in which they're listed.
pub data Plan {
  calendar: Calendar,
  start: Minute,
  load_in: Minute,
  people: List<Person>,
  jobs: List<Job>,
}

pub spec fn Plan.is_staffed(self) -> Bool {
  every job in @jobs { job.is_staffed(@calendar, @people) }
}

// `line` is none if the mistake is that something's missing from the whole plan.
pub data Mistake { line: Int?, message: Text }

// A line about the dates may come anywhere, but the shop comes first, then people, then jobs.
type Subject = dates | shop | person | job

table Key  | word: Str    | subject: Subject | example: Str {
  start    | "start"      | :dates           | "2027-03-01"
  load_in  | "load-in"    | :dates           | "2027-03-19 08:00"
  workdays | "workdays"   | :shop            | "Mon, Wed to Sat"
  hours    | "hours"      | :shop            | "9:00 to 17:00"
  days_off | "days off"   | :shop            | "2027-03-08, 2027-03-26 to 2027-03-29"
  calls    | "work calls" | :shop            | "2027-03-13, 2027-03-20 to 2027-03-21"
  job      | "job"        | :job             | "Frame flats"
  after    | "after"      | :job             | "Frame flats, Weld staircase"
  takes    | "takes"      | :job             | "90min 6h 1.5d"
  dries    | "dries"      | :job             | "90min 6h 1.5d"
  who      | "who"        | :job             | "Dana, Sam"
  person   | "person"     | :person          | "Dana"
  works    | "works"      | :person          | "Mon, Wed to Sat"
  away     | "away"       | :person          | "2027-03-08, 2027-03-26 to 2027-03-29"
}

data Entry { line: Int, key: Key, value: Text }

// A "job" or "person" line, and the lines about that job or person which follow it.
data Block { heading: Entry, details: List<Entry> = [] }

fn Entry.mistake(self, message: Str) -> Mistake { Mistake { line: @line, message } }

fn Entry.unreadable(self) -> Mistake {
  @mistake("expected something like \"{@key.word}: {@key.example}\"")
}

// Fails with the first Mistake that it finds.
pub fn parse(text: Str) -> Plan {
  claim if succeeds { result.is_staffed() }

  entries = read_entries(text)
  refuse_misplaced_lines(entries)
  calendar = read_calendar(entries)
  start = read_moment(entries, :start, calendar.shift)
  load_in = read_moment(entries, :load_in, calendar.shift)
  if load_in < start {
    fail Mistake { line: none, message: "load-in is before the start" }
  }

  person_blocks = blocks_under(entries, :person)
  people_by_name = read_names(person_blocks)
  people = person_blocks.map(block => read_person(block))
  jobs = read_jobs(blocks_under(entries, :job), calendar, people, people_by_name)
  Plan { calendar, start, load_in, people, jobs }
}

fn read_entries(text: Str) -> List<Entry> {
  var entries = List<Entry>()
  for index, untrimmed in text.trim_prefix("\u{feff}").lines() {
    line = unicode.trim(untrimmed)
    if line.starts_with("#") and line.char_list().any(is_unusual_line_break) {
      message = "a comment has to end with an ordinary line break (LF or CR LF)"
      fail Mistake { line: index + 1, message }
    }

    if line.is_empty() or line.starts_with("#") { continue }
    (word, rest) = line.cut(':')
    found = Key.all.first_where(key => word.trim().equals_no_case_ascii(key.word))
    (some(known), some(value)) = (found, rest) else {
      words = Key.all.map(key => "{key.word}:").join(" ")
      fail Mistake { line: index + 1, message: "a line has to begin with one of these: {words}" }
    }

    entries.push(Entry { line: index + 1, key: known, value: unicode.trim(value) })
  }

  entries
}

// An editor may start a new line at one of these, so what follows wouldn't look like a comment.
fn is_unusual_line_break(char: Char) -> Bool {
  char is '\r' | '\u{b}' | '\u{c}' | '\u{85}' | '\u{2028}' | '\u{2029}'
}

// Such a line would look as if it were only for the job or the person above it.
fn refuse_misplaced_lines(entries: [Entry]) {
  first = entries.find_where(entry => entry.key is :person | :job) else return
  var is_below_job = false
  for entry in entries[first..] {
    if entry.key is :job { is_below_job = true }
    if entry.key.subject is :shop {
      fail entry.too_far_down("the whole shop", entries[first].key)
    }

    if entry.key.subject is :person and is_below_job { fail entry.too_far_down("a person", :job) }
  }
}

fn Entry.too_far_down(self, subject: Str, heading: Key) -> Mistake {
  @mistake(
    "\"{@key.word}\" is for {subject}, so it has to come above the first \"{heading.word}:\" line"
  )
}

// The entry with this key, for a key that may be given only once.
fn single(entries: [Entry], key: Key) -> Entry? {
  found = entries.filter(entry => entry.key == key)
  if found.get(1) is some(second) { fail second.mistake("\"{key.word}\" is given twice") }
  found.first()
}

fn read_calendar(entries: [Entry]) -> Calendar {
  workdays = read_weekdays(entries, :workdays) else [true, true, true, true, true, false, false]
  shift = match single(entries, :hours) {
    some(entry) => phrases.shift(entry.value) else fail entry.unreadable()
    none => Shift { opens: 9 * 60, closes: 17 * 60 }
  }

  days_off = timeline.days_in(read_day_ranges(entries, :days_off))
  calls = timeline.days_in(read_day_ranges(entries, :calls))
  Calendar(workdays, shift, days_off, calls)
}

fn read_weekdays(entries: [Entry], key: Key) -> Workdays? {
  entry = try single(entries, key)
  phrases.workdays(entry.value) else fail entry.unreadable()
}

fn read_day_ranges(entries: [Entry], key: Key) -> List<DayRange> {
  var ranges = List<DayRange>()
  for entry in entries.filter(entry => entry.key == key) {
    ranges.append(phrases.day_ranges(entry.value) else fail entry.unreadable())
  }

  ranges
}

fn read_moment(entries: [Entry], key: Key, shift: Shift) -> Minute {
  entry = single(entries, key)
    else fail Mistake { line: none, message: "it needs a line like \"{key.word}: {key.example}\"" }

  phrases.moment(entry.value, shift) else fail entry.unreadable()
}

fn blocks_under(entries: [Entry], heading: Key) -> List<Block> {
  var blocks = List<Block>()
  for entry in entries.filter(entry => entry.key.subject == heading.subject) {
    if entry.key == heading {
      blocks.push(Block { heading: entry })
    } else {
      edit block =
        blocks.last() else fail entry.mistake("this has to come below a \"{heading.word}:\" line")
      block.details.push(entry)
    }
  }

  blocks
}

fn read_person(block: Block) -> Person {
  Person {
    name: block.heading.value,
    works: read_weekdays(block.details, :works) else [true; 7],
    away: read_day_ranges(block.details, :away),
  }
}

fn read_jobs(
  blocks: [Block],
  shop: Calendar,
  people: [Person],
  people_by_name: Map<Text, Size>,
) -> List<Job> {
  claim if succeeds {
    every job in result { job.is_staffed(shop, people) }
  }

  if blocks.is_empty() { fail Mistake { line: none, message: "it has no jobs" } }
  positions = read_names(blocks)
  var jobs = List<Job>(), teams = Teams(shop, people)
  for block in blocks {
    (kind, estimate) = read_estimate(block, shop.shift)
    var job = Job {
      name: block.heading.value,
      kind,
      estimate,
      after: read_after(block, positions),
      team: none,
    }

    if single(block.details, :who) is some(entry) {
      job.team = teams.team_of(read_who(entry, job, people_by_name)) catch NoSharedWeekday(_) {
        fail entry.mistake(
          "these people share no weekday on which the shop works, so change \"who:\" or \"works:\""
        )
      }
    }

    jobs.push(job)
  }

  jobs
}

// Each block's position, by the key of its name. No two may have the same one.
fn read_names(blocks: [Block]) -> Map<Text, Size> {
  var positions = Map<Text, Size>()
  for at, block in blocks {
    heading = block.heading
    refuse_bad_name(heading)
    key = unicode.name_key(heading.value)
    if positions.has(key) {
      fail heading.mistake("there's already a {heading.key.word} named \"{heading.value}\"")
    }

    positions[key] = at
  }

  positions
}

fn refuse_bad_name(heading: Entry) {
  name = heading.value
  if name.is_empty() { fail heading.unreadable() }
  if name.has(',') or name.char_list().any(char => char.is_unsafe_to_print()) {
    fail heading.mistake("a {heading.key.word}'s name can't have a comma or a control character")
  }
}

fn read_after(block: Block, positions: Map<Text, Size>) -> List<Size> {
  var after = List<Size>()
  for entry in block.details.filter(entry => entry.key is :after) {
    for name in phrases.items(entry.value) {
      at = positions.get(unicode.name_key(name))
        else fail entry.mistake("no job is named \"{name}\"")
      after.push(at)
    }
  }

  after
}

// They're sorted, so that the same people are the same team however they were written.
fn read_who(entry: Entry, job: Job, people_by_name: Map<Text, Size>) -> List<Size> {
  if job.kind is :drying {
    fail entry.mistake("a job that dries needs nobody, so remove this \"who:\" line")
  }

  if job.estimate.worst == 0 {
    fail entry.mistake("a job that takes no time needs nobody, so remove this \"who:\" line")
  }

  var who = List<Size>()
  for name in phrases.items(entry.value) {
    person = people_by_name.get(unicode.name_key(name))
      else fail entry.mistake("no person is named \"{name}\"")
    if who.has(person) { fail entry.mistake("\"{name}\" is named twice") }
    who.push(person)
  }

  if who.is_empty() { fail entry.unreadable() }
  who.sorted()
}

fn read_estimate(block: Block, shift: Shift) -> (Kind, Estimate) {
  [entry] = block.details.filter(entry => entry.key is :takes | :dries)
    else fail block.heading.mistake("this job needs exactly one \"takes:\" or \"dries:\" line")

  kind: Kind = if entry.key is :dries { :drying } else { :crew }
  durations = entry.value.words().map(word => {
    phrases.duration(word, kind, shift) else fail entry.unreadable()
  })

  [best, likeliest, worst] = durations else fail entry.unreadable()
  if not (best <= likeliest <= worst) {
    fail entry.mistake("the durations have to be in order: best, likeliest, worst")
  }

  (kind, Estimate { best, likeliest, worst })
}
