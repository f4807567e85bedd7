// A slow model of the whole command, for main.tests: it writes a small plan, and works out the rows
// of its report from every chain of jobs, an hour at a time.
import ./beta { Beta }
import ./network { Estimate, Job }
import ./shop { Length, Shop, Sketches, all_chains, march, sketched_jobs }
import ./timeline { day_text, minute_text }

pub const builds = 5

// Each job's worst is four hours more than its best, so a draw in quarters gives whole hours.
pub type Quarters = Int where 0 <= it <= 4

// Answers for Python, with each build's draw for each job. A job's name is its number.
pub data Luck { quarters: [[Quarters; 7]; builds] }

pub Luck is Beta {
  fn draw(self, stream: Str, _alpha: F64, _beta: F64, _count: Int) -> Beta.draw {
    job = stream.split('/').list().last()?.to_int() else panic("a stream ends with its job")
    :ok(@quarters.map(drawn => F64(drawn[job]) / 4.0))
  }
}

// Times are in hours since March began.
pub data Production {
  shop: Shop,
  start: u8,
  hours_to_load_in: u8,
  sketches: Sketches,
  first_listed: u8,
  luck: Luck,
}

// Takes up to four hours off one job, which is never more than its worst.
pub data Trim { job: u8, hours: Quarters }

pub fn Production.option_for(self, trim: Trim) -> Text {
  "{Int(trim.job) % @sketches.size}={trim.hours}h"
}

fn Production.load_in(self) -> Int { Int(@start) + Int(@hours_to_load_in) }

fn date(day_of_march: Int) -> Text { "2027-03-{day_of_march.zero_pad(2)}" }
fn moment(hour: Int) -> Text { "{date(hour / 24 + 1)} {hour % 24}:00" }

// The jobs are listed from any one of them, so some come before what they wait for.
pub fn Production.plan(self) -> Text {
  var text = "start: {moment(@start)}\nload-in: {moment(@load_in())}\nworkdays: "
  for at, name in ["Mon", "Tue", "Wed", "Thu", "Fri", "Sat", "Sun"] {
    if @shop.workdays[at] { text.add("{name}, ") }
  }

  text.add("\nhours: {@shop.opens}:00 to {@shop.closes}:00\n")
  for day in @shop.days_off { text.add("days off: {date(day)}\n") }

  jobs = sketched_jobs(@sketches)
  for step in 0..jobs.size {
    job = jobs[(Int(@first_listed) + step) % jobs.size]
    best = job.estimate.best / 60
    text.add("job: {job.name}\n")
    text.add(
      "{if job.kind is :crew { "takes" } else { "dries" }}: {best}h {best + 1}h {best + 4}h\n"
    )
    for earlier in job.waits_for { text.add("after: {earlier}\n") }
  }

  text
}

// `end` is in minutes since March began, as are the times below.
data Outcome { end: Int, critical: Set<Int> }

fn Production.outcomes(self, trim: Trim) -> List<Outcome> {
  sketched = sketched_jobs(@sketches)
  chains = all_chains(sketched)
  @luck.quarters.map(drawn => {
    jobs = List.filled_by(sketched.size, at => {
      cut = if at == Int(trim.job) % sketched.size { trim.hours } else { 0 }
      best = sketched[at].estimate.best / 60
      is_dropped = cut == best + 4
      least = if sketched[at].kind is :crew and not is_dropped { 1 } else { 0 }
      minutes = max((best + drawn[at] - cut) * 60, least)
      Job {
        ..sketched[at],
        estimate: Estimate { best: minutes, likeliest: minutes, worst: minutes },
      }
    })

    finishes = chains.map(chain => @shop.chain_finish(jobs, chain, @start))
    end = finishes.max() else panic("there's a job")
    var critical = Set<Int>()
    for at, chain in chains {
      if finishes[at] == end { critical.extend(chain) }
    }

    Outcome { end, critical }
  })
}

fn share(count: Int) -> Str { ["0%", "20.0%", "40.0%", "60.0%", "80.0%", "100%"][count] }
fn done_by(side: [Outcome], minute: Int) -> Int { side.count(outcome => outcome.end <= minute) }

// A day ends at its 24:00, as it does in a plan. Day 0 is the first of March.
fn end_of(day: Int) -> Int { (day + 1) * 1440 }

// The first day by whose end it's this late.
fn day_finished(minute: Int) -> Int {
  var day = -1
  while end_of(day) < minute { day += 1 }
  day
}

fn row(label: Str, sides: [List<Outcome>], cell: fn([Outcome]) -> Text) -> Text {
  "{label} {sides.map(side => cell(side)).join(" ")}"
}

// The report's rows of figures, sorted, without their bars, and with single spaces.
pub fn Production.rows(self, trim: Trim?) -> List<Text> {
  var sides: List<List<Outcome>> = [@outcomes(Trim { job: 0, hours: 0 })]
  if trim is some(given) { sides.push(@outcomes(given)) }

  var rows = List<Text>()
  for at, side in sides {
    ready = done_by(side, @load_in() * 60)
    rows.push("{["As planned", "Shortened"][at]} {share(ready)} {ready} of {builds} builds")
  }

  for (percent, rank) in [(50, 3), (80, 4), (95, 5)] {
    rows.push(row("{percent}% of builds by", sides, side => {
      minute_text(march(1, 0, side.map(outcome => outcome.end).sorted()[rank - 1]))
    }))
  }

  days = sides.flat_map(side => side.map(outcome => day_finished(outcome.end))).sorted()
  (first, last) = (days[0], days[days.size - 1])
  var step = 1
  while 16 * step <= last - first { step += 1 }
  for back in 0..=(last - first) / step {
    day = last - back * step
    label = day_text(march(day + 1, 0) / 1440)
    rows.push(row(label, sides, side => share(done_by(side, end_of(day)))))
  }

  rows.push(row("LOAD-IN ----->", sides, side => share(done_by(side, @load_in() * 60))))
  for job in 0..@sketches.size {
    rows.push(row("{job}", sides, side => share(side.count(outcome => outcome.critical.has(job)))))
  }

  rows.sorted()
}
