// The slow model that the program is compared with. It watches the clock an hour at a time, and
// tries every chain of jobs. It's kept apart from the code that it checks, however alike they look,
// so that one slip can't change both.
import ./beta { Beta }
import ./calendar { Calendar, Kind, Shift, Workdays }
import ./fixtures { DayOfMarch, days_of_march, fixed_job, march }
import ./network { Job }
import ./timeline { day_text, minute_text }

pub type Hour = Int where 0 <= it <= 24

// A shop whose shift is whole hours, so that the model can go an hour at a time.
pub data Shop {
  workdays: Workdays,
  opens: Hour,
  closes: Hour,
  days_off: List<DayOfMarch>,
  calls: List<DayOfMarch>,
} where opens < closes

pub fn Shop.calendar(self) -> Calendar {
  shift = Shift { opens: @opens * 60, closes: @closes * 60 }
  Calendar(@workdays, shift, days_of_march(@days_off), days_of_march(@calls))
}

// Watches the clock until the work is done. Times are in minutes since March began.
pub fn Shop.slow_finish(self, kind: Kind, minutes: Int, ready: Int) -> Int {
  var now = ready, left = minutes
  while left > 0 {
    (day, hour) = (now / 1440, now / 60 % 24)
    rest_of_hour = 60 - now % 60
    is_usual = @workdays[day % 7] and not @days_off.any(day_off => day_off == day + 1)
    is_open = is_usual or @calls.any(call => call == day + 1)
    if kind is :drying or (is_open and @opens <= hour < @closes) {
      if left <= rest_of_hour { return now + left }
      left -= rest_of_hour
    }

    now += rest_of_hour
  }

  now
}

// Few lengths are possible, so that chains often tie.
pub type Length = Int where 0 <= it <= 5
pub data Sketch { kind: Kind, length: Length, after: [Bool; 6] }
pub type Sketches = List<Sketch> where 1 <= it.size <= 7

pub fn sketched_jobs(sketches: Sketches) -> List<Job> {
  List.filled_by(sketches.size, at => {
    sketch = sketches[at]
    earlier = List.filled_by(at, other => Size(other)).filter(other => sketch.after[other])
    fixed_job("{at}", sketch.kind, [0, 1, 2, 8, 16, 40][sketch.length], earlier)
  })
}

// Every run of jobs in which each waits for the one before it.
pub fn all_chains(jobs: [Job]) -> List<List<Int>> {
  var chains: List<List<Int>> = List.filled_by(jobs.size, at => [at]), next = 0
  while next < chains.size {
    for at, job in jobs {
      if job.after.any(earlier => chains[next].last() == earlier) {
        chains.push(chains[next] + [at])
      }
    }

    next += 1
  }

  chains
}

// When a chain would finish if it were the only work, in minutes since March began.
pub fn Shop.chain_finish(self, jobs: [Job], chain: [Int], start_hour: Int) -> Int {
  var now = start_hour * 60
  for at in chain {
    now = @slow_finish(jobs[at].kind, jobs[at].estimate.best, now)
  }

  now
}

// The rest of this file models the whole command: it writes a small plan, and works out the rows of
// its report.

pub const builds = 5

// Each job's worst is four hours more than its best, so a draw in quarters gives whole hours.
pub type Quarters = Int where 0 <= it <= 4

// Answers for Python, with each build's draw for each job. A job's name is its number.
pub data Luck { quarters: [[Quarters; 7]; builds] }

pub Luck is Beta {
  fn draw(self, stream: Str, _alpha: F64, _beta: F64, _count: Int) -> Beta.draw {
    job = stream.split('/').list().last()?.to_int() else panic("a stream ends with its job")
    :ok(@quarters.map(drawn => F64(drawn[job]) / 4.0))
  }
}

// A person, whose name is "p" and their number. `wanted_for` has an item for each job.
pub data Hand { works: Workdays, away: List<DayOfMarch>, wanted_for: [Bool; 7] }
pub type Hands = List<Hand> where it.size <= 3

// Times are in hours since March began.
pub data Production {
  shop: Shop,
  start: u8,
  hours_to_load_in: u8,
  sketches: Sketches,
  first_listed: u8,
  luck: Luck,
  hands: Hands,
}

// Generated lists are mostly short. This always has seven jobs for three people, so that jobs often
// compete for them.
pub data BusyShop { rest: Production, sketches: [Sketch; 7], hands: [Hand; 3] }

pub fn BusyShop.production(self) -> Production {
  Production { ..@rest, sketches: copy @sketches[..], hands: copy @hands[..] }
}

// Takes up to four hours off one job, which is never more than its worst, or else all of it.
pub data Trim { job: u8, hours: Quarters, is_total: Bool }

const no_trim = Trim { job: 0, hours: 0, is_total: false }

pub fn Production.option_for(self, trim: Trim) -> Text {
  "{Int(trim.job) % @sketches.size}={if trim.is_total { "100%" } else { "{trim.hours}h" }}"
}

fn Production.load_in(self) -> Int { Int(@start) + Int(@hours_to_load_in) }

fn date(day_of_march: Int) -> Text { "2027-03-{day_of_march.zero_pad(2)}" }
fn moment(hour: Int) -> Text { "{date(hour / 24 + 1)} {hour % 24}:00" }

fn weekdays(works: Workdays) -> Text {
  var text = ""
  for at, name in ["Mon", "Tue", "Wed", "Thu", "Fri", "Sat", "Sun"] {
    if works[at] { text.add("{name}, ") }
  }

  text
}

// The jobs are listed from any one of them, so some come before what they wait for.
fn Production.listed(self) -> List<Int> {
  List.filled_by(@sketches.size, step => (Int(@first_listed) + step) % @sketches.size)
}

// A job's people, and a shop that's only open when they're all in.
data Team { who: List<Int>, shop: Shop }

// A job that dries gets nobody, and nobody joins who'd leave the team with no weekday.
fn Production.team(self, job: Int) -> Team {
  var team = Team { who: [], shop: @shop }
  for person, hand in @hands {
    if @sketches[job].kind is :drying or not hand.wanted_for[job] { continue }
    var shared = [false; 7]
    for day in 0..7 { shared[day] = team.shop.workdays[day] and hand.works[day] }
    team.shop.workdays = Workdays.of(shared) else continue
    team.shop.days_off.extend(hand.away)
    team.shop.calls.retain(day => not hand.away.has(day))
    team.who.push(person)
  }

  team
}

pub fn Production.without_calls(self) -> Production {
  Production { ..self, shop: Shop { ..@shop, calls: [] } }
}

pub fn Production.plan(self) -> Text {
  var text = "start: {moment(@start)}\nload-in: {moment(@load_in())}\n"
  text.add("workdays: {weekdays(@shop.workdays)}\nhours: {@shop.opens}:00 to {@shop.closes}:00\n")
  for day in @shop.days_off { text.add("days off: {date(day)}\n") }
  for day in @shop.calls { text.add("work calls: {date(day)}\n") }

  for person, hand in @hands {
    text.add("person: p{person}\nworks: {weekdays(hand.works)}\n")
    for day in hand.away { text.add("away: {date(day)}\n") }
  }

  jobs = sketched_jobs(@sketches)
  for at in @listed() {
    job = jobs[at]
    best = job.estimate.best / 60
    text.add("job: {job.name}\n")
    text.add(
      "{if job.kind is :crew { "takes" } else { "dries" }}: {best}h {best + 1}h {best + 4}h\n"
    )
    for earlier in job.after { text.add("after: {earlier}\n") }
    who = @team(at).who.map(person => "p{person}")
    if not who.is_empty() { text.add("who: {who.join(", ")}\n") }
  }

  text
}

// Each person's jobs, as they begin in a build that's watched an hour at a time, with every job at
// its likeliest and no work calls.
fn Production.orders(self) -> List<List<Int>> {
  jobs = sketched_jobs(@sketches)
  teams = List.filled_by(jobs.size, at => @without_calls().team(at))
  var orders = List.filled(@hands.size, List<Int>()), finishes = Map<Int, Int>()
  var now = Int(@start) * 60
  while finishes.size < jobs.size {
    for at in @listed() {
      (job, team) = (jobs[at], teams[at])
      if finishes.has(at) { continue }
      ahead = job.after.map(other => Int(other)) + team.who.flat_map(person => orders[person])
      is_clear = ahead.all(other => finishes.get(other) is some(finish) and finish <= now)
      if is_clear and team.shop.slow_finish(job.kind, 1, now) == now + 1 {
        finishes[at] = team.shop.slow_finish(job.kind, job.estimate.best + 60, now)
        for person in team.who { orders[person].push(at) }
      }
    }

    now += 60
  }

  orders
}

// The rows of the report's last section.
pub fn Production.order_rows(self) -> List<Text> {
  orders = @orders()
  List.filled_by(orders.size, person => {
    names = orders[person].map(job => "{job}")
    "  p{person}  {if names.is_empty() { "(no jobs)" } else { names.join(", ") }}"
  })
}

// The jobs, each of which also waits for the one before it in its people's orders.
fn Production.ordered_jobs(self, dropped: Int? = none) -> List<Job> {
  var jobs = sketched_jobs(@sketches)
  for order in @orders() {
    kept = order.filter(at => dropped != at)
    for turn in 1..kept.size { jobs[kept[turn]].after.push(kept[turn - 1]) }
  }

  jobs
}

// The refusals that would be right if these jobs never ended: one for each that waits for no other.
pub fn Production.refusals(self, is_endless: [Bool]) -> List<Text> {
  chains = all_chains(@ordered_jobs())
  @listed()
    .filter(job => is_endless[job])
    .filter(
      job => chains.all(chain => chain[0] == job or chain.last() != job or not is_endless[chain[0]])
    )
    .map(job => {
      clause = match @team(job).who {
        [] => ""
        [one] => ", which needs p{one},"
        [one, other] => ", which needs p{one} and p{other},"
        else => ", which needs p0, p1 and p2,"
      }

      "\"{job}\"{clause} can run past the year 9999"
    })
}

// `end` is in minutes since March began, as are the times below.
data Outcome { end: Int, critical: Set<Int>, waited_for: Set<Int> }

// The job's people who were away in some hour, or part of one, between `ready` and `finish`, in
// which it would have moved if nobody were away.
fn Production.missed_by(self, job: Int, ready: Int, finish: Int) -> List<Int> {
  all_in = Production { ..self, hands: @hands.map(hand => Hand { ..hand, away: [] }) }.team(job)
  var missed = List<Int>(), now = ready
  while now < finish {
    away = all_in.who.filter(person => @hands[person].away.any(day => day == now / 1440 + 1))
    if not away.is_empty() and all_in.shop.slow_finish(:crew, 1, now) == now + 1 {
      missed.extend(away)
    }

    now += 60 - now % 60
  }

  missed
}

fn Production.outcomes(self, trim: Trim) -> List<Outcome> {
  trimmed = Int(trim.job) % @sketches.size
  is_dropped =
    trim.is_total or trim.hours == sketched_jobs(@sketches)[trimmed].estimate.best / 60 + 4
  jobs = @ordered_jobs(if is_dropped { trimmed } else { none })
  shops = List.filled_by(jobs.size, at => @team(at).shop)
  chains = all_chains(jobs)
  @luck.quarters.map(drawn => {
    minutes = List.filled_by(jobs.size, at => {
      if is_dropped and at == trimmed { return 0 }
      cut = if at == trimmed { trim.hours } else { 0 }
      max(
        jobs[at].estimate.best + (drawn[at] - cut) * 60,
        if jobs[at].kind is :crew { 1 } else { 0 },
      )
    })

    finishes = chains.map(chain => {
      var now = Int(@start) * 60
      for at in chain { now = shops[at].slow_finish(jobs[at].kind, minutes[at], now) }
      now
    })

    end = finishes.max() else panic("there's a job")
    var critical = Set<Int>()
    for at, chain in chains {
      if finishes[at] == end { critical.extend(chain) }
    }

    var done = List.filled(jobs.size, 0), waited_for = Set<Int>()
    for at, chain in chains {
      last = chain[chain.size - 1]
      done[last] = max(done[last], finishes[at])
    }

    for job in critical {
      ready = jobs[job].after.map(earlier => done[earlier]).max() else Int(@start) * 60
      if not (is_dropped and job == trimmed) {
        waited_for.extend(@missed_by(job, ready, done[job]))
      }
    }

    Outcome { end, critical, waited_for }
  })
}

fn share(count: Int) -> Str { ["0%", "20.0%", "40.0%", "60.0%", "80.0%", "100%"][count] }
fn done_by(side: [Outcome], minute: Int) -> Int { side.count(outcome => outcome.end <= minute) }

// A day ends at its 24:00, as it does in a plan. Day 0 is the first of March.
fn end_of(day: Int) -> Int { (day + 1) * 1440 }

// The first day by whose end it's this late.
fn day_finished(minute: Int) -> Int {
  var day = -1
  while end_of(day) < minute { day += 1 }
  day
}

fn row(label: Str, sides: [List<Outcome>], cell: fn([Outcome]) -> Text) -> Text {
  "{label} {sides.map(side => cell(side)).join(" ")}"
}

// The jobs' names, from the top of the critical table down.
pub fn Production.critical_order(self) -> List<Text> {
  planned = @outcomes(no_trim)
  counts =
    List.filled_by(@sketches.size, job => planned.count(outcome => outcome.critical.has(job)))
  chains = all_chains(@ordered_jobs())
  var left = @listed(), shown = List<Text>()
  while left.map(job => counts[job]).max() is some(most) {
    tied = left.filter(job => counts[job] == most)
    next = tied.first_where(job => {
      not chains.any(chain => chain.size > 1 and chain.last() == job and tied.has(chain[0]))
    }) else panic("there's no circle")

    shown.push("{next}")
    left.retain(job => job != next)
  }

  shown
}

// The report's rows of figures, sorted, without their bars, and with single spaces.
pub fn Production.rows(self, trim: Trim?) -> List<Text> {
  var sides: List<List<Outcome>> = [@outcomes(no_trim)]
  if trim is some(given) { sides.push(@outcomes(given)) }

  var rows = List<Text>()
  for at, side in sides {
    ready = done_by(side, @load_in() * 60)
    rows.push("{["As planned", "Shortened"][at]} {share(ready)} {ready} of {builds} builds")
  }

  for (percent, rank) in [(50, 3), (80, 4), (95, 5)] {
    rows.push(row("{percent}% of builds by", sides, side => {
      minute_text(march(1, 0, side.map(outcome => outcome.end).sorted()[rank - 1]))
    }))
  }

  days = sides.flat_map(side => side.map(outcome => day_finished(outcome.end))).sorted()
  (first, last) = (days[0], days[days.size - 1])
  var step = 1
  while 16 * step <= last - first { step += 1 }
  for back in 0..=(last - first) / step {
    day = last - back * step
    label = day_text(march(day + 1, 0) / 1440)
    rows.push(row(label, sides, side => share(done_by(side, end_of(day)))))
  }

  rows.push(row("LOAD-IN ----->", sides, side => share(done_by(side, @load_in() * 60))))
  for job in 0..@sketches.size {
    rows.push(row("{job}", sides, side => share(side.count(outcome => outcome.critical.has(job)))))
  }

  for person in 0..@hands.size {
    if sides.any(side => side.any(outcome => outcome.waited_for.has(person))) {
      rows.push(row("p{person}", sides, side => {
        share(side.count(outcome => outcome.waited_for.has(person)))
      }))
    }
  }

  rows.sorted()
}
