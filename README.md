# Will the Set Be Ready

`set-ready` simulates a theater's set build 10,000 times. It shows the chance of making load-in, when
the set is likely to be finished, and which jobs most often hold everything up.

Build it with `stet build`, which needs Python 3.11 or later and a C compiler. That makes tmp/main,
and tmp/main.foreign, which has to stay beside it.

    tmp/main examples/tempest.plan

```
Chance of being ready for load-in on Thu 2027-03-18 13:00 (seed 1)
  As planned   76.7% ███████████████▍····  7,669 of 10,000 builds
…
How often each job was critical
  Trial fit               100% ████████████████████
  Load truck              100% ████████████████████
  Buy lumber and steel   99.5% ███████████████████▉
  Weld staircase         52.3% ██████████▌·········
…
```

To see what a simpler staircase or paint job would buy, shorten jobs by a length of time or a
whole percentage. Both forecasts use the same draws, and are shown side by side.

    tmp/main examples/tempest.plan --shorten "Weld staircase=1d" --shorten "Paint flats=25%"

```
Shortening Weld staircase by 1d and Paint flats by 25% gets 1,673 more builds in on time.

Chance of being ready for load-in on Thu 2027-03-18 13:00 (seed 1)
  As planned   76.7% ███████████████▍····  7,669 of 10,000 builds
  Shortened    93.4% ██████████████████▋·  9,342 of 10,000 builds
…
```

A cut leaves the crew at least a minute's work. To see what dropping a job would buy, cut it by 100%
or by its worst duration. It then takes no time, needs nobody, and doesn't wait for the crew.

`--runs N` sets the number of builds, and `--seed N` chooses other draws. At 10,000 builds, the chance
may be a point or so away from another seed's. The exit code is 1 for a mistake in the plan, 2 for a
bad option, a failure to read or write or a missing main.foreign, and 3 if Python's draws were
missing or bad.

## The plan

```
# Lines that begin with # are comments.
start: 2027-03-01
load-in: 2027-03-12 13:00
workdays: Mon, Wed to Sat
hours: 10:00 to 18:00
days off: 2027-03-05, 2027-03-08 to 2027-03-10

job: Weld staircase
  takes: 3d 4d 7d

job: Paint floor
  takes: 90min 6h 1.5d

job: Floor dries
  after: Paint floor
  dries: 12h 1d 2d

job: Load truck
  after: Weld staircase, Floor dries
  takes: 2h 3h 5h
```

- `start` and `load-in` are needed. Without a time, they mean the hour at which the shop opens. The
  shop works Mon to Fri, 9:00 to 17:00, unless you say otherwise.
- `workdays`, `hours`, `days off` and [`work calls`](#work-calls) are for the whole shop, so they
  have to come above the first `person:` or `job:` line, and are refused below it. `start` and
  `load-in` may come anywhere.
- Each job has its best, likeliest and worst duration. A job that `takes` time only moves while the
  crew is in, and its `1d` is one shift. One that `dries` goes on through nights and days off, and
  its `1d` is 24 hours. So list putting paint on and letting it dry as two jobs.
- A job that `takes` time has at least a minute of work in every build, however little is drawn, and
  that minute waits for the shop's hours. But one whose worst is 0 minutes is a marker, such as
  "Floor ready", which takes no time and doesn't wait for the crew.
- Jobs that don't wait for each other run side by side, however many there are, unless they need
  the same person.

Durations follow the PERT distribution: a beta that runs from the best to the worst and peaks at the
likeliest. Python's `random.betavariate` makes the draws, in a sandbox. A job is *critical* in a build
if it's on a chain of jobs that would, all by itself, finish as late as the whole build did.

## People

```
start: 2027-03-01
load-in: 2027-03-22 13:00

person: Dana
  works: Mon to Thu
  away: 2027-03-10 to 2027-03-11

person: Sam

person: Lee

job: Weld staircase
  who: Dana
  takes: 4d 6d 12d

job: Paint floor
  who: Sam
  takes: 3d 4d 6d

job: Paint flats
  who: Sam
  takes: 3d 4d 7d

job: Trial fit
  after: Weld staircase, Paint flats
  who: Dana, Sam
  takes: 4h 1d 2d
```

- People come below the shop's lines and above the first `job:` line. `works` is written like
  `workdays`, and `away` like `days off`. Both are optional, and `away` may be repeated. A person is
  in whenever the shop is open, on the weekdays that they work and at work calls, unless they're
  away.
- `who` lists the people that a job needs, all together. The job only moves while all of them are
  in, and holds them all from its first minute to its last, even while it pauses for one who's
  away. More people don't make it any shorter.
- A job with no `who` needs only the shop. A job that dries and a marker can't have one, and a job's
  people have to share a weekday on which the shop works.

If a plan has no people, its report says nothing about them. examples/crew.plan is
examples/tempest.plan again, with three people.

### The running order

Each person does their jobs in one order, which ends the report:

```
…
Each person's jobs, in order
  Dana  Weld staircase, Trial fit
  Sam   Paint floor, Paint flats, Trial fit
  Lee   (no jobs)
```

It's settled before any draw, by laying out one build with every job at its likeliest duration,
as if the plan had no work calls. There, a job begins in the first minute in which all that it waits
for is done and its people are all in and free. Jobs that could begin in the same minute get their
people in the order that you listed the jobs. Nothing looks for the best order.

Every simulated build keeps those orders, whatever is drawn. So a job waits for the one before it in
each of its people's orders, just as if `after` said so, and can be critical through that wait.

**To overrule an order that you don't like, use `after`.** The running order never goes against it.
To have Sam paint the flats first, add `after: Paint flats` below `job: Paint floor`:

```
…
  Sam   Paint flats, Paint floor, Trial fit
…
```

`--shorten` keeps the same orders, and the report shows them as planned. But a job that you drop
leaves the orders and keeps only its `after` links, so the jobs on either side of it follow each
other.

### Waiting for someone who's away

Jobs can be critical though hurrying them gains nothing, because the real wait is for a person.

```
start: 2027-03-01
load-in: 2027-03-24

person: Dana
  away: 2027-03-01 to 2027-03-19

job: Buy bolts
  takes: 1h 2h 3h

job: Weld
  who: Dana
  after: Buy bolts
  takes: 1d 2d 4d
```

The report says so below the critical jobs:

```
…
How often each job was critical
  Buy bolts    100% ████████████████████
  Weld         100% ████████████████████

How often a critical job waited for someone who was away
  Dana    100% ████████████████████
…
```

A build counts once for a person if a job that needs them, and is critical in that build, lost a
minute to their absence. That's a minute on one of their days `away` in which the job was ready or
under way, and would have moved if nobody were away. It's ready once all that it waits for is done,
running orders included. If two of its people are away in that minute, both count. A dropped job
needs nobody. Anyone for whom no build counts is left out, and so is the section if that's everyone.

## Work calls

A work call is an extra day, with all hands. examples/crew.plan has an 87.7% chance. To try one
Saturday, add this to the shop's lines:

```
work calls: 2027-03-13
```

```
Chance of being ready for load-in on Mon 2027-03-22 13:00 (seed 1)
  As planned   97.7% ███████████████████▌  9,770 of 10,000 builds
…
```

- `work calls` is optional, is written like `days off`, and may be repeated. A date that's named
  twice counts once, and one before the start does nothing.
- On each of those dates the shop is open for its usual hours, even if that isn't one of its
  workdays or is among its days off. No other date changes, and drying goes on as ever.
- A call brings people in whichever weekdays they work. So one on a Friday adds no hours, but it
  does bring in Sam, who works Mon to Thu.
- **A call doesn't bring in someone who's `away`.** Their jobs wait, and the others move. If they
  will come in, take that date off their `away` line.
- Calls don't count when the running order is settled, so adding one never changes an order or makes
  a build later. Another order may use a call better, and `after` lets you choose it.
- A job's people still have to share a weekday on which the shop works, whatever calls there are.

## Limits

- Times use the 24-hour clock, so `hours: 1:00 to 9:00` begins at 1 a.m.
- Names are matched without regard to case, but that doesn't cover Turkish's dotted and dotless i.
  `who: IŞIK` doesn't find `person: Işık`.
- Ranges of dates that last centuries take much memory, since each of their days is held for each
  team of people that it affects. That can come to gigabytes.

## What's proved

The proofs begin with the plan and the options as they were read, and with the numbers that Python
returned. They end with the forecast that's handed to the report, and they don't promise that a plan
gets one.

They take each person's running order as given. Settling it is only tested, and **another order may
finish sooner.** Editing the plan can change the order, so a shorter estimate can make the odds
worse. `--shorten` can't, since it keeps the order.

The calendar:
- Crew work only moves in the shop's hours on its open days, and drying moves in every minute.
  The open days are the work calls, and the workdays that aren't days off.
- Merging the ranges of days off, or of work calls, loses no day, adds none and counts none twice.
- A work call changes no date but its own, for the shop or for any job's people.
- With its calls taken out, as they are to settle the order, a calendar has just the days of a plan
  that never had any.
- A job with people moves just while the shop is open and all of them are in. At a work call that's
  everyone who isn't away. No job ever moves on a day when one of its people is away.

The draws:
- Nothing is drawn until the plan has been accepted.
- Python's answer is accepted just when it has as many draws as were asked for, and each is a finite
  number from 0 to 1. Each keeps its value, to a billionth. None is skipped or replaced, and nothing
  from Python gets past this check.
- A forecast has as many builds as were asked for. In each, a job takes its own draw for that build
  and seed, scaled to a duration from its best to its worst. Crew work that would come to nothing
  gets a minute, unless it's a marker.

Every build, as planned or shortened:
- Putting the jobs in order loses none, adds none, and changes no job's estimate, kind, people or
  `after` links. A job waits for just those links, and for the job before it for each of its people.
- Each job does all its work after the jobs that it waits for, and finishes as early as those waits
  and its calendar allow.
- No crew job is finished without a minute's work in the shop's hours, unless it's a marker or was
  dropped. Those take no time.
- Nobody has two jobs going at once, and all of a forecast's builds keep the same orders.
- A job is counted as critical once for each build in which a chain through it holds up the end, so
  ties all count. However much you shorten the other jobs, that build ends no sooner. That last part
  isn't proved for dropping them.
- A person is counted as waited for once for each build in which a critical job lost a minute to
  their absence, and for no other. In that minute the shop was open, they were away, and their
  unfinished job stood still.

`--shorten`:
- Both sides use the same draws and orders, and differ only by the cuts. A dropped job also needs
  nobody.
- A cut takes off what it says, to the nearest minute. It leaves crew work at least a minute, unless
  it drops the job.
- No build ends later for having jobs shortened or dropped. The gain is the number of builds that
  are on time only with the cuts.

The figures:
- A build counts as done by a given time just when it ended by then. A time such as "80% of builds
  by" is the first by which that many had ended.
- A share is written as 100% only if it's all of the builds, and as 0% only if it's none. It's never
  written as 100.0% or 0.0%.
- That the report prints the right figure in each place, even the chance of making load-in, is only
  tested.

## What's checked on every run

That each job comes after those it waits for, so that no circle is ever simulated. Stet also keeps a
guard on each index, sum and `require` that it hasn't proved safe, and stops the program, with exit
code 101, if one fails.

## What's only tested

- Reading the plan and the options, including the dates of the work calls, who each job needs and
  when they're in, and that no line below a job or a person changes the shop's calendar.
- Settling the running order, that it never makes a circle, and that adding a work call never
  changes it or makes a build later.
- That the report of a plan with no people says nothing about them, and has the figures that it had
  before people could be named. Likewise, that a plan with no work calls gets the report that it got
  before there were any.
- That a job whose people share no weekday with the shop is refused, whatever calls there are.
- Naming circles, naming a job that runs past the year 9999, and that a sound plan does get a
  forecast.
- What Python is asked for and what it returns: that the draws follow PERT's whole distribution,
  that jobs are drawn independently, and that a seed repeats them, so that "As planned" is the same
  with and without `--shorten`.
- That there's no forecast, and exit code 3, if Python dies while it's drawing or never answers, and
  that a run that's suspended and resumed gives the same report.
- The report: which figure goes in which row, the order of the rows, the days that are charted, the
  digits of a percentage, the bars, each person's rows and the wording. On small generated plans,
  with and without people and work calls, the whole command's tables are compared with those of a
  slow model, which settles the orders an hour at a time and tries every chain of jobs.
- The examples on this page, which test/readme.sh runs as they're shown.
