# Will the Set Be Ready

`set-ready` tells a theater's production manager how likely the set is to be finished by load-in.
You list the shop's jobs, what each one waits for, and how long it might take. It simulates the
build 10,000 times, and shows the chance of making load-in, when the set is likely to be finished,
and which jobs most often hold everything up.

## A first forecast

Save this plan as show.plan. Each job has its best, likeliest and worst duration.

```
start: 2027-03-01
load-in: 2027-03-08 13:00

job: Weld staircase
  takes: 3d 4d 7d

job: Paint floor
  takes: 2d 3d 4d

job: Floor dries
  after: Paint floor
  dries: 12h 1d 2d

job: Load truck
  after: Weld staircase, Floor dries
  takes: 2h 3h 5h
```

Build the program with `stet build`, which needs Python 3.11 or later and a C compiler. That makes
tmp/main, and tmp/main.foreign, which has to stay beside it. Then run it on the plan:

    tmp/main show.plan

```
Chance of being ready for load-in on Mon 2027-03-08 13:00 (seed 1)
  As planned   83.6% ████████████████▊···  8,364 of 10,000 builds

When the set is finished
  50% of builds by  Fri 2027-03-05 16:38
  80% of builds by  Mon 2027-03-08 12:36
  95% of builds by  Tue 2027-03-09 09:02

Chance of being finished by the end of the day
  Thu 2027-03-04    3.2% ▋···················
  Fri 2027-03-05   52.3% ██████████▌·········
  Sat 2027-03-06   52.3% ██████████▌·········
  Sun 2027-03-07   52.3% ██████████▌·········
  LOAD-IN ----->   83.6% ████████████████▊···
  Mon 2027-03-08   94.9% ███████████████████·
  Tue 2027-03-09  >99.9% ████████████████████
  Wed 2027-03-10    100% ████████████████████

How often each job was critical
  Load truck        100% ████████████████████
  Weld staircase   59.4% ███████████▉········
  Paint floor      40.7% ████████▏···········
  Floor dries      40.7% ████████▏···········
```

The set was ready in 83.6% of the simulated builds. A job is *critical* in a build if it's on a chain
of jobs that would, all by itself, finish as late as the whole build did. So the staircase held up
more of these builds than the floor did.

`--runs N` sets the number of builds, and `--seed N` chooses other random draws. At 10,000 builds,
the chance may be a point or so away from another seed's.

## Shortening a job

To see what a simpler staircase or paint job would buy, shorten jobs by a length of time or a
whole percentage. Both forecasts use the same draws, and are shown side by side. This tries two cuts
on a larger plan, which comes with the program:

    tmp/main examples/tempest.plan --shorten "Weld staircase=1d" --shorten "Paint flats=25%"

```
Shortening Weld staircase by 1d and Paint flats by 25% gets 1,673 more builds in on time.

Chance of being ready for load-in on Thu 2027-03-18 13:00 (seed 1)
  As planned   76.7% ███████████████▍····  7,669 of 10,000 builds
  Shortened    93.4% ██████████████████▋·  9,342 of 10,000 builds
…
```

A cut leaves the crew at least a minute's work. To see what dropping a job would buy, cut it by 100%
or by its worst duration. It then takes no time, needs nobody, and doesn't wait for the crew.

## The plan

A plan begins with its dates and the shop's calendar, and its jobs follow.

```
# Lines that begin with # are comments.
start: 2027-03-01
load-in: 2027-03-12 13:00
workdays: Mon, Wed to Sat
hours: 10:00 to 18:00
days off: 2027-03-05, 2027-03-08 to 2027-03-10

job: Prime floor
  takes: 90min 6h 1.5d

job: Primer dries
  after: Prime floor
  dries: 12h 1d 2d
```

- `start` and `load-in` are needed. Without a time, they mean the hour at which the shop opens. The
  shop works Mon to Fri, 9:00 to 17:00, unless you say otherwise.
- `workdays`, `hours`, `days off` and [`work calls`](#work-calls) are for the whole shop, so they
  have to come above the first `person:` or `job:` line, and are refused below it. `start` and
  `load-in` may come anywhere.
- Each job has its best, likeliest and worst duration. A job that `takes` time only moves while the
  crew is in, and its `1d` is one shift. One that `dries` goes on through nights and days off, and
  its `1d` is 24 hours. So list putting paint on and letting it dry as two jobs.
- A job that `takes` time has at least a minute of work in every build, however little is drawn, and
  that minute waits for the shop's hours. But one whose worst is 0 minutes is a marker, such as
  "Floor ready", which takes no time and doesn't wait for the crew.
- `after` names the jobs that have to be done before this one can begin.
- Jobs that don't wait for each other run side by side, however many there are, unless they need
  the same person.

Durations follow the PERT distribution: a beta that runs from the best to the worst and peaks at the
likeliest. Python's `random.betavariate` makes the draws, in a sandbox.

## People

If only some people can do a job, list them, and say who each job needs.

```
start: 2027-03-01
load-in: 2027-03-22 13:00

person: Dana
  works: Mon to Thu
  away: 2027-03-10 to 2027-03-11

person: Sam

person: Lee

job: Weld staircase
  who: Dana
  takes: 4d 6d 12d

job: Paint floor
  who: Sam
  takes: 3d 4d 6d

job: Paint flats
  who: Sam
  takes: 3d 4d 7d

job: Trial fit
  after: Weld staircase, Paint flats
  who: Dana, Sam
  takes: 4h 1d 2d
```

- People come below the shop's lines and above the first `job:` line. `works` is written like
  `workdays`, and `away` like `days off`. Both are optional, and `away` may be repeated. A person is
  in whenever the shop is open, on the weekdays that they work and at work calls, unless they're
  away.
- `who` lists the people that a job needs, all together. The job only moves while all of them are
  in, and holds them all from its first minute to its last, even while it pauses for one who's
  away. More people don't make it any shorter.
- A job with no `who` needs only the shop. A job that dries and a marker can't have one, and a job's
  people have to share a weekday on which the shop works.

If a plan has no people, its report says nothing about them. examples/crew.plan is
examples/tempest.plan again, with three people.

### The running order

Each person does their jobs in one order, which ends the report:

```
…
Each person's jobs, in order
  Dana  Weld staircase, Trial fit
  Sam   Paint floor, Paint flats, Trial fit
  Lee   (no jobs)
```

It's settled before any draw, by laying out one build with every job at its likeliest duration,
as if the plan had no work calls. There, a job begins in the first minute in which all that it waits
for is done and its people are all in and free. Jobs that could begin in the same minute get their
people in the order that you listed the jobs. Nothing looks for the best order.

Every simulated build keeps those orders, whatever is drawn. So a job waits for the one before it in
each of its people's orders, just as if `after` said so, and can be critical through that wait.

**To overrule an order that you don't like, use `after`.** The running order never goes against it.
To have Sam paint the flats first, add `after: Paint flats` below `job: Paint floor`:

```
…
  Sam   Paint flats, Paint floor, Trial fit
…
```

`--shorten` keeps the same orders, and the report shows them as planned. But a job that you drop
leaves the orders and keeps only its `after` links, so the jobs on either side of it follow each
other.

### Waiting for someone who's away

Jobs can be critical though hurrying them gains nothing, because the real wait is for a person.

```
start: 2027-03-01
load-in: 2027-03-24

person: Dana
  away: 2027-03-01 to 2027-03-19

job: Buy bolts
  takes: 1h 2h 3h

job: Weld
  who: Dana
  after: Buy bolts
  takes: 1d 2d 4d
```

The report says so below the critical jobs:

```
…
How often each job was critical
  Buy bolts    100% ████████████████████
  Weld         100% ████████████████████

How often a critical job waited for someone who was away
  Dana    100% ████████████████████
…
```

A build counts once for a person if a job that needs them, and is critical in that build, lost a
minute to their absence. That's a minute on one of their days `away` in which the job was ready or
under way, and would have moved if nobody were away. It's ready once all that it waits for is done,
running orders included. If two of its people are away in that minute, both count. A dropped job
needs nobody. Anyone for whom no build counts is left out, and so is the section if that's everyone.

## Work calls

A work call is an extra day, with all hands. examples/crew.plan has an 87.7% chance. To try one
Saturday, add this to the shop's lines:

```
work calls: 2027-03-13
```

```
Chance of being ready for load-in on Mon 2027-03-22 13:00 (seed 1)
  As planned   97.7% ███████████████████▌  9,770 of 10,000 builds
…
```

- `work calls` is optional, is written like `days off`, and may be repeated. A date that's named
  twice counts once, and one before the start does nothing.
- On each of those dates the shop is open for its usual hours, even if that isn't one of its
  workdays or is among its days off. No other date changes, and drying goes on as ever.
- A call brings people in whichever weekdays they work. So one on a Friday adds no hours, but it
  does bring in Sam, who works Mon to Thu.
- **A call doesn't bring in someone who's `away`.** Their jobs wait, and the others move. If they
  will come in, take that date off their `away` line.
- Calls don't count when the running order is settled, so adding one never changes an order or makes
  a build later. Another order may use a call better, and `after` lets you choose it.
- A job's people still have to share a weekday on which the shop works, whatever calls there are.

## When there's no forecast

The program says why on standard error. Its exit code is 1 if the trouble is in the plan, and a
mistake on one line comes with that line's number. The code is 2 for a bad option, a failure to read
or write or a missing main.foreign, and 3 if Python's draws were missing or bad.

### Jobs that wait in a circle

If `after` lines lead from a job back to itself, none of those jobs could ever begin. Adding
`after: Load truck` below `job: Paint floor` in the first plan gives this:

```
set-ready: show.plan: jobs wait in a circle: "Paint floor" waits for "Load truck", which waits for "Floor dries", which waits for "Paint floor"
```

Remove one of those links. The program shows as many circles as it takes to name every job that's on
one, and leaves out jobs that are only stuck behind one.

### A build that runs past the year 9999

The calendar ends with the year 9999, and there's no forecast if any simulated build runs past it.
The likely cause is a mistyped duration, or a job for someone who has left for good:

```
start: 2027-03-01
load-in: 2027-03-12

person: Sam
  away: 2027-03-15 to 9999-12-31

job: Paint
  who: Sam
  takes: 2d 5d 14d
```

```
set-ready: show.plan: "Paint", which needs Sam, can run past the year 9999
```

The message names one job that ran past that year although all that it waits for didn't. It names
that job's people in the order of their `person:` lines, as in "Dana, Lee and Sam".

If any job has a `who`, the build that settles [the running order](#the-running-order) has to end by
9999 too, and that build has no work calls. A plan with no `who` has no order to settle, so it may
need its calls to finish.

## Limits

- Times use the 24-hour clock, so `hours: 1:00 to 9:00` begins at 1 a.m.
- Names are matched without regard to case, but that doesn't cover Turkish's dotted and dotless i.
  `who: IŞIK` doesn't find `person: Işık`.
- Ranges of dates that last centuries take much memory, since each of their days is held for each
  team of people that it affects. That can come to gigabytes.

## What's proved

Stet's compiler proves the following for every plan that gets a forecast. The proofs don't cover
reading the plan and the options, or writing the report, and they don't promise that a plan gets a
forecast. Those things are [only tested](#whats-only-tested).

They also take each person's running order as given. Settling it is only tested, and **another order
may finish sooner.** Editing the plan can change the order, so a shorter estimate can make the odds
worse. `--shorten` can't, since it keeps the order.

The calendar:
- Crew work only moves in the shop's hours on its open days, and drying moves in every minute.
  The open days are the work calls, and the workdays that aren't days off.
- However ranges of days off or of work calls overlap, each of their days counts once, and no other
  day does.
- A work call changes no date but its own, for the shop or for any job's people.
- When the calls are left out, as they are to settle the running order, the shop and each job's
  people have the same days as in a plan with no calls.
- A job with people moves just while the shop is open and all of them are in. At a work call that's
  everyone who isn't away. No job ever moves on a day when one of its people is away.

The draws:
- Nothing is drawn until the plan has been read and its running order settled.
- Python's answer passes its check just when it has as many draws as were asked for, and each is a
  finite number from 0 to 1. Each keeps its value, to a billionth. None is skipped or replaced, and
  no draw is used without that check.
- A forecast has as many builds as were asked for. In each, a job takes its own draw for that build
  and seed, scaled to a duration from its best to its worst. Crew work that would come to nothing
  gets a minute, unless it's a marker.

Every build, as planned or shortened:
- The jobs that are simulated are the plan's, with none lost or added. Each keeps its durations, its
  people and its `after` links, and whether it's crew work or drying. A job waits for just those
  links, and for the job before it for each of its people.
- Each job does all its work after the jobs that it waits for, and finishes as early as those waits
  and its calendar allow.
- No crew job is finished without a minute's work in the shop's hours, unless it's a marker or was
  dropped. Those take no time.
- Nobody has two jobs going at once, and all of a forecast's builds keep the same orders.
- A job is counted as critical once for each build in which a chain through it holds up the end, so
  ties all count. However much you shorten the other jobs, that build ends no sooner. That last part
  isn't proved for dropping them.
- A person is counted as waited for once for each build in which a critical job lost a minute to
  their absence, and for no other. In that minute the shop was open, they were away, and their
  unfinished job stood still.

Shortening a job:
- Both forecasts use the same draws and orders, and differ only by the cuts. A dropped job also needs
  nobody.
- A cut takes off what it says, to the nearest minute. It leaves crew work at least a minute, unless
  it drops the job.
- No build ends later for having jobs shortened or dropped. The gain is the number of builds that
  are on time only with the cuts.

The figures:
- A build counts as done by a given time just when it ended by then. A time such as "80% of builds
  by" is the first by which that many had ended.
- A share is written as 100% only if it's all of the builds, and as 0% only if it's none. It's never
  written as 100.0% or 0.0%.

## What's checked on every run

Before it simulates anything, the program checks that it has put each job in order just once, after
all the jobs that it waits for. So no circle is ever simulated. It also checks any arithmetic or
lookup that wasn't proved safe. If one of these checks fails, the program has a bug, and it stops
with exit code 101.

## What's only tested

- The plan and the options are read as this page says, including the work calls, who each job needs
  and when they're in. No line below a job or a person changes the shop's calendar.
- The running order is settled as this page says, and never makes a circle. Adding a work call never
  changes it or makes a build later.
- A sound plan gets a forecast. A circle, a build that runs past the year 9999 and a job whose people
  share no weekday with the shop are each refused, with the right message.
- The draws follow PERT's whole distribution, and jobs are drawn independently. A seed repeats its
  draws, so "As planned" is the same with and without `--shorten`.
- There's no forecast, and the exit code is 3, if Python dies while it's drawing or never answers.
  A run that's suspended and resumed gives the same report.
- The report has the right figure in each place, even the chance of making load-in. The order of its
  rows, the days that it charts, the digits of its percentages, its bars and its wording are right
  too, and it says nothing about people if the plan has none.
- On small random plans, with and without people and work calls, the report agrees with a slow, plain
  version of the program, which goes an hour at a time and tries every chain of jobs.
- The examples on this page run as they're shown.

## Running the checks

`stet prove --thorough` checks the proofs. `stet test --thorough --scripts` runs the tests in src/,
and the scripts in test/, which try the built program. A subject's tests are in the .tests file
that's named for it, and the whole reports that they expect are in src/reports/.

Neither runs slow/paused.sh, because it takes over a minute. It suspends real runs for 65 seconds,
as Ctrl-Z does, and checks that they still give the same report, and that a Python which has stopped
is still given up on. After `stet build`, run it as `PROGRAM=tmp/main slow/paused.sh`.
