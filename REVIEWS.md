# Reviews

## 2027-01-06, at c916b01
I found no wrong figure, panic or lost data, and one small bug in the order of the report's rows.

### What I tried
- 3,000 generated plans against a model of my own in Python, with the same draws. They had people,
  days off, calls, days away, shifts that touch midnight, markers, ties, cuts and drops. Every
  chance, finish time, critical share and running order agreed.
- 500 random sets of `after` links. Each circle that was named was real, and none of their jobs was
  left out.
- Names with `#`, `:`, `=`, accents and emoji; CR LF, a byte order mark and Latin-1; the years 1 and
  9999; huge durations; odd cuts; a plan given twice; and the report piped back in.
- A full disk, a link to the program, a missing main.foreign, a stray random.py, and killing Python
  mid-run. Each gave a forecast, or the exit code that README.md gives.
- Size: 300 jobs took 7 s, 2,000 jobs 43 s, and a million builds of crew.plan 24 s.

### Bugs
**1. Jobs that are critical equally often aren't always shown as listed.** No figure is affected.

    start: 2027-03-01
    load-in: 2027-03-12
    job: Load truck
      after: Weld, Frame
      takes: 1h 1h 1h
    job: Frame
      takes: 1d 1d 1d
    job: Weld
      takes: 1d 1d 1d

All three are critical in every build. "How often each job was critical" should show Frame, Weld,
Load truck, since NOTES.md has such jobs "in the order that I listed them, except that a job comes
after all that it waits for", and neither Frame nor Weld waits for anything. It shows Weld, Frame,
Load truck. With `after: Frame, Weld` it's right.

### For the owner to decide
These follow the rules as written, but could hurt a user.

1. **A work call can turn 100% into 0%, and the report doesn't say why.** This plan has a 100%
   chance. With `work calls: 2027-03-05` it has 0%, because Sam now begins the props first, and the
   flats dry a day later. Adding `after: Paint flats` to the props brings back the 100%.

       start: 2027-03-05
       load-in: 2027-03-14
       person: Sam
         works: Mon to Thu
       job: Frame
         takes: 1d 1d 1d
       job: Paint flats
         who: Sam
         after: Frame
         takes: 1d 1d 1d
       job: Flats dry
         after: Paint flats
         dries: 5d 5d 5d
       job: Paint props
         who: Sam
         takes: 2d 2d 2d

   Lowering a job's `takes` in the plan can do the same, since the order is settled again, so it may
   not buy what `--shorten` showed. Should the report warn when another order would do better?
2. **A call doesn't bring in someone who's `away`,** though the ticket has a job move "whoever it
   needs". This is NOTES.md's open question. If Sam is away from 2027-03-01 to 2027-03-07, a call on
   2027-03-06 does nothing for Sam's jobs, and nothing says so.
3. **Someone who leaves for good can cost the whole forecast.** Take one job of `2d 5d 14d` for Sam,
   from 2027-03-01 to a load-in on 2027-03-12. With `away: 2027-03-15 to 2099-12-31` the chance is
   89.8%. With `to 9999-12-31` there's only "the build can run past the year 9999", which names no
   job or person. Should those builds just count as late? Such ranges are also costly: 100 jobs for
   12 people, each away from 2047 to 9999, took 1.7 GB.
4. **A plan's only `start:` line moves the whole build, even when it's indented below a job,** where
   it looks like that job's own. The owner allowed it anywhere, but `days off` is refused there for
   just that reason.

## 2027-01-06, a second look, at 0b355a8
I found no figure that breaks the written rules, and no panic or lost data. There are two small
bugs, and both end in a refusal. The code hasn't changed since the review above, so its points stand.

### What I tried
- 595 generated plans of up to 30 jobs, each rewritten in ways that mustn't change a figure: moving
  all dates by whole weeks, reversing `who` and `after` lines, repeating links, reversing the jobs
  with the running order pinned by `after`, and writing calls as workdays and days off. None did.
  Nor did dropping every job that's never critical gain any time, which README.md says isn't proved.
- Three one-job plans against PERT's own integral, at 400,000 builds. All were within 0.1 point.
- crew.plan cut short at each of its 907 bytes. Each was refused or gave a forecast.
- Near misses such as `1,5d`, `1m`, `Mon-Fri`, `9:00 to 5:00`, a lunch break and a half-day call;
  UTF-16 and CR-only files; and bad `--runs` and `--seed` values. All were refused.
- No environment, misleading `PYTHON…` variables, closed streams, a plan from a pipe or a link, the
  program in folders with odd names, a name of 2 MB, 16 runs at once, and pausing a run.
- Size: 300 jobs with 45,000 links took 15 s, and 500 jobs for teams of 3 from 40 people 23 s, or
  25 s with 500 cuts. Ten million builds took 45 s and 233 MB, and a circle of 20,000 jobs 0.1 s.

### Bugs
**1. A run that's paused for over a minute is usually lost, and Python is blamed.** Run a plan of 300
jobs, each `takes: 1d 2d 4d`. After a second or two, suspend it as Ctrl-Z does (SIGTSTP to its
process group), and resume it 65 s later. It should print its forecast, as it did in all 10 tries
with a pause of 20 s or 55 s, since Python hasn't failed. In all 5 tries it printed only
`set-ready: Python gave no answer`, and exited with 3. crew.plan with `--runs 300000` did so in 4 of 5.

**2. Turkish names aren't matched without regard to case,** though NOTES.md says that names are. With
`person: Işık`, the line `who: IŞIK` should name that person, but gets `no person is named "IŞIK"`.
`--shorten` does the same with a job's name. It may be enough for NOTES.md to give the exception.

### For the owner to decide
These follow the rules as written, but could hurt a user.

1. **Jobs with weeks to spare are shown as always critical, when the hold-up is someone's absence.**
   All three jobs here are 100% critical, yet the bolts could be bought on March 19, and dropping
   both them and the cutting leaves the chance at 41.7%. Nothing says that the wait is for Dana. The
   owner settled that chains tie across a day off, but that was before anyone could be away. Should
   the report say when a build is waiting for a person?

       start: 2027-03-01
       load-in: 2027-03-24
       person: Dana
         away: 2027-03-01 to 2027-03-19
       job: Buy bolts
         takes: 1h 2h 3h
       job: Cut steel
         takes: 3d 5d 8d
       job: Weld
         who: Dana
         after: Buy bolts, Cut steel
         takes: 1d 2d 4d

2. **Rounding to minutes can break a tie, and turn 100% into 0%.** Each chain here is exactly one
   Friday's work. But in a shift of 7.5 hours both fractions round up, so the set is finished on
   Monday at 09:01, the chance is 0%, and Weld is never critical. With `hours: 9:00 to 17:00` the
   chance is 100%, and all three are critical. It takes fixed durations: with 0.05d of spread either
   way on Prime and Paint, the two shifts give 50.2% and 51.7%.

       start: 2027-03-05
       load-in: 2027-03-06 10:00
       hours: 9:00 to 16:30
       job: Prime
         takes: 0.25d 0.25d 0.25d
       job: Paint
         after: Prime
         takes: 0.75d 0.75d 0.75d
       job: Weld
         takes: 1d 1d 1d

3. **Three easy slips change the odds with no warning,** since the report doesn't show the calendar
   that was read. Should it? Each is an edit to crew.plan, whose chance is 87.7%.
   - Someone is commented out, but not their `away` line, which goes to the person above. With
     `# person: Kim` and `away: 2027-03-01 to 2027-03-05` below Lee, the chance is 0.2%.
   - An afternoon shift is written as `hours: 1:00 to 9:00`, which is read as 1 a.m. and gives 94.5%.
     `13:00 to 21:00` gives 76.9%. README.md only shows the 24-hour clock by example.
   - Dana's day away has last year's date, `2026-03-10`. It does nothing, and the chance is 92.0%.
