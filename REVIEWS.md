# Reviews

## 2027-01-06, at c916b01
I found no wrong figure, panic or lost data, and one small bug in the order of the report's rows.

### What I tried
- 3,000 generated plans against a model of my own in Python, with the same draws. They had people,
  days off, calls, days away, shifts that touch midnight, markers, ties, cuts and drops. Every
  chance, finish time, critical share and running order agreed.
- 500 random sets of `after` links. Each circle that was named was real, and none of their jobs was
  left out.
- Names with `#`, `:`, `=`, accents and emoji; CR LF, a byte order mark and Latin-1; the years 1 and
  9999; huge durations; odd cuts; a plan given twice; and the report piped back in.
- A full disk, a link to the program, a missing main.foreign, a stray random.py, and killing Python
  mid-run. Each gave a forecast, or the exit code that README.md gives.
- Size: 300 jobs took 7 s, 2,000 jobs 43 s, and a million builds of crew.plan 24 s.

### Bugs
**1. Jobs that are critical equally often aren't always shown as listed.** No figure is affected.

    start: 2027-03-01
    load-in: 2027-03-12
    job: Load truck
      after: Weld, Frame
      takes: 1h 1h 1h
    job: Frame
      takes: 1d 1d 1d
    job: Weld
      takes: 1d 1d 1d

All three are critical in every build. "How often each job was critical" should show Frame, Weld,
Load truck, since NOTES.md has such jobs "in the order that I listed them, except that a job comes
after all that it waits for", and neither Frame nor Weld waits for anything. It shows Weld, Frame,
Load truck. With `after: Frame, Weld` it's right.

### For the owner to decide
These follow the rules as written, but could hurt a user.

1. **A work call can turn 100% into 0%, and the report doesn't say why.** This plan has a 100%
   chance. With `work calls: 2027-03-05` it has 0%, because Sam now begins the props first, and the
   flats dry a day later. Adding `after: Paint flats` to the props brings back the 100%.

       start: 2027-03-05
       load-in: 2027-03-14
       person: Sam
         works: Mon to Thu
       job: Frame
         takes: 1d 1d 1d
       job: Paint flats
         who: Sam
         after: Frame
         takes: 1d 1d 1d
       job: Flats dry
         after: Paint flats
         dries: 5d 5d 5d
       job: Paint props
         who: Sam
         takes: 2d 2d 2d

   Lowering a job's `takes` in the plan can do the same, since the order is settled again, so it may
   not buy what `--shorten` showed. Should the report warn when another order would do better?
2. **A call doesn't bring in someone who's `away`,** though the ticket has a job move "whoever it
   needs". This is NOTES.md's open question. If Sam is away from 2027-03-01 to 2027-03-07, a call on
   2027-03-06 does nothing for Sam's jobs, and nothing says so.
3. **Someone who leaves for good can cost the whole forecast.** Take one job of `2d 5d 14d` for Sam,
   from 2027-03-01 to a load-in on 2027-03-12. With `away: 2027-03-15 to 2099-12-31` the chance is
   89.8%. With `to 9999-12-31` there's only "the build can run past the year 9999", which names no
   job or person. Should those builds just count as late? Such ranges are also costly: 100 jobs for
   12 people, each away from 2047 to 9999, took 1.7 GB.
4. **A plan's only `start:` line moves the whole build, even when it's indented below a job,** where
   it looks like that job's own. The owner allowed it anywhere, but `days off` is refused there for
   just that reason.
