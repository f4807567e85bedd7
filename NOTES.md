# Notes

## Rules that must always hold
1. No job starts before all that it waits for is done, and none waits longer than it has to. It
   waits for what `after` names, and for the job before it in each of its people's running orders.
   Those orders are settled before any draw, and every build keeps them.
2. Carpentry only moves while the crew is in the shop. Paint dries through nights and days off.
3. A job is critical just when it's on a chain of work that finishes last. If chains tie, all count.
4. A draw that isn't a finite number from 0 to 1 never reaches a forecast, and no job takes less
   than its best or more than its worst.
5. Shortening or dropping a job is tried on the same draws and the same orders, so it never makes
   any build later. A job that I drop needs nobody, so it leaves the orders.
6. If `after` lines make a circle, I'm told which jobs are on it, and I get no forecast. A running
   order never makes one.
7. The chance is the share of builds that were done by load-in. I'm never shown 100% if one was
   late, or 0% if one made it.
8. No crew job is finished without a minute's work in the shop's hours, unless it's a marker or I
   dropped it.
9. A line that I wrote below a job or a person never changes the shop's calendar.
10. Nobody has two jobs going at once, and no job moves while one of its people is out.
11. A work call opens the shop for its usual hours on its own date, even a day off, and changes no
    other date. It brings in everyone who isn't away, whichever weekdays they work. Adding one to a
    plan that has a forecast never changes a running order, or makes any build later.
12. A build only counts as waiting for someone if a critical job lost working time on a day when
    they were away.

## Other rules
- Time is counted in whole minutes of the shop's wall clock, and durations are rounded to the nearest
  one. Two chains tie if they end in the same minute. Daylight saving is ignored.
- Chains also tie across a day off. If paint that's dry on Saturday and a frame that's done on Friday
  evening both leave the next job to start on Monday, both are critical.
- The shop has one unbroken shift a day, which can't cross midnight.
- A build that ends at the very minute of load-in is on time. Load-in can't be before the start.
- Drying starts as soon as what it waits for is done, at any hour.
- Whether a job is a marker, or is dropped by a cut, goes by the rounded minutes. So a job whose
  worst is `0.4min` is a marker.
- A job's or a person's name can't have a comma or a control character. A person may have the same
  name as a job.
- Only a plan's first mistake is reported. Lines that can't be read at all come first, then the
  first shop's or person's line that's too far down, the shop's other lines, the people, the jobs'
  names and each job's details, so it may not be the one nearest the top.
- Someone who works on none of the shop's weekdays is only a mistake once a `who` names them.
- Among jobs that are critical equally often as planned, the next one shown is the first listed that
  waits for none of those still to be shown. Waits through other jobs and running orders count too.
- Lines end with LF or CR LF. A comment with another kind of line break inside it is refused, since
  it could hide a line.
- A duration can have up to six decimal places.
- A job's draws go by the seed, its name and its own estimate, so editing other jobs leaves them
  alone, and more builds only add to them. Any change to the name on the `job:` line, even of case,
  gives other draws, as another seed would.
- `--shorten` cuts each drawn duration, and can leave nothing of a job that dries. It refuses a cut
  that's longer than the job's worst, and a second cut to the same job.
- A share that would round to 100% or 0% without being so is shown as >99.9% or <0.1%.
- The chart of days has at most 16 of them, evenly spaced, and ends on the last build's day. A
  build that ends on the stroke of midnight is finished on the day that's ending, though its time
  is written as 00:00 on the next.
- Python has a minute for each batch of a job's draws. Suspending the run, as Ctrl-Z does, takes at
  most a second off that minute, however long the pause is.
