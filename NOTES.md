# Notes

## Open questions
None.

## Rules that must always hold
1. No job starts before all that it waits for is done, and none waits longer than it has to.
2. Carpentry only moves while the crew is in the shop. Paint dries through nights and days off.
3. A job is critical just when it's on a chain of work that finishes last. If chains tie, all count.
4. A draw that isn't a finite number from 0 to 1 never reaches a forecast, and no job takes less
   than its best or more than its worst.
5. Shortening a job is tried on the same draws, so it never makes any build later.
6. If jobs wait on each other in a circle, I'm told which, and I get no forecast.
7. The chance is the share of builds that were done by load-in. I'm never shown 100% if one was
   late, or 0% if one made it.
8. No crew job is finished without a minute's work in the shop's hours, unless it's a marker or I
   dropped it.
9. A line that I wrote below a job never changes the shop's calendar.

## Other rules
- Time is counted in whole minutes of the shop's wall clock, and durations are rounded to the nearest
  one. Two chains tie if they end in the same minute. Daylight saving is ignored.
- Chains also tie across a day off. If paint that's dry on Saturday and a frame that's done on Friday
  evening both leave the next job to start on Monday, both are critical.
- The shop has one unbroken shift a day, which can't cross midnight.
- A build that ends at the very minute of load-in is on time. Load-in can't be before the start.
- Drying starts as soon as what it waits for is done, at any hour.
- Whether a job is a marker, or is dropped by a cut, goes by the rounded minutes. So a job whose
  worst is `0.4min` is a marker.
- Jobs' names are compared without regard to case, and can't have a comma or a control character.
- Only a plan's first mistake is reported. Lines that can't be read at all come first, then the
  first shop line that's below a job, the shop's other lines, the jobs' names and each job's
  details, so it may not be the one nearest the top.
- Circles are reported together, as many as it takes to name every job that's on one, but not a job
  that's only stuck behind one.
- Lines end with LF or CR LF. A comment with another kind of line break inside it is refused, since
  it could hide a line.
- A duration can have up to six decimal places.
- A job's draws go by the seed, its name and its own estimate, so editing other jobs leaves them
  alone, and more builds only add to them. Jobs are drawn independently of each other. Any change to
  the name on the `job:` line, even of case, gives other draws, as another seed would.
- `--shorten` cuts each drawn duration, and can leave nothing of a job that dries. It refuses a cut
  that's longer than the job's worst, and a second cut to the same job.
- A share that would round to 100% or 0% without being so is shown as >99.9% or <0.1%.
- The chart of days has at most 16 of them, evenly spaced, and ends on the last build's day. A
  build that ends on the stroke of midnight is finished on the day that's ending, though its time
  is written as 00:00 on the next.
- If a simulated build runs past the year 9999, there's no forecast.
