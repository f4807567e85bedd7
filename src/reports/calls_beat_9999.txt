Chance of being ready for load-in on Fri 2027-03-12 09:00 (seed 1)
  As planned    100% ████████████████████  100 of 100 builds

When the set is finished
  50% of builds by  Sat 2027-03-06 17:00
  80% of builds by  Sat 2027-03-06 17:00
  95% of builds by  Sat 2027-03-06 17:00

Chance of being finished by the end of the day
  Sat 2027-03-06    100% ████████████████████
  LOAD-IN ----->    100% ████████████████████

How often each job was critical
  Trial fit    100% ████████████████████

Each person's jobs, in order
  Sam  (no jobs)
