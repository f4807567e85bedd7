Chance of being ready for load-in on Mon 2027-03-15 14:00 (seed 1)
  As planned    100% ████████████████████  10,000 of 10,000 builds

When the set is finished
  50% of builds by  Mon 2027-03-15 13:00
  80% of builds by  Mon 2027-03-15 13:00
  95% of builds by  Mon 2027-03-15 13:00

Chance of being finished by the end of the day
  LOAD-IN ----->    100% ████████████████████
  Mon 2027-03-15    100% ████████████████████

How often each job was critical
  Weld staircase    100% ████████████████████
