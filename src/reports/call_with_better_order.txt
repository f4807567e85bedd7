Chance of being ready for load-in on Tue 2027-03-09 17:00 (seed 1)
  As planned    100% ████████████████████  10,000 of 10,000 builds

When the set is finished
  50% of builds by  Tue 2027-03-09 11:00
  80% of builds by  Tue 2027-03-09 11:00
  95% of builds by  Tue 2027-03-09 11:00

Chance of being finished by the end of the day
  LOAD-IN ----->    100% ████████████████████
  Tue 2027-03-09    100% ████████████████████

How often each job was critical
  Paint flats    100% ████████████████████
  Flats dry      100% ████████████████████
  Hang doors     100% ████████████████████
  Fit treads     100% ████████████████████

Each person's jobs, in order
  Dana  Hang doors, Fit treads
