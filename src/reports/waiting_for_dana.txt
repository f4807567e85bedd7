Chance of being ready for load-in on Wed 2027-03-24 09:00 (seed 1)
  As planned   41.7% ████████▍···········  4,166 of 10,000 builds

When the set is finished
  50% of builds by  Wed 2027-03-24 10:01
  80% of builds by  Wed 2027-03-24 14:15
  95% of builds by  Thu 2027-03-25 10:03

Chance of being finished by the end of the day
  Tue 2027-03-23   41.7% ████████▍···········
  LOAD-IN ----->   41.7% ████████▍···········
  Wed 2027-03-24   91.9% ██████████████████▍·
  Thu 2027-03-25    100% ████████████████████

How often each job was critical
  Buy bolts    100% ████████████████████
  Cut steel    100% ████████████████████
  Weld         100% ████████████████████

How often a critical job waited for someone who was away
  Dana    100% ████████████████████

Each person's jobs, in order
  Dana  Weld
