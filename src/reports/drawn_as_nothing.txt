Chance of being ready for load-in on Mon 2027-03-08 09:00 (seed 1)
  As planned      0% ····················  0 of 1,000 builds

When the set is finished
  50% of builds by  Mon 2027-03-08 09:01
  80% of builds by  Mon 2027-03-08 09:03
  95% of builds by  Mon 2027-03-08 09:04

Chance of being finished by the end of the day
  LOAD-IN ----->      0% ····················
  Mon 2027-03-08    100% ████████████████████

How often each job was critical
  Paint floor    100% ████████████████████
  Floor dries    100% ████████████████████
  Touch up       100% ████████████████████
