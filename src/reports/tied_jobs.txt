Chance of being ready for load-in on Fri 2027-03-12 09:00 (seed 1)
  As planned    100% ████████████████████  1,000 of 1,000 builds

When the set is finished
  50% of builds by  Tue 2027-03-02 10:00
  80% of builds by  Tue 2027-03-02 10:00
  95% of builds by  Tue 2027-03-02 10:00

Chance of being finished by the end of the day
  Tue 2027-03-02    100% ████████████████████
  LOAD-IN ----->    100% ████████████████████

How often each job was critical
  Frame         100% ████████████████████
  Weld          100% ████████████████████
  Load truck    100% ████████████████████
