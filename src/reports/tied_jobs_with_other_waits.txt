Chance of being ready for load-in on Fri 2027-03-12 09:00 (seed 1)
  As planned    100% ████████████████████  1,000 of 1,000 builds

When the set is finished
  50% of builds by  Wed 2027-03-03 17:00
  80% of builds by  Wed 2027-03-03 17:00
  95% of builds by  Wed 2027-03-03 17:00

Chance of being finished by the end of the day
  Wed 2027-03-03    100% ████████████████████
  LOAD-IN ----->    100% ████████████████████

How often each job was critical
  Weld          100% ████████████████████
  Frame         100% ████████████████████
  Hang doors    100% ████████████████████
  Buy hinges      0% ····················
  Sweep           0% ····················
