Chance of being ready for load-in on Tue 2027-03-09 13:00 (seed 1)
  As planned    100% ████████████████████  10 of 10 builds

When the set is finished
  50% of builds by  Tue 2027-03-09 13:00
  80% of builds by  Tue 2027-03-09 13:00
  95% of builds by  Tue 2027-03-09 13:00

Chance of being finished by the end of the day
  LOAD-IN ----->    100% ████████████████████
  Tue 2027-03-09    100% ████████████████████

How often each job was critical
  Hang cyc        100% ████████████████████
  Paint border    100% ████████████████████
  Sew legs          0% ····················

How often a critical job waited for someone who was away
  Dana    100% ████████████████████

Each person's jobs, in order
  Dana  Hang cyc
  Sam   Hang cyc, Paint border
  Lee   (no jobs)
