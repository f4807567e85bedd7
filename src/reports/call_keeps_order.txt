Chance of being ready for load-in on Sun 2027-03-14 09:00 (seed 1)
  As planned    100% ████████████████████  1,000 of 1,000 builds

When the set is finished
  50% of builds by  Sat 2027-03-13 17:00
  80% of builds by  Sat 2027-03-13 17:00
  95% of builds by  Sat 2027-03-13 17:00

Chance of being finished by the end of the day
  Sat 2027-03-13    100% ████████████████████
  LOAD-IN ----->    100% ████████████████████

How often each job was critical
  Frame          100% ████████████████████
  Paint flats    100% ████████████████████
  Flats dry      100% ████████████████████
  Paint props      0% ····················

Each person's jobs, in order
  Sam  Paint flats, Paint props
