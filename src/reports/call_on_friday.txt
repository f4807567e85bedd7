Chance of being ready for load-in on Tue 2027-03-09 12:00 (seed 1)
  As planned   42.3% ████████▌···········  4,231 of 10,000 builds

When the set is finished
  50% of builds by  Wed 2027-03-10 00:23
  80% of builds by  Wed 2027-03-10 15:01
  95% of builds by  Thu 2027-03-11 00:06

Chance of being finished by the end of the day
  Sat 2027-03-06    1.8% ▍···················
  Sun 2027-03-07   34.0% ██████▊·············
  Mon 2027-03-08   42.3% ████████▌···········
  LOAD-IN ----->   42.3% ████████▌···········
  Tue 2027-03-09   49.4% █████████▉··········
  Wed 2027-03-10   94.9% ███████████████████·
  Thu 2027-03-11    100% ████████████████████

How often each job was critical
  Paint floor    100% ████████████████████
  Floor dries    100% ████████████████████

Each person's jobs, in order
  Sam  Paint floor
