Chance of being ready for load-in on Fri 2027-04-30 09:00 (seed 1)
  As planned   99.9% ████████████████████  9,994 of 10,000 builds

When the set is finished
  50% of builds by  Tue 2027-03-30 11:18
  80% of builds by  Wed 2027-04-07 11:24
  95% of builds by  Thu 2027-04-15 13:40

Chance of being finished by the end of the day
  Thu 2027-03-11    0.1% ····················
  Mon 2027-03-15    1.6% ▍···················
  Fri 2027-03-19   13.9% ██▊·················
  Tue 2027-03-23   24.2% ████▉···············
  Sat 2027-03-27   42.4% ████████▌···········
  Wed 2027-03-31   59.9% ████████████········
  Sun 2027-04-04   70.4% ██████████████▏·····
  Thu 2027-04-08   85.1% █████████████████···
  Mon 2027-04-12   90.7% ██████████████████▏·
  Fri 2027-04-16   96.6% ███████████████████▎
  Tue 2027-04-20   98.0% ███████████████████▋
  Sat 2027-04-24   99.3% ███████████████████▉
  Wed 2027-04-28   99.9% ████████████████████
  LOAD-IN ----->   99.9% ████████████████████
  Sun 2027-05-02  >99.9% ████████████████████
  Thu 2027-05-06    100% ████████████████████

How often each job was critical
  Paint flats    100% ████████████████████
  Paint floor    100% ████████████████████

Each person's jobs, in order
  Sam  Paint flats, Paint floor
