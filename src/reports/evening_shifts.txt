Chance of being ready for load-in on Tue 2027-03-09 00:00 (seed 7)
  As planned   95.1% ███████████████████·  1,426 of 1,500 builds

When the set is finished
  50% of builds by  Mon 2027-03-08 00:00
  80% of builds by  Mon 2027-03-08 20:02
  95% of builds by  Mon 2027-03-08 23:57

Chance of being finished by the end of the day
  Sun 2027-03-07   68.3% █████████████▋······
  Mon 2027-03-08   95.1% ███████████████████·
  LOAD-IN ----->   95.1% ███████████████████·
  Tue 2027-03-09   95.1% ███████████████████·
  Wed 2027-03-10   95.1% ███████████████████·
  Thu 2027-03-11   95.1% ███████████████████·
  Fri 2027-03-12    100% ████████████████████

How often each job was critical
  Hang drops     68.3% █████████████▋······
  Focus lights   68.3% █████████████▋······
  Paint portal   31.7% ██████▍·············
