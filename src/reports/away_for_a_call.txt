Chance of being ready for load-in on Mon 2027-03-08 13:00 (seed 1)
  As planned   84.5% ████████████████▉···  1,689 of 2,000 builds

When the set is finished
  50% of builds by  Mon 2027-03-08 10:59
  80% of builds by  Mon 2027-03-08 12:39
  95% of builds by  Mon 2027-03-08 14:12

Chance of being finished by the end of the day
  Sat 2027-03-06   16.8% ███▍················
  Sun 2027-03-07   16.8% ███▍················
  LOAD-IN ----->   84.5% ████████████████▉···
  Mon 2027-03-08    100% ████████████████████

How often each job was critical
  Paint flats      58.7% ███████████▊········
  Weld staircase   41.6% ████████▍···········

How often a critical job waited for someone who was away
  Dana   41.6% ████████▍···········

Each person's jobs, in order
  Dana  Weld staircase
  Sam   Paint flats
