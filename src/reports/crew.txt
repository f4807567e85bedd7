Chance of being ready for load-in on Mon 2027-03-22 13:00 (seed 1)
  As planned   87.3% █████████████████▌··  1,745 of 2,000 builds

When the set is finished
  50% of builds by  Fri 2027-03-19 10:54
  80% of builds by  Mon 2027-03-22 10:13
  95% of builds by  Tue 2027-03-23 09:23

Chance of being finished by the end of the day
  Tue 2027-03-16    0.2% ····················
  Wed 2027-03-17    8.5% █▊··················
  Thu 2027-03-18   40.6% ████████▏···········
  Fri 2027-03-19   76.4% ███████████████▎····
  Sat 2027-03-20   76.4% ███████████████▎····
  Sun 2027-03-21   76.4% ███████████████▎····
  LOAD-IN ----->   87.3% █████████████████▌··
  Mon 2027-03-22   94.5% ██████████████████▉·
  Tue 2027-03-23   98.5% ███████████████████▊
  Wed 2027-03-24   99.9% ████████████████████
  Thu 2027-03-25    100% ████████████████████

How often each job was critical
  Trial fit               100% ████████████████████
  Load truck              100% ████████████████████
  Paint flats            73.0% ██████████████▋·····
  Flats dry              73.0% ██████████████▋·····
  Buy lumber and steel   60.5% ████████████▏·······
  Paint floor            53.7% ██████████▊·········
  Frame flats            33.5% ██████▊·············
  Weld staircase         27.1% █████▍··············
  Fit treads             27.1% █████▍··············
  Floor dries               0% ····················

How often a critical job waited for someone who was away
  Dana   27.1% █████▍··············

Each person's jobs, in order
  Dana  Weld staircase, Trial fit, Load truck
  Lee   Buy lumber and steel, Frame flats, Fit treads, Trial fit, Load truck
  Sam   Paint floor, Paint flats
