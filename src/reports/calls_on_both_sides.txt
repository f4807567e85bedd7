Shortening Weld staircase by 1d gets 293 more builds in on time.

Chance of being ready for load-in on Wed 2027-03-10 17:00 (seed 1)
  As planned   57.6% ███████████▌········  1,152 of 2,000 builds
  Shortened    72.3% ██████████████▌·····  1,445 of 2,000 builds

When the set is finished
                    As planned            Shortened
  50% of builds by  Wed 2027-03-10 15:42  Wed 2027-03-10 12:25
  80% of builds by  Thu 2027-03-11 14:15  Thu 2027-03-11 11:08
  95% of builds by  Mon 2027-03-15 13:03  Thu 2027-03-11 16:42

Chance of being finished by the end of the day
                  As planned                   Shortened
  Sun 2027-03-07    0.1% ····················    0.2% ····················
  Mon 2027-03-08    3.2% ▋···················    6.9% █▍··················
  Tue 2027-03-09   19.9% ████················   33.1% ██████▋·············
  LOAD-IN ----->   57.6% ███████████▌········   72.3% ██████████████▌·····
  Wed 2027-03-10   57.6% ███████████▌········   72.3% ██████████████▌·····
  Thu 2027-03-11   87.6% █████████████████▌··   95.4% ███████████████████▏
  Fri 2027-03-12   87.6% █████████████████▌··   95.4% ███████████████████▏
  Sat 2027-03-13   87.6% █████████████████▌··   95.4% ███████████████████▏
  Sun 2027-03-14   87.6% █████████████████▌··   95.4% ███████████████████▏
  Mon 2027-03-15   98.8% ███████████████████▊  >99.9% ████████████████████
  Tue 2027-03-16    100% ████████████████████    100% ████████████████████

How often each job was critical
                  As planned                   Shortened
  Trial fit         100% ████████████████████    100% ████████████████████
  Weld staircase   53.5% ██████████▊·········   28.8% █████▊··············
  Paint flats      46.6% █████████▎··········   71.3% ██████████████▎·····

How often a critical job waited for someone who was away
        As planned                   Shortened
  Dana   53.5% ██████████▊·········   28.8% █████▊··············

Each person's jobs, in order
  Dana  Weld staircase, Trial fit
  Sam   Paint flats, Trial fit
