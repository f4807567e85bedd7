Shortening Frame flats by 50% gets 0 more builds in on time.

Chance of being ready for load-in on Fri 2027-03-05 12:00 (seed 1)
  As planned   97.3% ███████████████████▌  973 of 1,000 builds
  Shortened    97.3% ███████████████████▌  973 of 1,000 builds

When the set is finished
                    As planned            Shortened
  50% of builds by  Fri 2027-03-05 02:33  Fri 2027-03-05 02:27
  80% of builds by  Fri 2027-03-05 08:34  Fri 2027-03-05 08:07
  95% of builds by  Fri 2027-03-05 11:13  Fri 2027-03-05 11:13

Chance of being finished by the end of the day
                  As planned                   Shortened
  Thu 2027-03-04   33.8% ██████▊·············   34.3% ██████▉·············
  LOAD-IN ----->   97.3% ███████████████████▌   97.3% ███████████████████▌
  Fri 2027-03-05    100% ████████████████████    100% ████████████████████

How often each job was critical
               As planned                   Shortened
  Order glaze   98.6% ███████████████████▊    100% ████████████████████
  Paint floor   98.6% ███████████████████▊    100% ████████████████████
  Floor dries   86.3% █████████████████▎··   87.2% █████████████████▌··
  Paint flats   13.7% ██▊·················   12.8% ██▌·················
  Frame flats    1.4% ▎···················      0% ····················

Each person's jobs, in order
  Sam  Paint floor, Paint flats
