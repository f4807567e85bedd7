Shortening Trial fit by 100% gets 0 more builds in on time.

Chance of being ready for load-in on Fri 2027-03-05 09:00 (seed 1)
  As planned    100% ████████████████████  2,000 of 2,000 builds
  Shortened     100% ████████████████████  2,000 of 2,000 builds

When the set is finished
                    As planned            Shortened
  50% of builds by  Thu 2027-03-04 09:31  Tue 2027-03-02 16:56
  80% of builds by  Thu 2027-03-04 11:39  Wed 2027-03-03 11:47
  95% of builds by  Thu 2027-03-04 13:31  Wed 2027-03-03 14:13

Chance of being finished by the end of the day
                  As planned                   Shortened
  Tue 2027-03-02   21.5% ████▎···············   50.6% ██████████▏·········
  Wed 2027-03-03   42.8% ████████▌···········    100% ████████████████████
  Thu 2027-03-04    100% ████████████████████    100% ████████████████████
  LOAD-IN ----->    100% ████████████████████    100% ████████████████████

How often each job was critical
               As planned                   Shortened
  Trial fit     57.2% ███████████▌········      0% ····················
  Paint floor   42.8% ████████▌···········    100% ████████████████████

How often a critical job waited for someone who was away
        As planned                   Shortened
  Lee    57.2% ███████████▌········      0% ····················
  Dana   57.2% ███████████▌········      0% ····················

Each person's jobs, in order
  Lee   Trial fit
  Dana  Trial fit
