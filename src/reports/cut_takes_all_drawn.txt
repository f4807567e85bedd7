Shortening Load truck by 2h gets 0 more builds in on time.

Chance of being ready for load-in on Sat 2027-03-06 18:00 (seed 1)
  As planned      0% ····················  0 of 10,000 builds
  Shortened       0% ····················  0 of 10,000 builds

When the set is finished
                    As planned            Shortened
  50% of builds by  Mon 2027-03-08 11:07  Mon 2027-03-08 09:07
  80% of builds by  Mon 2027-03-08 11:39  Mon 2027-03-08 09:39
  95% of builds by  Mon 2027-03-08 12:08  Mon 2027-03-08 10:08

Chance of being finished by the end of the day
                  As planned                   Shortened
  LOAD-IN ----->      0% ····················      0% ····················
  Mon 2027-03-08    100% ████████████████████    100% ████████████████████

How often each job was critical
               As planned                   Shortened
  Paint floor    100% ████████████████████    100% ████████████████████
  Floor dries    100% ████████████████████    100% ████████████████████
  Load truck     100% ████████████████████    100% ████████████████████
