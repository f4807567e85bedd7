Shortening Floor dries by 2h gets 442 more builds in on time.

Chance of being ready for load-in on Fri 2027-03-05 17:00 (seed 1)
  As planned      0% ····················  0 of 1,000 builds
  Shortened    44.2% ████████▉···········  442 of 1,000 builds

When the set is finished
                    As planned            Shortened
  50% of builds by  Fri 2027-03-05 19:06  Fri 2027-03-05 17:06
  80% of builds by  Fri 2027-03-05 19:37  Fri 2027-03-05 17:37
  95% of builds by  Fri 2027-03-05 20:06  Fri 2027-03-05 18:06

Chance of being finished by the end of the day
                  As planned                   Shortened
  LOAD-IN ----->      0% ····················   44.2% ████████▉···········
  Fri 2027-03-05    100% ████████████████████    100% ████████████████████

How often each job was critical
               As planned                   Shortened
  Paint floor    100% ████████████████████    100% ████████████████████
  Floor dries    100% ████████████████████    100% ████████████████████
  Floor ready    100% ████████████████████    100% ████████████████████
