Shortening Load truck by 4h and Strap load by 100% gets 100 more builds in on time.

Chance of being ready for load-in on Sat 2027-03-06 18:00 (seed 1)
  As planned      0% ····················  0 of 100 builds
  Shortened     100% ████████████████████  100 of 100 builds

When the set is finished
                    As planned            Shortened
  50% of builds by  Mon 2027-03-08 11:36  Sat 2027-03-06 03:00
  80% of builds by  Mon 2027-03-08 12:01  Sat 2027-03-06 03:00
  95% of builds by  Mon 2027-03-08 12:23  Sat 2027-03-06 03:00

Chance of being finished by the end of the day
                  As planned                   Shortened
  LOAD-IN ----->      0% ····················    100% ████████████████████
  Sat 2027-03-06      0% ····················    100% ████████████████████
  Sun 2027-03-07      0% ····················    100% ████████████████████
  Mon 2027-03-08    100% ████████████████████    100% ████████████████████

How often each job was critical
               As planned                   Shortened
  Paint floor    100% ████████████████████    100% ████████████████████
  Floor dries    100% ████████████████████    100% ████████████████████
  Load truck     100% ████████████████████    100% ████████████████████
  Strap load     100% ████████████████████    100% ████████████████████
