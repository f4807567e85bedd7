Shortening Gild frame by 100% gets 761 more builds in on time.

Chance of being ready for load-in on Thu 2027-03-04 17:00 (seed 1)
  As planned    3.2% ▋···················  32 of 1,000 builds
  Shortened    79.3% ███████████████▉····  793 of 1,000 builds

When the set is finished
                    As planned            Shortened
  50% of builds by  Mon 2027-03-08 10:21  Thu 2027-03-04 13:42
  80% of builds by  Mon 2027-03-08 16:51  Fri 2027-03-05 09:08
  95% of builds by  Tue 2027-03-09 15:18  Fri 2027-03-05 11:50

Chance of being finished by the end of the day
                  As planned                   Shortened
  Wed 2027-03-03      0% ····················    8.5% █▊··················
  LOAD-IN ----->    3.2% ▋···················   79.3% ███████████████▉····
  Thu 2027-03-04    3.2% ▋···················   79.3% ███████████████▉····
  Fri 2027-03-05   41.0% ████████▎···········   99.8% ████████████████████
  Sat 2027-03-06   41.0% ████████▎···········   99.8% ████████████████████
  Sun 2027-03-07   41.0% ████████▎···········   99.8% ████████████████████
  Mon 2027-03-08   80.6% ████████████████▏···    100% ████████████████████
  Tue 2027-03-09   97.0% ███████████████████▍    100% ████████████████████
  Wed 2027-03-10   99.9% ████████████████████    100% ████████████████████
  Thu 2027-03-11    100% ████████████████████    100% ████████████████████

How often each job was critical
                   As planned                   Shortened
  Gild frame         100% ████████████████████   18.6% ███▊················
  Paint flats        100% ████████████████████   81.5% ████████████████▎···
  Fetch gold leaf   67.2% █████████████▌······   18.6% ███▊················
  Paint floor       32.9% ██████▋·············   81.5% ████████████████▎···

Each person's jobs, in order
  Sam  Paint floor, Gild frame, Paint flats
