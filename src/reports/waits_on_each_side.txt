Shortening Frame flats by 2d gets 29 more builds in on time.

Chance of being ready for load-in on Wed 2027-03-10 09:00 (seed 1)
  As planned   78.6% ███████████████▊····  1,572 of 2,000 builds
  Shortened    80.1% ████████████████····  1,601 of 2,000 builds

When the set is finished
                    As planned            Shortened
  50% of builds by  Tue 2027-03-09 11:26  Tue 2027-03-09 10:11
  80% of builds by  Wed 2027-03-10 09:18  Tue 2027-03-09 16:58
  95% of builds by  Wed 2027-03-10 15:16  Wed 2027-03-10 15:16

Chance of being finished by the end of the day
                  As planned                   Shortened
  Thu 2027-03-04    4.7% █···················   12.0% ██▍·················
  Fri 2027-03-05   17.1% ███▍················   43.9% ████████▊···········
  Sat 2027-03-06   17.1% ███▍················   43.9% ████████▊···········
  Sun 2027-03-07   17.1% ███▍················   43.9% ████████▊···········
  Mon 2027-03-08   36.6% ███████▎············   44.8% █████████···········
  Tue 2027-03-09   78.6% ███████████████▊····   80.1% ████████████████····
  LOAD-IN ----->   78.6% ███████████████▊····   80.1% ████████████████····
  Wed 2027-03-10   97.3% ███████████████████▌   97.3% ███████████████████▌
  Thu 2027-03-11    100% ████████████████████    100% ████████████████████

How often each job was critical
                  As planned                   Shortened
  Weld staircase   67.0% █████████████▍······   98.9% ███████████████████▊
  Frame flats      33.1% ██████▋·············    1.1% ▎···················
  Buy casters         0% ····················      0% ····················

How often a critical job waited for someone who was away
        As planned                   Shortened
  Dana   52.0% ██████████▍·········   55.2% ███████████·········

Each person's jobs, in order
  Lee   Buy casters
  Sam   Frame flats
  Dana  Weld staircase
