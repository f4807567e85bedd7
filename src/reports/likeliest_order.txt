Chance of being ready for load-in on Wed 2027-03-03 15:00 (seed 1)
  As planned   49.0% █████████▊··········  490 of 1,000 builds

When the set is finished
  50% of builds by  Wed 2027-03-03 15:10
  80% of builds by  Wed 2027-03-03 22:40
  95% of builds by  Thu 2027-03-04 07:48

Chance of being finished by the end of the day
  Tue 2027-03-02    1.2% ▎···················
  LOAD-IN ----->   49.0% █████████▊··········
  Wed 2027-03-03   83.0% ████████████████▋···
  Thu 2027-03-04    100% ████████████████████

How often each job was critical
  Paint door   90.7% ██████████████████▏·
  Door dries   58.9% ███████████▊········
  Raise wall   41.2% ████████▎···········
  Paint trim   31.9% ██████▍·············
  Frame wall   10.9% ██▏·················

Each person's jobs, in order
  Dana  Raise wall
  Sam   Paint door, Paint trim, Raise wall
