# The Tempest, built by three people

start: 2027-03-01
load-in: 2027-03-22 13:00
workdays: Mon to Fri
hours: 9:00 to 17:00
days off: 2027-03-08

person: Dana
  away: 2027-03-10

person: Lee

person: Sam
  works: Mon to Thu

job: Buy lumber and steel
  who: Lee
  takes: 4h 1d 2d

job: Frame flats
  who: Lee
  after: Buy lumber and steel
  takes: 2d 3d 5d

job: Paint flats
  who: Sam
  after: Frame flats
  takes: 3d 4d 7d

job: Flats dry
  after: Paint flats
  dries: 12h 18h 36h

job: Weld staircase
  who: Dana
  after: Buy lumber and steel
  takes: 4d 6d 12d

job: Fit treads
  who: Lee
  after: Weld staircase
  takes: 1d 1.5d 3d

job: Paint floor
  who: Sam
  takes: 3d 4d 6d

job: Floor dries
  after: Paint floor
  dries: 2d 3d 5d

job: Trial fit
  who: Dana, Lee
  after: Flats dry, Fit treads, Floor dries
  takes: 4h 1d 2d

job: Load truck
  who: Dana, Lee
  after: Trial fit
  takes: 3h 4h 6h
