# The Tempest, on the main stage

start: 2027-03-01
load-in: 2027-03-18 13:00
workdays: Mon to Fri
hours: 9:00 to 17:00
days off: 2027-03-08

job: Buy lumber and steel
  takes: 4h 1d 2d

job: Frame flats
  after: Buy lumber and steel
  takes: 2d 3d 5d

job: Paint flats
  after: Frame flats
  takes: 3d 4d 7d

job: Flats dry
  after: Paint flats
  dries: 12h 18h 36h

job: Weld staircase
  after: Buy lumber and steel
  takes: 4d 6d 12d

job: Fit treads
  after: Weld staircase
  takes: 1d 1.5d 3d

job: Paint floor
  takes: 3d 4d 6d

job: Floor dries
  after: Paint floor
  dries: 2d 3d 5d

job: Trial fit
  after: Flats dry, Fit treads, Floor dries
  takes: 4h 1d 2d

job: Load truck
  after: Trial fit
  takes: 3h 4h 6h
