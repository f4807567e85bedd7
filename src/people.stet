// The people who do the jobs, and the days on which they're in.
import ./calendar { Calendar, Workdays, shared_weekdays }
import ./timeline { Day, DayRange }

pub data Person { name: Text, works: Workdays, away: List<DayRange> }

pub spec fn Person.is_away(self, day: Day) -> Bool {
  @away.any(range => range.first <= day <= range.last)
}

// Whether this person would be in, if the shop were open.
pub spec fn Person.is_available(self, shop: Calendar, day: Day) -> Bool {
  (@works[day % 7] or shop.is_called(day)) and not @is_away(day)
}

// Whether `calendar` has the shop's hours, on just the days when the shop is open and all of `who`
// are in. `who` has positions in `people`.
pub spec fn is_team_calendar(
  calendar: Calendar,
  shop: Calendar,
  people: [Person],
  who: [Size],
) -> Bool {
  calendar.shift == shop.shift
    and (every person in who { person < people.size })
    and every day: Day {
      calendar.is_open(day)
        == (shop.is_open(day) and every person in who { people[person].is_available(shop, day) })
    }
}

// The people that a job needs, and when they're all in. Only `Teams.team_of` makes one.
pub type Team {
  pub readonly who: List<Size>,  // Positions in the plan's list of people.
  pub readonly calendar: Frozen<Calendar>,
}

// The people who were asked for share no weekday on which the shop works.
pub data NoSharedWeekday {}

// Makes one calendar for all the jobs that need the same people, since it may have many days off.
pub type Teams {
  pub readonly shop: Calendar,
  pub readonly people: List<Person>,
  calendars: Map<List<Size>, Frozen<Calendar>>,
}
  claim every who, calendar in @calendars { is_team_calendar(calendar, @shop, @people, who) }

pub fn Teams.new(shop: Calendar, people: [Person]) -> Teams {
  Teams { shop, people, calendars: Map() }
}

// Fails with NoSharedWeekday.
pub fn Teams.team_of(edit self, who: [Size]) -> Team {
  require every person in who { person < @people.size }

  claim @shop == old @shop and @people == old @people
  claim if succeeds {
    result.who == who and is_team_calendar(result.calendar, @shop, @people, who)
  }

  if @calendars.get(who) is some(known) { return Team { who, calendar: known } }
  var works = [true; 7], away = List<DayRange>()
  for at, person in who {
    invariant every weekday in 0..7 {
      works[weekday] == every done in 0..at { @people[who[done]].works[weekday] }
    }

    invariant every range: DayRange {
      away.has(range) == any done in 0..at { @people[who[done]].away.has(range) }
    }

    works = shared_weekdays(works, @people[person].works)
    away.extend(@people[person].away)
  }

  narrowed = @shop.narrowed(works, timeline.days_in(away)) else fail NoSharedWeekday {}
  calendar = Frozen.of(narrowed)
  @calendars[who] = calendar
  Team { who, calendar }
}
