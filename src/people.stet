// The people who do the jobs, and the days on which they're in.
import ./calendar { Workdays }
import ./timeline { DayRange }

pub data Person { name: Text, works: Workdays, away: List<DayRange> }
